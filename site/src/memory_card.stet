// The card that lists what the dog remembers about each of his bones.
import ./picture/marks
import ./play
import ./rules/yard { Bone }
import ./wording

pub view MemoryCard() {
  yard = play.beat.yard

  <section class="card stack" aria-label="Mungo remembers">
    <h2>"Mungo remembers"</h2>
    <WantedBone bone={yard.bones[yard.wanted]}/>

    // While he's out, the game is already at the next morning, and knows whose turn is next.
    for turn in 0..yard.bones.size {
      index = (play.game.yard.wanted + turn) % yard.bones.size
      if index == yard.wanted { continue }
      bone = yard.bones[index]
      <p class="muted later">
        "Then the bone {wording.whereabouts(bone)}: {wording.list_clues(bone)}."
      </p>
    }
    <label>
      <input
        type="checkbox"
        role="switch"
        checked={play.shows_matches}
        on.change={play.show_matches(checked)}
      />
      "Mark the spots that match"
    </label>
  </section>
}

view WantedBone(bone: Bone) {
  <p>"He's thinking of the bone {wording.whereabouts(bone)}."</p>
  if bone.memory.is_empty() {
    <p>"It had no landmarks near it, so every spot looks right."</p>
  }
  <ol class="clues">
    for index, clue in bone.memory key index {
      <li><b style.background-color={marks.clue_color(index)}>{index + 1}</b>" {clue.words()}"</li>
    }
  </ol>
}
