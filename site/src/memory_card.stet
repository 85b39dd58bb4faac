// The card that lists what the dog remembers about each of his bones.
import ./picture/marks
import ./play
import ./rules/yard { Bone }
import ./wording

pub view MemoryCard() {
  yard = play.beat.yard

  <section class="card stack" aria-label="Mungo remembers">
    <h2>"Mungo remembers"</h2>
    <WantedBone bone={yard.bones[yard.wanted]}/>
    for turn in 1..yard.bones.size {
      bone = yard.bones[(yard.wanted + turn) % yard.bones.size]
      <p class="muted later">
        "Then the bone {wording.whereabouts(bone)}: {wording.list_clues(bone)}."
      </p>
    }
    <label>
      <input
        type="checkbox"
        role="switch"
        checked={play.shows_matches}
        on.change={play.show_matches(checked)}
      />
      "Mark the spots that match"
    </label>
  </section>
}

view WantedBone(bone: Bone) {
  <p>"He's thinking of the bone {wording.whereabouts(bone)}."</p>
  if bone.memory.is_empty() {
    <p>"It had no landmarks near it, so every spot looks right."</p>
  }
  <ol class="clues">
    for index, clue in bone.memory key index {
      <li><b style.background-color={marks.clue_color(index)}>{index + 1}</b>" {clue.words()}"</li>
    }
  </ol>
}
