// The card beside the garden that says what's wanted, how it's going, and what to do next.
import icons { Icon }
import ./challenges { ChallengeButton, Hints }
import ./play
import ./playback
import ./stories { story_of }
import ./wording

pub view JobCard() {
  story = story_of(play.game.name)

  <section class="card stack" aria-label="The job">
    <h2>{story.title}</h2>
    <p>{wording.brief(play.game)}</p>
    <ul class="facts">
      for fact in wording.facts(play.game, playback.is_playing) { <li class="badge">{fact}</li> }
    </ul>
    <div class="stack next-step" tabindex="-1" aria-live="polite"><NextStep/></div>
    if play.game.challenge is some(open) {
      <Hints key={open.puzzle.answer.map(wording.hint).join(" ")} answer={open.puzzle.answer}/>
    }
    if play.game.plot().job is none {
      <p class="tally"><Icon name={icons.award}/>"Challenges: {wording.tally(play.game.tally)}"</p>
      <p class="muted">{wording.outlook(play.beat.yard.garden)}</p>
    }
    if story.hint is some(hint) and play.game.standing() != :finished {
      <details key={story.title}><summary>"A hint"</summary><p>{hint}</p></details>
    }
  </section>
}

view NextStep() {
  if playback.is_playing {
    <button on.click={playback.skip_to_end()}>
      <Icon name={icons.fast_forward}/>"Skip to morning"
    </button>
    return
  }

  if play.game.prize is not none { <p class="verdict good">{wording.praise(play.game)}</p> }
  match play.game.standing() {
    :laying_out => <button class="primary" on.click={play.let_out()}>
      <Icon name={icons.paw_print}/>"Let Mungo out"
    </button>
    :ready_to_plant => <p class="verdict good">"He fell for it! Now plant a tree at each flag."</p>
    :out_of_days => {
      <div class="verdict">
        for sentence in wording.shortfall(play.game) { <p>{sentence}</p> }
      </div>
      if play.can_undo {
        <button class="primary" on.click={play.step_back()}>"Go back a day"</button>
      } else if play.game.challenge is none {
        <button class="primary" on.click={play.start_over()}>"Try again"</button>
      }
    }
    :finished => {
      <p class="verdict good">{wording.praise(play.game)}</p>
      <button class="primary" on.click={play.open(play.game.name.next())}>"Next garden"</button>
    }
  }

  <ChallengeButton/>
}

pub view Diary() {
  if playback.digs_seen.is_empty() and not playback.was_stuck { return }
  <section class="card stack" aria-label="Where he dug">
    <h2>"Where he dug"</h2>
    <ol class="diary" aria-live="polite">
      for i, dig in playback.digs_seen key i { <li>{wording.describe_dig(dig)}</li> }
    </ol>
    if playback.was_stuck { <p>"He went home early, with no lawn left in reach."</p> }
  </section>
}
