// The controls that challenges add to your own garden's card.
import icons { Icon }
import ./play
import ./rules/hindrance
import ./rules/puzzle { Placing }
import ./wording

pub view ChallengeButton() {
  if play.game.challenge is not none {
    <button on.click={play.give_up()}>"Give up"</button>
  } else if play.game.terms() is none {
    <button on.click={play.set_challenge()}><Icon name={icons.flag}/>"Set me a challenge"</button>
    if play.found_no_challenge {
      <p class="verdict">{wording.no_challenge(hindrance.find(play.game.yard))}</p>
    }
  }
}

pub view Hints(answer: List<Placing>) {
  var shown: Size = 0

  <div class="hints">
    <button class="small" disabled={@shown >= answer.size} on.click={@shown += 1}>
      <Icon name={icons.lightbulb}/>"A hint"
    </button>
    <ol aria-live="polite">
      for i, placing in answer key i {
        if i < @shown { <li>{wording.hint(placing)}</li> }
      }
    </ol>
  </div>
}
