// A game of laying out gardens for a terrier who finds his bones by landmarks.
import icons { Icon }
import widgets/dialog
import widgets/shortcuts
import ./barrow { Barrow }
import ./board { Board }
import ./gallery { Gallery }
import ./help { Help, Shortcut }
import ./job_card { Diary, JobCard }
import ./memory_card { MemoryCard }
import ./picture/stage
import ./play
import ./playback
import ./rules/game { Game }
import ./rules/yard { Yard }

// Whichever handler starts an outing, it's one that the rules have played, and the game has gone
// on to that outing's morning.
claim before playback.start(outing) {
  any Game.let_out(morning) returned some(day) { day == outing and play.change_to(morning) called }
}

// In your own garden, a change that isn't a tool's work, an outing, or the start or end of a
// challenge needs your yes.
claim before play.change_to(next) {
  next.name != :own_garden
    or Game.work returned _
    or Game.move returned _
    or Game.let_out returned _
    or Game.set_challenge returned true
    or Game.give_up returned true
    or dialog.confirm returned true
}

// Nothing goes round a job's limits, or saves in any other way. Setting a challenge tries pieces
// and outings on copies of the yard.
claim never uses Game.let_out except [play.let_out]
claim never uses Game.work except [play.effect_of_choosing]
claim never uses Game.move except [play.effect_of_choosing]
claim never uses Game.set_challenge except [play.set_challenge]
claim never uses Game.give_up except [play.give_up]
claim never uses Yard.dig except [Game.let_out, Game.set_challenge]
claim never uses Yard.work except [Game.work, Game.set_challenge]
claim never uses Yard.move except [Game.move]
claim never uses Storage.set except [play.save]
claim never uses Storage.set_if_unchanged except [play.save]

var shows_gallery = false
var shows_help = false
var listener = shortcuts.Listener()

fn obey(shortcut: Shortcut) {
  match shortcut {
    :let_out => play.let_out()
    :skip => playback.skip_to_end()
    :next_tool => play.pick_next_tool()
    :undo => play.step_back()
    :gardens => @shows_gallery = true
    :help => @shows_help = true
  }
}

view Page() {
  <main
    class.own-garden={play.game.name == :own_garden}
    style.--picture-shape="{stage.width} / {stage.height}"
    on.keydown={if @listener.press(event, help.commands) is some(shortcut) { obey(shortcut) }}
    on.keydown.escape={play.let_go()}
  >
    <Header/>
    if play.has_lost_progress { <LossNotice/> }
    <div><Board/><Barrow/></div>
    <aside><JobCard/><MemoryCard/><Diary/></aside>
    if @shows_gallery { <Gallery on.close={@shows_gallery = false}/> }
    if @shows_help { <Help on.close={@shows_help = false}/> }
    <dialog.ConfirmDialog/>
  </main>
}

view LossNotice() {
  <div class="alert warning loss" role="alert">
    <p>
      "Some of your saved progress couldn't be read, so a garden may have started afresh, or a "
      "rosette may be missing."
    </p>
    <button class="small" on.click={play.dismiss_loss()}>"Dismiss"</button>
  </div>
}

view Header() {
  <header>
    <h1>"Where the Terrier Dug"</h1>
    <div class="actions">
      <button class="ghost" disabled={not play.can_undo} on.click={play.step_back()}>
        <Icon name={icons.undo_2}/>"Undo"
      </button>
      <button class="ghost" disabled={play.is_untouched} on.click={play.start_over()}>
        <Icon name={icons.rotate_ccw}/>"Start over"
      </button>
      <button class="ghost" on.click={@shows_gallery = true}>
        <Icon name={icons.fence}/>"Gardens"
      </button>
      <button class="ghost" on.click={@shows_help = true}>
        <Icon name={icons.book_open}/>"Help"
      </button>
    </div>
  </header>
}
