// A game of laying out gardens for a terrier who finds his bones by landmarks.
import icons { Icon }
import ./barrow { Barrow }
import ./board { Board }
import ./gallery { Gallery }
import ./job_card { Diary, JobCard }
import ./memory_card { MemoryCard }
import ./play

var is_choosing = false

view Page() {
  <main>
    <Header/>
    <div class="plot"><Board/><Barrow/></div>
    <aside><JobCard/><MemoryCard/><Diary/></aside>
    if @is_choosing { <Gallery on.close={@is_choosing = false}/> }
  </main>
}

view Header() {
  <header>
    <h1>"Where the Terrier Dug"</h1>
    <button class="ghost" disabled={not play.can_undo} on.click={play.step_back()}>
      <Icon name={icons.undo_2}/>"Undo"
    </button>
    <button class="ghost" disabled={play.is_untouched} on.click={play.start_over()}>
      <Icon name={icons.rotate_ccw}/>"Start over"
    </button>
    <button class="ghost" on.click={@is_choosing = true}>
      <Icon name={icons.fence}/>"Gardens"
    </button>
  </header>
}
