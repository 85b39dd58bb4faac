// A game of laying out gardens for a terrier who finds his bones by landmarks.
import icons { Icon }
import ./barrow { Barrow }
import ./board { Board }
import ./job_card { Diary, JobCard }
import ./memory_card { MemoryCard }
import ./play

view Page() {
  <main>
    <header>
      <h1>"Where the Terrier Dug"</h1>
      <button class="ghost" disabled={not play.can_undo} on.click={play.step_back()}>
        <Icon name={icons.undo_2}/>"Undo"
      </button>
    </header>
    <div class="plot"><Board/><Barrow/></div>
    <aside><JobCard/><MemoryCard/><Diary/></aside>
  </main>
}
