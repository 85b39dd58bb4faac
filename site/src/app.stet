// A game of laying out gardens for a terrier who finds his bones by landmarks.
import ./board { Board }

view Page() {
  <main>
    <header><h1>"Where the Terrier Dug"</h1></header>
    <div class="plot"><Board/></div>
  </main>
}
