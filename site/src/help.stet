// The rules in the player's words, and the keyboard shortcuts.
import widgets/dialog
import widgets/shortcuts { Command }
import ./rules/garden { grown_age }
import ./rules/outing { patience }

pub type Shortcut = let_out | skip | next_tool | undo | gardens | help

pub const commands: List<Command<Shortcut>> = [
  Command { id: Shortcut.let_out, label: "Let Mungo out", keys: "m" },
  Command { id: Shortcut.skip, label: "Skip to morning", keys: "s" },
  Command { id: Shortcut.next_tool, label: "Next tool", keys: "t" },
  Command { id: Shortcut.undo, label: "Undo", keys: "mod+z" },
  Command { id: Shortcut.gardens, label: "Choose a garden", keys: "g" },
  Command { id: Shortcut.help, label: "How to play", keys: "?" },
]

pub view Help(on.close) {
  <dialog.Dialog class="help" aria-label="How to play" on.close={on.close()}>
    <header class="row">
      <h2>"How to fool a terrier"</h2>
      <button class="ghost end" on.click={on.close()}>"Close"</button>
    </header>
    <p>
      <b>"Mungo knows a bone only by its landmarks. "</b>
      "He digs at the spot of lawn that matches most of them, out of those that he can reach. "
      "In a tie he takes the shortest walk from where he stands, and then the spot furthest back "
      "and left."
    </p>
    <p>
      <b>"Trees go only in his holes, "</b>
      "so build a look-alike corner wherever you want one. A tree is grown after {grown_age} "
      "nights, and then it's a landmark too."
    </p>
    <p>
      <b>"He gives up after {patience} empty holes. "</b>
      "If he finds a bone first, he carries it to the next best match, buries it, and learns "
      "that place's landmarks instead."
    </p>
    <p>
      <b>"A diagonal is two steps, "</b>
      "and “behind” is toward the fence. He walks on lawn and paths, and hops over holes. "
      "Everything else is in his way, though he can still see the landmarks beyond it."
    </p>
    <p>
      <b>"To put a piece back in the barrow, "</b>
      "use its own tool on it, or the rake. A job's rosette goes by the most pieces that you had "
      "out on any one day."
    </p>
    <p>
      <b>"To move a piece or a tree, "</b>
      "pick Move, choose the thing, and then choose where it goes: lawn for a piece, or a hole for "
      "a tree. Point at a spot first to see how the badges would change. A move takes no day and "
      "nothing from the barrow, and a tree keeps its age, though the last flag needs a new tree. To "
      "leave the thing where it was, choose its own spot again or press Escape. With a mouse, you "
      "can also drag it."
    </p>
    <p>
      <b>"Your own garden sets challenges. "</b>
      "Each is a one-day job with up to three flags, more as you win, and any tree will do. All "
      "that was there stays put, and old holes can't be planted or raked. There's always an answer "
      "in the barrow, with two pieces to spare: use no more pieces than it does for gold, and press "
      "“A hint” to see one at a time. When you win or give up, the flags and the barrow's pieces "
      "go, and the rest is yours to keep."
    </p>
    <shortcuts.Sheet commands={commands}/>
    <p class="muted">
      "In the garden, the arrow keys move, Enter uses the tool and Escape lets go."
    </p>
  </dialog.Dialog>
}
