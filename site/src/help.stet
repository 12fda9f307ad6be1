// Explains card weaving, and what the page does with it.
import widgets/dialog
import widgets/shortcuts
import ./commands

pub view Help(on.close) {
  <dialog.Dialog aria-label="How it works" class="help" on.close={on.close()}>
    <div class="stack">
      <h2 tabindex="-1" autofocus>"How it works"</h2>
      <p>
        <strong>"Cards. "</strong>
        "Each square card holds four threads, and a quarter turn brings a different one to the top. "
        "The top threads are woven into a row, and strummed as a chord. "
        "Touch a row of the belt to hear it again, or Tab to the belt and use the arrow keys."
      </p>
      <p>
        <strong>"Groups and slant. "</strong>
        "The cards in a group turn together, as the plan tells them. "
        "A card's slant, S or Z, sets which way its stitches lean, and doesn't change its notes."
      </p>
      <p>
        <strong>"Sections. "</strong>
        "A design has up to four plans, lettered from A, such as a verse and a chorus. "
        "The order lists up to eight entries, such as A A B A. "
        "The loom weaves one pass of each in turn, carrying the twist over, and then loops. "
        "Removing a section removes its entries too, so one that fills the order can't be removed."
      </p>
      <p>
        <strong>"Twist. "</strong>
        "A card that keeps turning one way twists the threads behind it. "
        "An unwinding passage turns each card separately, until every twist is exactly zero. "
        "Its rows are underlined in gold. It comes when an entry ends at the twist limit or over it, "
        "and before an order of two or more entries begins again."
      </p>
      <p>
        <strong>"Turning by hand. "</strong>
        "The two arrows beside a card's counts give just that card a quarter turn, back or forward, "
        "even while the loom plays. You hear its new top thread, and it carries on from there. "
        "A hand can't take a card further than 24 from zero, so that arrow is dimmed. "
        "An unwinding takes out this twist too, and one can start if you turn a card between entries. "
        "Your design doesn't change, and a new belt forgets the turn. "
        "By keyboard, Tab to the arrows, choose one with the arrow keys, and press Enter."
      </p>
      <p>
        <strong>"The strip. "</strong>
        "Under the loom is the whole piece, with a frame round the row that was last woven. "
        "Press any row to play from there, or Tab to the strip and use the arrow keys and Enter."
      </p>
      <p>
        <strong>"Clashes. "</strong>
        "A chord clashes if it has E with F, F with B, or B with C, and its row gets a red cross. "
        "The page looks for the unwinding with the fewest, "
        "and will hold a card back or turn it aside to avoid one."
      </p>
      <p>
        <strong>"Your designs. "</strong>
        "This browser keeps them, and Undo goes back to earlier ones, even on another day."
      </p>
      <shortcuts.Sheet commands={commands.all}/>
      <button class="primary" on.click={on.close()}>"Back to the loom"</button>
    </div>
  </dialog.Dialog>
}
