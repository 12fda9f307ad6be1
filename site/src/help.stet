// Explains card weaving, and what the page does with it.
import widgets/dialog
import widgets/shortcuts
import ./commands

pub view Help(on.close) {
  <dialog.Dialog aria-label="How it works" class="help" on.close={on.close()}>
    <div class="stack">
      <h2 tabindex="-1" autofocus>"How it works"</h2>
      <p>
        <strong>"Cards. "</strong>
        "Each square card holds four threads, and a quarter turn brings a different one to the top. "
        "The top threads are woven into a row, and strummed as a chord. "
        "Touch a row of the belt to hear it again, or Tab to the belt and use the arrow keys."
      </p>
      <p>
        <strong>"Groups and slant. "</strong>
        "The cards in a group turn together, as the plan tells them. "
        "A card's slant, S or Z, sets which way its stitches lean, and doesn't change its notes."
      </p>
      <p>
        <strong>"Twist. "</strong>
        "A card that keeps turning one way twists the threads behind it. "
        "An unwinding passage turns each card separately, until every twist is exactly zero. "
        "Its rows are underlined in gold, and after it the plan starts again."
      </p>
      <p>
        <strong>"Clashes. "</strong>
        "A chord clashes if it has E with F, F with B, or B with C, and its row gets a red cross. "
        "The page looks for the unwinding with the fewest, "
        "and will hold a card back or turn it aside to avoid one."
      </p>
      <p>
        <strong>"Your designs. "</strong>
        "This browser keeps them, and Undo goes back to earlier ones, even on another day."
      </p>
      <shortcuts.Sheet commands={commands.all}/>
      <button class="primary" on.click={on.close()}>"Back to the loom"</button>
    </div>
  </dialog.Dialog>
}
