// The button that explains the game.
import icons { Icon }
import widgets/dialog
import widgets/shortcuts
import ../commands { shortcut_keys }

pub view Help() {
  var is_open = false

  <button class="ghost" aria-label="How to play" on.click={@is_open = true}>
    <Icon name={icons.circle_question_mark}/><span class="wide-only">"How to play"</span>
  </button>
  if @is_open {
    <dialog.Dialog aria-label="How to play" on.close={@is_open = false}>
      <div class="help">
        <h2 tabindex="-1" autofocus>"How to play"</h2>
        <Steps/>
        <Hints/>
        <Guests/>
        <details>
          <summary>"Keys"</summary>
          <p>
            "Choose an object on the shelf first. In free mode, with none chosen, the arrows move the eye."
          </p>
          <shortcuts.Sheet commands={shortcut_keys}/>
        </details>
        <button class="primary" on.click={@is_open = false}>"Got it"</button>
      </div>
    </dialog.Dialog>
  }
}

view Steps() {
  <ol>
    <li>
      <strong>"Ring the dashed profile with objects. "</strong>
      "Drag to slide one, and drag its knob to turn it. They can't overlap, and you needn't use them all."
    </li>
    <li>
      <strong>"Close the gap around the eye. "</strong>
      "While it leaks, orange beads show the way out. Push together shuts small cracks for you."
    </li>
    <li>
      <strong>"Reverse the colors. "</strong>
      "Your likeness is the area that the gap and the profile share, out of all that either covers."
    </li>
  </ol>
}

view Hints() {
  <p>
    <strong>"Stuck? "</strong>
    "Hint outlines a place for one object, and Put it there makes that move for you. "
    "Anything that's in the way goes back on the shelf, and Undo takes it all back."
  </p>
}

view Guests() {
  <p>
    <strong>"Any face can be a puzzle. "</strong>
    "Press Play in the gallery, and it joins the sitters as a guest, with its own gap as the profile. "
    "Every guest can reach 100%, though some objects may be spares. "
    "Copy link gives you the puzzle to send to a friend, without your progress. "
    "Remove takes a guest off the list, and leaves its face in the gallery."
  </p>
}
