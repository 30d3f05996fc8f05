// Shows a link that has to be copied by hand.
import browser
import widgets/dialog
import ../sharing

pub view LinkDialog() {
  link = sharing.to_copy_by_hand else return

  <dialog.Dialog aria-label="Copy this link" on.close={sharing.put_link_away()}>
    <form on.submit={sharing.put_link_away()}>
      <h2>"Copy this link"</h2>
      <p>"This browser wouldn't copy it for you."</p>
      <input aria-label="Link" readonly autofocus value={link} on.mount={element.select()}/>
      <footer><button class="primary">"Done"</button></footer>
    </form>
  </dialog.Dialog>
}
