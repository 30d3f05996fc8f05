// The button that saves the face on the table, and the dialog that asks for its name.
import icons { Icon }
import unicode
import widgets/dialog
import ../gallery
import ../session

pub view SaveFace() {
  var is_naming = false

  <button class.primary={session.subject is none} on.click={@is_naming = true}>
    <Icon name={icons.bookmark}/>"Save face"
  </button>
  if @is_naming { <NameDialog on.close={@is_naming = false}/> }
}

view NameDialog(on.close) {
  var name = ""
  live usual_name = match session.subject {
    some(:sitter(sitter)) => "{sitter.title}"
    else => session.guest_record?.name else "Somebody"
  }

  fn save() {
    typed = unicode.trim(@name)
    gallery.save(if typed.is_empty() { @usual_name } else { typed }, session.tabletop.layout())
    on.close()
  }

  <dialog.Dialog aria-label="Save this face" on.close={on.close()}>
    <form on.submit={save()}>
      <h2>"Who is this?"</h2>
      <label>
        "Name" <input autofocus maxlength="40" placeholder={@usual_name} value={edit @name}/>
      </label>
      <footer>
        <button type="button" on.click={on.close()}>"Cancel"</button>
        <button class="primary">"Save"</button>
      </footer>
    </form>
  </dialog.Dialog>
}
