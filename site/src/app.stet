import widgets/shortcuts
import widgets/toasts
import widgets/tooltips
import ./commands { can_run, run, shortcut_keys }
import ./views/report { Report }
import ./views/shelf { Shelf }
import ./views/sitter_picker { SitterPicker }
import ./views/stage { Stage }
import ./views/tools { Tools }

var listener = shortcuts.Listener()

fn press_key(event: KeyEvent) {
  if @listener.press(event, shortcut_keys.filter(key => can_run(key.id))) is some(order) {
    run(order)
  }
}

view Page() {
  <div class="app dark" on.keydown={press_key(event)}>
    <header>
      <hgroup>
        <h1>"The Face Between Things"</h1>
        <p>"Push objects together until the gap between them is somebody."</p>
      </hgroup>
    </header>
    <main class="studio">
      <Stage/>
      <Tools/>
      <Shelf/>
      <Report/>
      <SitterPicker/>
    </main>
    <toasts.ToastList/>
    <tooltips.Tooltips/>
  </div>
}
