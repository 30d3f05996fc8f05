import widgets/dialog
import widgets/shortcuts
import widgets/tabs
import widgets/toasts
import widgets/tooltips
import ./commands { can_run, run, shortcut_keys }
import ./guests
import ./history
import ./rooms { Room }
import ./session
import ./sharing { BrowserCopier, Copier }
import ./unsaved { has_unsaved_work }
import ./views/guest_list { GuestList }
import ./views/help { Help }
import ./views/link_dialog { LinkDialog }
import ./views/report { Report }
import ./views/shelf { Shelf }
import ./views/sitter_picker { SitterPicker }
import ./views/stage { Stage }
import ./views/tools { Tools }
import ./views/wall { Wall }

with Copier = BrowserCopier {}

// A face never replaces unsaved work unless the player has said so.
claim before rooms.reopen(_) {
  has_unsaved_work returned false or dialog.confirm returned true
}

// The only other steps that replace a whole table are Start over, New objects and Bring back.
claim never uses history.change_to except [rooms.reopen, run, guests.bring_back]
claim never uses session.replace_table except [history.change_to, session.load]
claim never uses session.lay_out except [history.revert]

var listener = shortcuts.Listener()

fn press_key(event: KeyEvent) {
  if rooms.room == :gallery { return }
  if @listener.press(event, shortcut_keys.filter(key => can_run(key.id))) is some(order) {
    run(order)
  }
}

view Page() {
  <div class="app dark" on.keydown={press_key(event)}>
    <Header/>
    <main>
      // Tab goes straight to the controls inside, so the panel needs no focus ring.
      <tabs.Panel id="rooms" tabindex="-1">
        if rooms.room == :gallery { <Wall/> } else { <Studio/> }
      </tabs.Panel>
    </main>
    <LinkDialog/>
    <dialog.ConfirmDialog/>
    <toasts.ToastList/>
    <tooltips.Tooltips/>
  </div>
}

view Header() {
  <header>
    <hgroup>
      <h1>"The Face Between Things"</h1>
      <p>"Push objects together until the gap between them is somebody."</p>
    </hgroup>
    // The arrow keys choose a tab here, and mustn't nudge anything too.
    <div on.keydown={if event.key.starts_with("Arrow") { event.stop_propagation() }}>
      <tabs.Tabs
        id="rooms"
        aria-label="Modes"
        items={Room.all}
        selected={rooms.room}
        on.select={rooms.enter(value)}
      >
        view label(room) { {room.title} }
      </tabs.Tabs>
    </div>
    <Help/>
  </header>
}

view Studio() {
  <div class="studio">
    <Shelf/>
    <div class="middle">
      if session.guest_record is some(record) { <p class="guest-name">{record.name}</p> }
      <Stage/>
      <Tools/>
    </div>
    <div class="beside">
      <Report/>
      if rooms.room == :sitters { <SitterPicker/><GuestList/> }
    </div>
  </div>
}
