// Follows what other tabs save. A move or an Undo from an older table would erase their work.
import ./hand
import ./history
import ./saves
import ./session
import ./tabletop { Layout, Tabletop }

// The news may come from the browser, or be found as a save reads the newest value. Either way,
// this runs before the page is drawn or takes another event.
task follow_saves {
  run while session.is_behind

  catch_up()
}

// This saves nothing, so that it can't race with the other tab.
fn catch_up() {
  hand.let_go()
  history.start_afresh(session.subject)
}

// A tab that the browser has put to sleep isn't told of the others' saves.
task look_again_on_waking {
  loop {
    await Window.wait_for(["visibilitychange"])
    saves.read_again()
  }
}

// Free mode's table as it stands, even if a sitter is being played or another tab has just saved
// it. It catches up at once, since the caller may go on to replace that table.
pub fn look_at_free_table() -> Layout {
  newest = saves.newest_free_table()
  if session.is_behind { catch_up() }
  Tabletop.from_layout(newest).layout()
}
