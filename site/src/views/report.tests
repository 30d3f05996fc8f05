// What Hint and Put it there say, and where. These need a real browser.
import random
import test_tabs { BrowserTab, css, role, wait }
import ../player {
  Screen, click_table, drag_from_shelf, is_in_sight, likeness_shown, link_to, open_studio,
  play_rounds,
}
import ../puzzle { answer_layout }

with test_tabs

const sideways = Screen { width: 932, height: 430, is_touched: true }
const upright = Screen { width: 360, height: 740, is_touched: true }

// Scrolls only as far as it takes to see the buttons, which leaves the least room below them.
fn scroll_to_buttons(tab: BrowserTab, screen: Screen) {
  wait(300ms)
  buttons = tab.bounding_box(css(".hints"))
  hidden = buttons.y + buttons.height - F64(screen.height)
  if hidden > 0.0 { tab.scroll_by(css("h1"), 0.0, hidden.ceil()) }
  wait(500ms)
}

// Wherever the page has put these words, they're announced, in sight and in nobody's way.
fn expect_said(tab: BrowserTab, screen: Screen, words: Str) {
  said = tab.bounding_box(css(":is([aria-live], [role=status]) *:not(:has(*))", text: words))
  expect is_in_sight(said, screen)
  for box in tab.bounding_boxes(css("#stage, .hints button")) { expect not said.overlaps(box) }
}

fn mentions(tab: BrowserTab, word: Str) -> Int { tab.screen().split_text(word).list().size - 1 }

test "six rounds on a phone need no more scrolling, and Hint speaks only of the outline that shows" {
  set_time_limit(120s)
  (screen, ada) = (each(sideways, upright), answer_layout(:ada))
  tab = open_studio(at: link_to("Vera", ada), screen: screen, frame_rate: 4)
  scroll_to_buttons(tab, screen)
  places = tab.bounding_boxes(css("#stage, .hints"))
  expect places.all(box => is_in_sight(box, screen))
  for entry in ada.entries {
    tab.tap("Hint")
    wait(1s)
    expect_said(tab, screen, "The gold outline is a place for the {entry.design.kind.name}.")
    expect mentions(tab, "outline") == 1 and tab.bounding_boxes(css("#stage, .hints")) == places
    if entry.design.kind == :shoe { tab.screenshot("fifth-hint-{screen.width}") }
    tab.tap("Put it there")
    wait(1s)
    expect mentions(tab, "outline") == 0 and tab.bounding_boxes(css("#stage, .hints")) == places
  }

  expect likeness_shown(tab) == 100
}

test "the words about making room cover neither the table nor the buttons" {
  set_time_limit(120s)
  screen = each(sideways, upright)
  tab = open_studio(at: link_to("Vera", answer_layout(:ada)), screen: screen, frame_rate: 4)
  scroll_to_buttons(tab, screen)
  drag_from_shelf(tab, "goblet", 96.0, 184.0)
  click_table(tab, 250.0, 60.0)
  play_rounds(tab, 1, using: :touch)
  expect tab.texts(css(".on-table")).size == 1 and tab.is_visible("vase, on the table")
  expect_said(tab, screen, "To make room, the goblet went back on the shelf.")
  expect tab.bounding_boxes(css("#stage, .hints")).all(box => is_in_sight(box, screen))
  tab.screenshot("made-room-{screen.width}")
}

const screens: List<Screen> = [
  Screen { width: 320, height: 568, is_touched: true },
  Screen { width: 320, height: 740 },
  Screen { width: 667, height: 375, is_touched: true },
  Screen { width: 895, height: 700 },
  Screen { width: 896, height: 414 },
  Screen { width: 1024, height: 768, is_touched: true },
  Screen { width: 1280, height: 800 },
]

const keys = ["h", "h", "shift+h", "shift+h", "ctrl+z", "ctrl+shift+z", "left", "delete", "r"]

test "in any window and after any step, the words name just what's outlined, and cover nothing" {
  set_time_limit(120s)
  screen = each(screens)
  tab = open_studio(at: link_to("Vera", answer_layout(:senator)), screen: screen, frame_rate: 4)
  scroll_to_buttons(tab, screen)
  var rng = random.new(screen.width + screen.height)
  for key in ["h"] + List.filled_by(16, _ => keys[rng.below(keys.size)]) + ["delete", "h"] {
    tab.press(key)
    is_outlined = tab.count(css(".hints button:last-child:enabled")) == 1
    expect mentions(tab, "outline") == if is_outlined { 1 } else { 0 }
    if is_outlined {
      name = tab.attribute(css(".hinted"), "aria-label") else panic("it has no label")
      expect_said(tab, screen, "The gold outline is a place for the {name.cut(',').0}.")
    }
  }

  if not screen.is_touched {
    tab.hover("Put it there")
    wait(1s)
    tip = tab.bounding_box(role(:tooltip))
    for box in tab.bounding_boxes(css("#stage, .hints button, [role=status]")) {
      expect not tip.overlaps(box)
    }
  }
}
