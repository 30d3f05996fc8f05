import test_tabs { TestColor, css, wait }
import ../guest { blueprint_of }
import ../guest_book { GuestBook }
import ../guest_store { SavedBy, store_guests }
import ../helpers { cell, crowded, finished_with }
import ../player { guest_names, heading, open_sitter, open_studio }
import ../puzzle { answer_layout }
import ../sitters { Sitter }
import ../tabletop { Layout }

with test_tabs

test "guests are listed oldest first with their stars, and Next sitter goes on through them" {
  set_time_limit(120s)
  tab = open_sitter(:punch, answer_layout(:punch))
  tab.click("Reverse the colors")
  expect not tab.is_visible("Next sitter") and tab.count(css(".guests")) == 0

  var book = GuestBook {}
  for (name, sitter, best) in [("Zed", Sitter.pip, 100), ("Amy", :ada, 80), ("Max", :queen, 60)] {
    blueprint = blueprint_of(answer_layout(sitter))
    book.admit(name, blueprint)
    book.keep_table(blueprint, blueprint, best)
  }

  store_guests(tab, book, each(SavedBy.all))
  expect guest_names(tab) == ["Zed", "Amy", "Max"]

  // These are the stars that each has yet to earn.
  expect tab.texts(css(".guests i")) == ["", "★★", "★★★"]
  for name in guest_names(tab) {
    tab.click("Next sitter")
    expect heading(tab) == "guest {name}" and tab.texts(css(".playing .name")) == [name]
    tab.click("Reverse the colors")
  }

  expect not tab.is_visible("Next sitter")
}

test "a small face that's far from the table's middle still fills its silhouette" {
  var book = GuestBook {}
  book.admit("Handle", Layout { ..answer_layout(:ada), eye: cell(182, 270) })
  tab = open_studio()
  store_guests(tab, book, each(SavedBy.all))
  wait(1s)
  for x in [14.0, 24.0, 34.0] {
    expect tab.color_at(css(".guests canvas"), x, 24.0)
      == TestColor { r: 246, g: 236, b: 214, a: 255 }
  }

  expect tab.color_at(css(".guests canvas"), 2.0, 24.0).a == 0
}

test "a guest that no longer closes isn't played, and says why" {
  blueprint = finished_with(:ada, :goblet, 219, 153)
  var book = GuestBook {}
  book.admit("Old", blueprint)
  tab = open_studio()
  store_guests(tab, book, each(SavedBy.all), latest: blueprint)
  tab.reload()
  tab.click("Guest Old")
  expect heading(tab) == "Ada" and tab.has_text(css(".toast"), "its gap no longer closes")
}

fn fifty_guests() -> GuestBook {
  var book = GuestBook {}
  blueprints = Sitter.all.map(it => blueprint_of(crowded(it, 1)))
  for i in 0..50 {
    blueprint = Layout { ..blueprints[i % 8], eye: blueprints[i % 8].eye + i / 8 }
    name = [
      "Aunt Harriet",
      "Number {i}",
      "W".repeat(40),
      "The man who came about the drains",
      "Bo",
      "李".repeat(40),
    ][i % 6]
    book.admit(name, blueprint)
    if i % 5 < 4 { book.keep_table(blueprint, blueprint, 100 - i % 5 * 10) }
  }

  book
}

test "fifty guests fit a laptop or a phone, and choosing the last shows its table" {
  set_time_limit(120s)
  (width, height) = each((1280, 800), (320, 568))
  tab = open_studio()
  tab.resize(width, height)
  store_guests(tab, fifty_guests(), each(SavedBy.all))
  expect guest_names(tab).size == 50
  expect not tab.overflows_horizontally(css("html, .guests ul, .guests li"))
  expect tab.bounding_box(css(".guests")).y > tab.bounding_box("Mr. Punch").y
  tab.click("Guest Number 49")
  stage = tab.bounding_box(css("#stage"))
  expect heading(tab) == "guest Number 49" and 0.0 <= stage.y <= F64(height) - stage.height
  tab.reload()
  expect tab.bounding_box(css(".playing")).overlaps(tab.bounding_box(css(".guests ul")))
}
