import json
import test_tabs { css, role }
import ./player {
  drag_from_shelf, finish_ada, likeness_shown, on_shelf, open_sitter, open_studio, verdict,
}
import ./puzzle { answer_layout }

with test_tabs

test "the best score outlasts starting over, and a reload" {
  tab = open_studio()
  finish_ada(tab)
  tab.click("Start over")
  tab.reload()
  expect on_shelf(tab) == ["goblet", "teapot"]
  expect tab.is_visible("Your best is 97%.")
  expect tab.texts(role(:button, "Ada, best 97%")) == ["★★★"]
  expect tab.count(css(".caught")) == 1 and tab.count(css(".sitters i", text: "★★★")) == 7
}

test "each sitter's table is kept as it was left, with no undoing into another's" {
  tab = open_studio()
  finish_ada(tab)
  tab.click("Reverse the colors")
  tab.click("Next sitter")
  expect tab.texts(css("h2")) == ["The Senator"] and tab.is_disabled("Undo")
  expect on_shelf(tab) == ["candlestick", "teapot", "pipe"]
    and tab.is_disabled("Reverse the colors")
  tab.click(role(:button, "pipe"))
  tab.reload()
  expect on_shelf(tab) == ["candlestick", "teapot"]
  tab.click("Ada, best 97%")
  expect verdict(tab) == "The gap is closed."
}

test "an undo is saved too" {
  tab = open_studio()
  drag_from_shelf(tab, "goblet", 240.0, 160.0)
  tab.click("Undo")
  tab.reload()
  expect on_shelf(tab) == ["goblet", "teapot"]
}

test "a key that closes the gap is saved at once, and so is its score" {
  var layout = answer_layout(:ada)
  layout.entries[1].pose = layout.entries[1].pose?.moved(10, 0)
  tab = open_sitter(:ada, layout)
  tab.click(role(:button, "goblet, on the table"))
  tab.press("shift+left")
  expect likeness_shown(tab) == 97
  tab.reload()
  expect likeness_shown(tab) == 97 and tab.is_visible("Ada, best 97%")
}

test "saved text that can't be read gives a fresh start" {
  tab = open_studio()
  tab.store(:local, "progress", `{"latest": "nobody", "best_scores": {"ada": 400}}`)
  tab.reload()
  expect on_shelf(tab) == ["goblet", "teapot"] and tab.count(css(".caught")) == 0
}

test "a poorer likeness earns fewer stars, and doesn't replace the best" {
  var earlier = Progress { latest: :pip }
  earlier.keep_table(:pip, answer_layout(:pip), 96)
  earlier.keep_table(:ada, answer_layout(:ada), 86)
  tab = open_studio()
  tab.store(:local, "progress", json.encode(earlier))
  tab.reload()
  expect tab.texts(css(".likeness strong")) == ["96%"] and tab.count(css(".earned")) == 3

  // These are the stars that Ada and Pip have yet to earn.
  expect tab.texts(css(".caught i")) == ["★", ""]

  // Left inside the head, the spare goblet takes 4,546 of its 15,000 cells, which costs 30 points.
  drag_from_shelf(tab, "goblet", 135.0, 140.0)
  expect tab.texts(css(".likeness strong")) == ["66%"] and tab.count(css(".earned")) == 0
  expect tab.is_visible("Pip, best 96%")
}
