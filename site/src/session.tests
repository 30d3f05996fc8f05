import test_tabs { css, role, wait }
import ./player { drag_from_shelf, finish_ada, open_studio, shelved, verdict }

with test_tabs

test "the best score outlasts starting over, and a reload" {
  tab = open_studio()
  finish_ada(tab)
  tab.click("Start over")
  tab.reload()
  expect shelved(tab) == ["goblet", "teapot"]
  expect tab.is_visible("Your best is 97%.")
  expect tab.texts(role(:button, "Ada, best 97%")) == ["★★★"]
  expect tab.count(css(".caught")) == 1 and tab.count(css(".sitters i", text: "★★★")) == 7
}

test "each sitter's table is kept as it was left, with no undoing into another's" {
  tab = open_studio()
  finish_ada(tab)
  tab.click("Reverse the colors")
  tab.click("Next sitter")
  expect tab.texts(css("h2")) == ["The Senator"] and tab.is_disabled("Undo")
  expect shelved(tab) == ["candlestick", "teapot", "pipe"] and tab.is_disabled("Reverse the colors")
  tab.click(role(:button, "pipe"))
  tab.reload()
  expect shelved(tab) == ["candlestick", "teapot"]
  tab.click("Ada, best 97%")
  expect verdict(tab) == "The gap is closed."
}

test "an undo is saved too" {
  tab = open_studio()
  drag_from_shelf(tab, "goblet", 240.0, 160.0)
  tab.click("Undo")
  tab.reload()
  expect shelved(tab) == ["goblet", "teapot"]
}

test "two tabs that play different sitters keep each other's work" {
  (first, second) = (open_studio(), open_studio())
  second.click("Pip")
  first.click(role(:button, "goblet"))
  wait(1s)
  second.click(role(:button, "boot"))
  wait(1s)
  first.reload()
  expect first.is_visible("boot, on the table")
  first.click("Ada")
  expect shelved(first) == ["teapot"]
}

test "saved text that can't be read gives a fresh start" {
  tab = open_studio()
  tab.store(:local, "progress", `{"latest": "nobody", "best_scores": {"ada": 400}}`)
  tab.reload()
  expect shelved(tab) == ["goblet", "teapot"] and tab.count(css(".caught")) == 0
}
