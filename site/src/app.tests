import test_tabs { TestColor, css }
import ./player { color_on, open_studio, verdict }

with test_tabs

test "the first sitter is begun, and has no score while the gap leaks" {
  tab = open_studio()
  expect tab.texts(css("h2")) == ["Ada"]
  expect verdict(tab) == "The gap leaks to the outside."
  expect tab.texts(css(".likeness p")) == ["– no score until the gap is closed"]

  // The vase is coral, and the leak's route runs straight from the eye to the nearest edge.
  expect color_on(tab, "#cloth", 96.0, 208.0) == TestColor { r: 232, g: 131, b: 107, a: 255 }
  expect color_on(tab, "#marks", 260.0, 126.5).r > 240
  expect color_on(tab, "#marks", 260.0, 140.0).a == 0
}
