import test_tabs { TestColor, css, role, wait }
import ./helpers { block, cell, rearranged, roughly }
import ./outline { Bounds }
import ./player {
  click_table, color_on, colors_on, drag, finish_ada, is_covered, likeness_shown, open_free_mode,
  open_sitter, open_studio, saved_table, verdict,
}
import ./puzzle { answer_layout }
import ./sitters { Sitter }
import ./tabletop { Tabletop }
import ./vector { Vector, middle_of, xy }
import ./verdict as verdicts

with test_tabs

test "the first sitter is begun, and has no score while the gap leaks" {
  tab = open_studio()
  expect tab.texts(css("h2")) == ["Ada"]
  expect verdict(tab) == "The gap leaks to the outside."
  expect tab.texts(css(".likeness p")) == ["Close the gap to score."]

  // The vase is coral, and the leak's route runs straight from the eye to the nearest edge.
  expect color_on(tab, "#cloth", 96.0, 208.0) == TestColor { r: 232, g: 131, b: 107, a: 255 }
  expect color_on(tab, "#marks", 260.0, 126.5).r > 240
  expect color_on(tab, "#marks", 260.0, 140.0).a == 0
}

test "each sitter's own profile is drawn as the target" {
  tab = open_studio()

  // The target is a little lighter. Ada's nose is at the right, and the Queen's at the left.
  lit = color_on(tab, "#cloth", 207.0, 152.0).b
  tab.click("The Queen")
  unlit = color_on(tab, "#cloth", 207.0, 152.0).b
  expect lit > unlit + 6 and color_on(tab, "#cloth", 93.0, 152.0).b > unlit + 6
}

fn places_all_over() -> List<Vector> {
  List.filled_by(144, i => xy(F64(i % 12) * 25.0 + 12.5, F64(i / 12) * 25.0 + 12.5))
}

fn places_along(bends: [Vector]) -> List<Vector> {
  var places = List<Vector>()
  for i in 1..bends.size {
    steps = (bends[i] - bends[i - 1]).length().to_int_clamped(1, 500)
    for step in 0..=steps {
      places.push(bends[i - 1].toward(bends[i], F64(step) / F64(steps)))
    }
  }

  places
}

test "a route that bends through a crack is drawn along each stretch, and nowhere else" {
  set_time_limit(120s)
  sitter = each(Sitter.ada, Sitter.queen)
  ring = rearranged(Tabletop.from_layout(answer_layout(sitter)), roughly(sitter, 1))
  :leaking(leak) = verdicts.judge(ring.board, ring.eye, none) else panic("it doesn't leak")
  expect leak.bends.size >= 3
  route = places_along(leak.bends.map(bend => middle_of(bend)))
  tab = open_sitter(sitter, ring.layout())

  // The eye's mark is drawn over the start.
  on_route = route[9..].chunks(4).map(it => it[0])
  expect colors_on(tab, "#marks", on_route).all(color => color.r > 240 and color.a > 150)

  // All else is bare, apart from the ring round the pinch.
  pinch = leak.pinch else panic("there's no pinch")
  elsewhere = places_all_over().filter(place => {
    route.all(it => (it - place).length() > 3.5)
      and [ring.eye, pinch.one_side].all(mark => (middle_of(mark) - place).length() > 20.0)
  })

  expect elsewhere.size > 100 and colors_on(tab, "#marks", elsewhere).all(color => color.a == 0)
}

const skin = TestColor { r: 246, g: 236, b: 214, a: 255 }
const ink = TestColor { r: 42, g: 28, b: 43, a: 255 }

test "a click on the closed gap lights it and darkens the objects, and another turns them back" {
  tab = open_studio()
  finish_ada(tab)
  expect not is_covered(tab, 140.0, 100.0) and is_covered(tab, 220.0, 120.0)
  click_table(tab, 140.0, 100.0)
  wait(2s)
  expect color_on(tab, "#marks", 140.0, 100.0) == skin
  expect color_on(tab, "#marks", 220.0, 120.0) == ink

  // The tip of the nose is lit, and the hole in the scissors' handle is another gap, so it isn't.
  expect color_on(tab, "#marks", 206.0, 150.0) == skin
  expect color_on(tab, "#marks", 174.0, 218.0).r < 200
  click_table(tab, 220.0, 120.0)
  expect color_on(tab, "#marks", 140.0, 100.0).a == 0 and tab.is_enabled("Reverse the colors")
}

test "a small face that's far from the table's middle is lit on its own hole" {
  set_time_limit(120s)
  board = Tabletop.from_layout(answer_layout(:ada)).board
  :enclosed(hole, _) = verdicts.judge(board, cell(182, 270), none) else panic("it isn't closed")
  tab = open_free_mode(answer_layout(:ada))
  drag(tab, (175.0, 126.0), (182.0, 270.0))
  tab.click("Reverse the colors")
  wait(2s)

  // The backdrop, the objects and the shadow are all much less green than the skin.
  places = block(170, 258, 25, 25).map(it => middle_of(it))
  var lit = List<Vector>()
  for i, color in colors_on(tab, "#marks", places) {
    if color.g > 170 { lit.push(places[i]) }
  }

  offset = Bounds.of([lit]).center() - Bounds.of([hole.map(it => middle_of(it))]).center()
  expect hole.size == 153 and lit.size > 110
  expect offset.length() <= 1.0
}

test "the colors can't be reversed while the gap leaks, and Undo turns them back" {
  tab = open_studio()
  expect tab.is_disabled("Reverse the colors")
  click_table(tab, 140.0, 100.0)
  tab.press("r")
  expect not tab.is_visible("Back to the objects")
  finish_ada(tab)
  tab.press("r")
  expect tab.is_visible("Back to the objects")
  tab.click("Undo")
  expect tab.is_disabled("Reverse the colors") and color_on(tab, "#marks", 140.0, 100.0).a == 0
}

test "reversed colors outlast the gallery, and a click on the shelf turns them back" {
  tab = open_sitter(:ada, answer_layout(:ada))
  for label in ["Reverse the colors", "Gallery", "Sitters"] { tab.click(label) }
  expect tab.is_visible("Back to the objects")
  tab.click(role(:button, "vase, on the table"))
  expect tab.is_enabled("Reverse the colors") and likeness_shown(tab) == 97
  expect tab.is_disabled("Undo")
}

test "in free mode an arrow turns the colors back, and moves the eye" {
  tab = open_free_mode(answer_layout(:ada))
  tab.click("Reverse the colors")
  expect tab.is_visible("Back to the objects") and saved_table(tab, none).eye == cell(175, 126)
  tab.press("left")
  expect tab.is_enabled("Reverse the colors") and saved_table(tab, none).eye == cell(174, 126)
}

test "the help opens and closes" {
  tab = open_studio()
  tab.click("How to play")
  expect tab.has_text(css("dialog"), "Close the gap around the eye.")
  expect tab.has_text(css("dialog"), "Put it there makes that move for you.")
  expect tab.has_text(css("dialog"), "it joins the sitters as a guest")
  tab.click("Got it")
  expect tab.count(css("dialog")) == 0
}

test "every tab fits a phone, where Ada can be finished too" {
  tab = open_studio()
  tab.resize(360, 740)
  finish_ada(tab)
  expect verdict(tab) == "The gap is closed."
  for room in ["Sitters", "Free mode", "Gallery"] {
    tab.click(room)
    expect not tab.overflows_horizontally(css("html"))
  }
}

test "random clicks and keys never break the page" {
  set_time_limit(120s)
  open_studio().run_random_steps(60)
}
