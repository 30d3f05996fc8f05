import ./helpers { bottle, bottle_at }
import ./puzzle { answer_layout, free_layout, restocked }
import ./sitters { Sitter }
import ./tabletop { Entry }

expect not has_unsaved_work(free_layout(1), [])
expect has_unsaved_work(answer_layout(:ada), [])

test "a table is saved if any face has it, whatever is on either shelf" (seed: u32) {
  sitter = each(Sitter.all)
  gallery = Sitter.all.map(it => answer_layout(it))
  layout = restocked(answer_layout(sitter), seed)
  expect not has_unsaved_work(layout, gallery)
  expect not has_unsaved_work(answer_layout(sitter), [layout])
  expect has_unsaved_work(layout, gallery.filter(saved => saved != answer_layout(sitter)))
}

type Change = across | down | turned | put_back | added | other_recipe | other_kind | eye

test "the least change to what's on the table is unsaved work" {
  saved = answer_layout(:ada)
  id = each(0..6)
  var layout = copy saved
  pose = saved.entries[id].pose
  match each(Change.all) {
    :across => layout.entries[id].pose = pose?.moved(1, 0)
    :down => layout.entries[id].pose = pose?.moved(0, 1)
    :turned => layout.entries[id].pose = pose?.moved(0, 0, turn: 1)
    :put_back => layout.entries[id].pose = none
    :added => layout.entries.push(Entry { design: bottle(), pose: bottle_at(0, 275, 60).pose })
    :other_recipe => layout.entries[id].design.recipe = bottle().recipe
    :other_kind => layout.entries[id].design.kind = :bottle
    :eye => layout.eye += 1
  }

  expect has_unsaved_work(layout, [saved])
}
