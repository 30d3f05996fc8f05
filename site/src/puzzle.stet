// The objects that come with each sitter, and those of free mode.
import random
import ./answers { answer_entries }
import ./grid { cell_at }
import ./objects/design { Design, Kind }
import ./objects/recipe { random_recipe }
import ./sitters { Sitter }
import ./tabletop { Entry, Layout }

// The first sitters are begun for the player, and the later ones have objects that aren't needed.
table head_start(sitter: Sitter) -> List<Kind> {
  :ada     => [:vase, :shoe, :pipe, :scissors]
  :senator => [:banana, :bottle]
  :pip     => [:key]
  else     => []
}

table spare_count(sitter: Sitter) -> Size {
  :ada or :senator   => 0
  :pip or :josephine => 1
  else               => 2
}

// Every object is in its place in the answer, or on the shelf if it's a spare.
pub fn answer_layout(sitter: Sitter) -> Layout {
  var entries = answer_entries(sitter), rng = random.new(Int(sitter))
  unused = Kind.all.filter(kind => not entries.any(entry => entry.design.kind == kind))
  for kind in rng.sample(unused, spare_count(sitter)) {
    entries.push(Entry { design: Design { kind, recipe: random_recipe(edit rng) } })
  }

  // The shelf's order mustn't give away the order round the head, or which are the spares.
  Layout { entries: entries.sorted_by(entry => Int(entry.design.kind)), eye: sitter.eye() }
}

pub fn opening_layout(sitter: Sitter) -> Layout {
  answer = answer_layout(sitter)
  entries = answer.entries.map(entry => {
    if head_start(sitter).has(entry.design.kind) {
      copy entry
    } else {
      Entry { design: entry.design }
    }
  })

  Layout { entries, eye: answer.eye }
}

// One new object of every kind, all on the shelf.
pub fn free_layout(seed: Int) -> Layout {
  var rng = random.new(seed), entries = List<Entry>()
  for kind in Kind.all {
    entries.push(Entry { design: Design { kind, recipe: random_recipe(edit rng) } })
  }

  Layout { entries, eye: cell_at(165, 135) else panic("the eye is off the table") }
}

// Keeps what's on the table, and has a new object of every other kind on the shelf.
pub fn restocked(layout: Layout, seed: Int) -> Layout {
  entries = free_layout(seed).entries.map(fresh => {
    kept =
      layout.entries.first_where(it => it.pose is not none and it.design.kind == fresh.design.kind)
    copy kept else fresh
  })

  Layout { entries, eye: layout.eye }
}
