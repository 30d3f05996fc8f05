// What's kept of the guests from one visit to the next.
import json { Json }
import ./likeness { Percent }
import ./tabletop { Layout, table_to_resume }

// `place` is how many guests came before this one, counting any that have since been removed.
pub data Card { name: Text, place: Int, layout: Layout, best: Percent? = none }

// A guest is known by its blueprint. `latest` is the one that was played last, unless a sitter was.
pub data GuestBook { cards: Map<Layout, Card> = Map(), arrivals: Int = 0, latest: Layout? = none }

Card is Json
GuestBook is Json

// Every other guest has the same name, place, table and best score, and none has come or gone.
spec fn leaves_other_guests(after: GuestBook, before: GuestBook, blueprint: Layout) -> Bool {
  every other: Layout {
    other == blueprint or after.cards.get(other) == before.cards.get(other)
  }
}

// Takes in a card that was saved by itself, which is none if its guest has been removed.
pub fn GuestBook.set_card(edit self, blueprint: Layout, saved: Card?) {
  claim leaves_other_guests(self, old self, blueprint) and @cards.get(blueprint) == saved
  claim @arrivals >= old @arrivals and if saved is some(card) { card.place < @arrivals }

  card = saved else return @cards.retain((other, _) => other != blueprint)
  @cards[blueprint] = card
  @arrivals = max(@arrivals, card.place + 1)
}

pub fn GuestBook.admit(edit self, name: Text, blueprint: Layout) {
  claim leaves_other_guests(self, old self, blueprint)
  claim match (old @cards).get(blueprint) {
    some(card) => @cards.get(blueprint) == card
    none => @cards.get(blueprint) is some(card)
      and card.name == name
      and card.best is none
      and (every entry in card.layout.entries { entry.pose is none })
      and old @arrivals == card.place
      and card.place < @arrivals
  }

  if @cards.has(blueprint) { return }
  @cards[blueprint] = Card { name, place: @arrivals, layout: blueprint.cleared() }
  @arrivals += 1
}

pub fn GuestBook.record(edit self, blueprint: Layout, layout: Layout, score: Percent?) {
  claim leaves_other_guests(self, old self, blueprint)

  // A move in a tab that hasn't heard of a removal doesn't bring the guest back.
  claim @cards.has(blueprint) == (old @cards).has(blueprint)
  claim if (old @cards).get(blueprint) is some(before) and @cards.get(blueprint) is some(card) {
    card == Card { ..before, layout, best: card.best }
      and (card.best == before.best or card.best == score)
      and (card.best else -1) >= max(before.best else -1, score else -1)
  }

  if edit @cards.get(blueprint) is some(card) {
    card.layout = layout
    if score is some(percent) { card.best = max(percent, card.best else 0) }
  }
}

pub fn GuestBook.remove(edit self, blueprint: Layout) -> Card? {
  claim leaves_other_guests(self, old self, blueprint)
  claim result == (old @cards).get(blueprint) and not @cards.has(blueprint)

  @cards.swap_remove(blueprint)
}

spec fn has_objects_out(card: Card?) -> Bool {
  card is some(it) and any entry in it.layout.entries { entry.pose is not none }
}

// If the guest has come again since it was removed, all that's kept of that is a better score, and
// its table if the old one is bare.
pub fn GuestBook.bring_back(edit self, blueprint: Layout, card: Card) {
  spec since = (old @cards).get(blueprint)
  claim leaves_other_guests(self, old self, blueprint)
  claim @cards.get(blueprint) == Card {
    ..card,
    layout: if since is some(it) and not has_objects_out(card) { it.layout } else { card.layout },
    best: if (since?.best else -1) > (card.best else -1) { since?.best } else { card.best },
  }

  // It never sweeps a table bare, neither the one that's there nor the one that comes back.
  claim if has_objects_out(since) or has_objects_out(card) {
    has_objects_out(@cards.get(blueprint))
  }

  newer = copy @cards.get(blueprint) else card
  @cards[blueprint] = card
  @record(blueprint, if card.layout.is_bare() { newer.layout } else { card.layout }, newer.best)
}

pub fn GuestBook.oldest_first(self) -> List<Layout> {
  claim is_permutation(result, @cards.keys())
  claim every i in 1..result.size { @cards[result[i - 1]].place <= @cards[result[i]].place }

  @cards.keys().sorted_by(blueprint => @cards[blueprint].place)
}

spec fn is_for(layout: Layout, blueprint: Layout) -> Bool {
  layout.designs() == blueprint.designs() and layout.eye == blueprint.eye
}

pub fn GuestBook.layout_for(self, blueprint: Layout) -> Layout {
  // Whatever was saved, the player gets this guest's objects and eye.
  claim is_for(result, blueprint)
  claim if @cards.get(blueprint) is some(card) and is_for(card.layout, blueprint) {
    result == card.layout
  }

  table_to_resume(@cards.get(blueprint)?.layout, blueprint.cleared())
}
