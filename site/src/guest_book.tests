import ./guest { blueprint_of }
import ./puzzle { answer_layout }
import ./sitters { Sitter }

fn blueprint_for(sitter: Sitter) -> Layout { blueprint_of(answer_layout(sitter)) }

fn names(book: GuestBook) -> List<Text> {
  book.oldest_first().map(it => copy book.records[it].name)
}

fn book_of(sitters: [Sitter]) -> GuestBook {
  var book = GuestBook {}
  for sitter in sitters { book.admit(sitter.title, blueprint_for(sitter)) }
  book
}

test "a guest that comes again keeps its first name, its table and its best score" {
  var book = book_of([:ada])
  ada = blueprint_for(:ada)
  book.keep_table(ada, ada.cleared(), 100)
  book.keep_table(ada, ada, 40)
  book.admit("Again", ada)
  expect book.records.values() == [GuestRecord { name: "Ada", place: 0, layout: ada, best: 100 }]
  expect json.decode<GuestRecord>(json.encode(book.records[ada])) == book.records[ada]
}

test "guests are brought back to their old places in either order, and ahead of a newcomer" {
  var book = book_of([:ada, :pip, :queen])
  removed = [blueprint_for(:ada), blueprint_for(:queen)].map(
    it => (copy it, book.remove(it) else panic("no record"))
  )
  book.admit("New", blueprint_for(:punch))
  expect names(book) == ["Pip", "New"]
  for (blueprint, record) in each(removed, removed.reversed()) {
    book.bring_back(blueprint, record)
  }

  expect names(book) == ["Ada", "Pip", "The Queen", "New"]
}

test "a guest that came again before it was brought back is still one guest, with the better score" {
  var book = book_of([:ada, :pip])
  (ada, since) = (blueprint_for(:ada), each(60, 100))
  book.keep_table(ada, ada, 80)
  record = book.remove(ada) else panic("no record")
  book.admit("Again", ada)
  book.keep_table(ada, ada.cleared(), since)
  book.bring_back(ada, record)
  expect names(book) == ["Ada", "Pip"] and book.layout_for(ada) == ada
  expect book.records[ada].best == max(80, since)
}

test "a table that was saved for other objects is dropped" {
  var book = book_of([:ada])
  book.keep_table(blueprint_for(:ada), blueprint_for(:pip), none)
  expect book.layout_for(blueprint_for(:ada)) == blueprint_for(:ada).cleared()
}
