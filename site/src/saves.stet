// What the browser keeps of the tables, and of who was played last. A subject is none in free mode.
import storage
import ./guest_store
import ./likeness { Percent }
import ./progress { Progress }
import ./puzzle { free_layout }
import ./subject { Subject, latest_subject }
import ./tabletop { Layout }

live sitters = storage.slot("progress", Progress {})
pub live progress = @sitters.value
live free_table = storage.slot("free-table", free_layout(1))

// The guest of the link that this tab opened, until another subject is chosen here.
live linked = storage.slot<Layout?>("linked-guest", none, area: :session)

// What a reload would bring back.
pub fn table_of(subject: read Subject?) -> Layout {
  match subject {
    some(:sitter(sitter)) => @progress.layout_for(sitter)
    some(:guest(guest)) => guest_store.book.layout_for(guest.blueprint)
    none => @free_table.value
  }
}

pub fn keep_table(subject: read Subject?, layout: Layout, score: Percent?) {
  match subject {
    some(:sitter(sitter)) => @sitters.change(it => it.keep_table(sitter, layout, score))
    some(:guest(guest)) =>
      guest_store.change(guest.blueprint, it => it.keep_table(guest.blueprint, layout, score))
    none => @free_table.set(layout)
  }
}

pub fn subject_to_resume() -> Subject {
  latest_subject(@progress, guest_store.book, @linked.value else guest_store.latest)
}

// This reads the guests again, since the chosen one may just have been changed in another tab.
pub fn keep_choice(chosen: Subject) {
  guest_store.read_again()
  if @linked.value is not none and @linked.value != chosen.blueprint() { @linked.set(none) }
  match chosen {
    :sitter(sitter) => {
      @sitters.change(it => it.latest = sitter)
      if guest_store.latest is not none { guest_store.set_latest(none) }
    }
    :guest(guest) => guest_store.set_latest(copy guest.blueprint)
  }
}

// Links that load together each have a tab, and a reload mustn't give them all the last one's
// guest.
pub fn stay_with_link(blueprint: Layout) { @linked.set(copy blueprint) }

pub fn read_again() {
  @sitters.read_again()
  @free_table.read_again()
  guest_store.read_again()
}

pub fn newest_free_table() -> Layout {
  @free_table.read_again()
  @free_table.value
}
