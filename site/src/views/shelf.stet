// The objects on offer. Each keeps its place on the shelf while it's on the table.
import browser
import icons { Icon }
import ../commands { run }
import ../hand
import ../hints
import ../objects/design { Design }
import ../paint/objects { paint_thumbnail }
import ../piece { ObjectId }
import ../session

pub view Shelf() {
  <section class="shelf" aria-label="The shelf">
    <p>"Drag these onto the table."</p>
    <div class="objects" class.crowded={session.tabletop.objects.size > 10}>
      for id, design in session.tabletop.objects key (id, design.kind, design.recipe) {
        <ShelfObject id={id} design={design}/>
      }
    </div>
    <p class="tip">"To turn one, click it and drag its round knob."</p>
    if session.subject is none {
      <button class="ghost restock" data-tip="Keeps those on the table" on.click={run(:restock)}>
        <Icon name={icons.dices}/>"New objects"
      </button>
    }
  </section>
}

view ShelfObject(id: ObjectId, design: Design) {
  live is_on_table = session.tabletop.pose_of(id) is not none

  <button
    class="plain"
    class.on-table={@is_on_table}
    aria-label={
      if @is_on_table { "{design.kind.name}, on the table" } else { "{design.kind.name}" }
    }
    class.hinted={hints.gold_outline?.id == id}
    aria-pressed={session.selected_piece?.id == id}
    on.pointerdown={hand.press_shelf(event, id)}
    on.pointermove={if hand.is_holding { hand.move(event) }}
    on.pointerup={hand.release(event)}
    on.pointercancel={hand.interrupt(event)}
    on.click={if event.click_count == 0 or not hand.has_dragged { hand.fetch(id) }}
  >
    <canvas aria-hidden="true" on.mount={paint_thumbnail(element, design)}></canvas>
    <span>{design.kind.name}</span>
  </button>
}
