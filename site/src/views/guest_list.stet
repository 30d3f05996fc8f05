// The guests to choose from, under the sitters.
import browser
import ../guest_book { GuestRecord }
import ../guest_store
import ../guests
import ../outline { Bounds }
import ../paint/strokes { fill, pen_of_size, polygons }
import ../portrait { Portrait }
import ../session
import ../sharing
import ../tabletop { Layout, Tabletop }
import ./cameo { Cameo }

pub view GuestList() {
  // This scrolls just the list, since scrolling the page would take the table out of sight.
  task show_who_is_playing {
    restart on session.guest_blueprint

    await next_draw()
    list = document.query_selector(".guests ul") else return
    box = list.get_bounding_client_rect()
    row = list.query_selector(".playing")?.get_bounding_client_rect() else return
    list.scroll_top += min(row.top - box.top, 0.0) + max(row.bottom - box.bottom, 0.0)
  }

  if not guests.oldest_first.is_empty() {
    <nav class="guests" aria-label="Guests">
      <h3>"Guests"</h3>
      <ul tabindex="-1">
        for blueprint in guests.oldest_first key blueprint {
          record = guest_store.book.records.get(blueprint) else continue
          <GuestRow blueprint={blueprint} record={record}/>
        }
      </ul>
    </nav>
  }
}

view GuestRow(blueprint: Layout, record: GuestRecord) {
  live is_playing = session.guest_blueprint == blueprint

  <li class.playing={@is_playing}>
    <Cameo
      class="guest"
      name="Guest {record.name}"
      best={record.best}
      is_playing={@is_playing}
      on.click={guests.visit(blueprint)}
    >
      <Silhouette blueprint={blueprint}/>
      <span class="name">{record.name}</span>
    </Cameo>
    <div class="buttons">
      <button
        class="ghost small"
        aria-label="Copy link to {record.name}"
        on.click={sharing.copy_link(record.name, blueprint)}
      >
        "Copy link"
      </button>
      <button
        class="ghost small"
        aria-label="Remove {record.name}"
        on.click={guests.remove(blueprint)}
      >
        "Remove"
      </button>
    </div>
  </li>
}

// It's painted once it's seen, since finding fifty gaps at once would hold up the page.
view Silhouette(blueprint: Layout) {
  var is_painted = false

  fn watch(canvas: HTMLCanvasElement) {
    observer = IntersectionObserver(sightings => {
      if @is_painted or not sightings.any(it => it.is_intersecting) { return }
      @is_painted = true
      paint_silhouette(canvas, blueprint)
    })

    observer.observe(canvas)
  }

  <canvas aria-hidden="true" on.mount={watch(element)}></canvas>
}

// A gap of any size, anywhere on the table, just fits in the circle.
fn paint_silhouette(canvas: HTMLCanvasElement, blueprint: Layout) {
  outlines = Portrait.of(Tabletop.from_layout(blueprint))?.gap_outlines else return
  bounds = Bounds.of(outlines)
  units = bounds.extent().length() * 1.05
  pen = pen_of_size(canvas, 144, units) else return
  pen.translate(units / 2.0 - bounds.center().x, units / 2.0 - bounds.center().y)
  fill(pen, polygons(outlines), "#f6ecd6")
}
