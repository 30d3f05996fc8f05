// Whether replacing a table would lose something that the gallery doesn't have.
import ./tabletop { Layout }

// `gallery` has the layout of each face that's been saved.
pub fn has_unsaved_work(layout: Layout, gallery: [Layout]) -> Bool {
  // A table that may go unasked is bare, or one face has its eye and every object as it lies.
  claim if not result {
    (every entry in layout.entries { entry.pose is none }) or any saved in gallery {
      saved.eye == layout.eye
        and every entry in layout.entries { entry.pose is none or saved.entries.has(entry) }
    }
  }

  // Nobody is asked about a bare table, or about a face just as it was saved.
  claim if gallery.has(layout) or every entry in layout.entries { entry.pose is none } {
    not result
  }

  not layout.is_bare() and not gallery.any(saved => {
    saved.eye == layout.eye and has_all_out(saved, layout) and has_all_out(layout, saved)
  })
}

// New objects moves them along the shelf, so an object is known by its design and not by its id.
fn has_all_out(layout: Layout, other: Layout) -> Bool {
  other.entries.all(entry => entry.pose is none or layout.entries.has(entry))
}
