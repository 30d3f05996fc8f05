// The faces that the player has saved.
import browser
import codec
import json { Json }
import page
import storage
import widgets/toasts
import ./grid { side }
import ./paint/cloth { paint_cloth }
import ./paint/reversal { paint_portrait }
import ./paint/strokes { pen_of_size }
import ./portrait { Portrait }
import ./tabletop { Layout, Tabletop }

const download_pixels = 1200

// A face is kept as the objects that make it, so it can be put back on the table.
pub data Face { key id: Text, name: Text, saved_at: Moment, layout: Layout }
Face is Json

live records = storage.records<Face>("faces")

pub live newest_first = @records.all.values().sorted_by(face => face.saved_at).reversed()
pub live is_loading = @records.is_loading

// The ids of the faces that are on the wall, but that a reload would lose.
var unkept = Set<Text>()

pub live kept_layouts =
  @records.all.values().filter(face => not @unkept.has(face.id)).map(face => copy face.layout)

// If the browser won't keep it, the records show a notice of their own, and try again with the next
// change. By then it may have been deleted.
fn hang(face: Face) {
  @records.set(face.id, face)
  @unkept.add(face.id)
  await until @records.is_saved
  _ = @unkept.swap_remove(face.id)
}

pub action save(name: Text, layout: Layout) {
  overlap if running

  face = Face { id: page.uuid(), name, saved_at: Clock.now(), layout }
  await hang(face)
  if @records.all.has(face.id) { toasts.show("“{name}” is in the gallery.", kind: :success) }
}

pub action delete(face: Face) {
  overlap if running

  @records.remove(face.id)
  if await toasts.show_with_button("“{face.name}” was deleted.", "Bring back") { await hang(face) }
}

pub fn paint_face(canvas: HTMLCanvasElement, face: Face, pixels: Int) {
  pen = pen_of_size(canvas, pixels, F64(side)) else return
  tabletop = Tabletop.from_layout(face.layout)
  match Portrait.of(tabletop) {
    some(portrait) => paint_portrait(pen, portrait)
    // A face that was saved by another version of the page may not close in this one.
    none => paint_cloth(pen, tabletop.board, [], [], none)
  }
}

pub fn download(face: Face) {
  canvas = document.create_element("canvas")
  paint_face(canvas, face, download_pixels)
  picture = png_of(canvas) else return toasts.show("The picture couldn't be made.", kind: :error)
  Files.download(Files.from_bytes("{face.name}.png", "image/png", picture))
}

// A blob would be encoded only once the browser is idle, which on a busy machine can take seconds.
fn png_of(canvas: HTMLCanvasElement) -> List<u8>? {
  address = try canvas.to_data_url("image/png").as_text()
  codec.from_base64(try address.strip_prefix("data:image/png;base64,"))
}
