// Follows the pointer as it slides and turns objects. One gesture goes on at a time.
import page
import widgets/toasts
import ./grid { side }
import ./hints
import ./history
import ./moves { Spot }
import ./piece { Degrees, ObjectId, Pose }
import ./session
import ./tabletop { Tabletop }
import ./vector { Vector, middle_of, xy }

// These are in pixels. A press that wanders less than the first is a click.
const click_wander = 3.0
const knob_reach = 20.0
const mouse_reach = 6.0
const finger_reach = 16.0

// An object goes back on the shelf when the pointer is this many cells off the table.
const table_margin = 9.0
const eye_radius = 5.0

// Objects that are clicked on the shelf go to the corner that's nearest to it.
const landing_spot = Spot { x: 40, y: 245 }

// `offset` is from the pointer to the object's middle, or from its bearing to the object's angle.
// `angle` is the one at which the object comes back, while the pointer is off the table.
type Hold =
  | sliding(id: ObjectId, offset: Vector, angle: Degrees)
  | turning(id: ObjectId, offset: F64, pivot: Pose)
  | eye

data Gesture { pointer: Int, start: Vector, hold: Hold }

var gesture: Gesture? = none

// Whether the latest gesture has moved anything or been given up. If so, the click that follows it
// isn't meant.
pub var has_dragged = false
pub var is_over_object = false
pub live is_holding = @gesture is not none

// Nothing but a drag that's under way can be lost by leaving the page.
tested claim @is_holding
  or Tabletop.from_layout(session.saved_layout).layout() == session.tabletop.layout()

// A place on the table, with the size there of one of the screen's pixels.
data Touch { point: Vector, pixel: F64, reach: F64 }

fn touch_of(event: PointerEvent) -> Touch {
  table = page.rect("#stage") else panic("there's no table on the page")
  pixel = F64(side) / table.width
  point = xy(event.client_x - table.x, event.client_y - table.y) * pixel
  Touch { point, pixel, reach: pixel * (if event.touch { finger_reach } else { mouse_reach }) }
}

fn hold_at(touch: Touch) -> Hold? {
  if session.selected_piece is some(piece)
      and (piece.knob() - touch.point).length() < knob_reach * touch.pixel {
    bearing = (touch.point - piece.pose.center()).degrees()
    return :turning(piece.id, F64(piece.pose.angle) - bearing, piece.pose)
  }

  is_on_eye = (middle_of(session.tabletop.eye) - touch.point).length() < eye_radius + touch.reach
  if is_on_eye and session.subject is none { return :eye }

  id = try session.tabletop.board.object_near(touch.point, touch.reach)
  pose = try session.tabletop.pose_of(id)
  :sliding(id, pose.center() - touch.point, pose.angle)
}

// Whether the pointer is within the circle that the selected object would sweep as it turned.
pub fn is_near_selection(event: PointerEvent) -> Bool {
  piece = session.selected_piece else return false
  (touch_of(event).point - piece.pose.center()).length()
    < piece.design.shape().bounds().high.length()
}

pub fn press_table(event: PointerEvent) {
  if @is_holding or event.button != 0 { return }
  @has_dragged = false
  touch = touch_of(event)
  if session.portrait is not none { return history.reverse_colors() }
  if hold_at(touch) is some(hold) { return begin(event, hold) }
  if is_in_closed_gap(touch.point) { history.reverse_colors() } else { session.select(none) }
}

fn is_in_closed_gap(point: Vector) -> Bool {
  session.verdict is :enclosed(gap, _) and point.cell() is some(cell) and gap.has(cell)
}

pub fn press_shelf(event: PointerEvent, id: ObjectId) {
  if @is_holding or event.button != 0 { return }
  @has_dragged = false
  if session.tabletop.pose_of(id) is none { begin(event, :sliding(id, Vector {}, 0)) }
}

fn begin(event: PointerEvent, hold: Hold) {
  history.commit()
  if hold is :sliding(id, _, _) { session.select(id) }
  if hold is :eye { session.select(none) }
  @gesture = Gesture { pointer: event.id, start: touch_of(event).point, hold }
}

pub fn move(event: PointerEvent) {
  touch = touch_of(event)
  Gesture { pointer, start, hold } = @gesture else {
    @is_over_object = session.portrait is none and hold_at(touch) is not none
    return
  }

  if pointer != event.id { return }
  if not @has_dragged and (touch.point - start).length() < click_wander * touch.pixel { return }
  match hold {
    :sliding(id, offset, last_angle) => {
      angle = session.tabletop.pose_of(id)?.angle else last_angle
      @gesture = Gesture { pointer, start, hold: :sliding(id, offset, angle) }
      carry(id, touch.point, offset, angle)
    }
    :eye => session.move_eye(Spot.near(touch.point))
    :turning(id, offset, pivot) => {
      degrees = (touch.point - pivot.center()).degrees() + offset
      angle = degrees.round().to_int_clamped(-720, 720).floor_mod(360)
      _ = session.rearrange((edit it) => it.turn_to(id, angle, anchor: Spot.of(pivot)))
      @has_dragged = true
    }
  }
}

fn carry(id: ObjectId, pointer: Vector, offset: Vector, angle: Degrees) {
  if is_off_table(pointer) { return session.rearrange((edit it) => it.put_back(id)) }
  @has_dragged = true
  goal = Spot.near(pointer + offset)
  session.rearrange((edit it) => {
    if it.bring_out(id, goal, angle) { it.slide(id, goal) }
  })
}

fn is_off_table(point: Vector) -> Bool {
  min(point.x, point.y) < -table_margin or max(point.x, point.y) > F64(side) + table_margin
}

pub fn release(event: PointerEvent) {
  Gesture { pointer, hold, .. } = @gesture else return
  if pointer != event.id { return }
  @gesture = none
  if @has_dragged and session.selected_piece is some(piece) {
    // A tight slot can keep an object out, so what counts is where the player was pushing it.
    aim = if hold is :sliding(_, offset, _) {
      Spot.near(touch_of(event).point + offset)
    } else {
      Spot.of(piece.pose)
    }

    aimed = Pose { x: aim.x, y: aim.y, angle: piece.pose.angle }
    home = hints.home_near(piece.id, aimed) else hints.home_near(piece.id, piece.pose)
    session.rearrange((edit it) => it.settle(piece.id, home, session.target))
  }

  history.commit()
}

pub fn interrupt(event: PointerEvent) {
  if @gesture?.pointer == event.id { let_go() }
}

// A button that's released in another window is never reported.
task let_go_on_leaving {
  loop {
    await Window.wait_for(["blur"])
    let_go()
  }
}

// Gives up the gesture, if there is one, and puts things back as they were before it.
pub fn let_go() {
  if not @is_holding { return }
  @gesture = none
  @has_dragged = true
  history.revert()
}

// Selects an object, and first sets it on the table if it's on the shelf.
pub fn fetch(id: ObjectId) {
  let_go()
  history.in_one_step(() => {
    session.select(id)
    if not session.rearrange((edit it) => it.bring_out(id, landing_spot)) {
      toasts.show("There's no room on the table for the {session.tabletop.name_of(id)}.")
    }
  })
}
