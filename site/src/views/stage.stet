// The table. The lower canvas is painted when an object moves, and the upper one has what's
// animated.
import browser
import ../commands { turn_by_wheel }
import ../grid { side }
import ../hand
import ../hints
import ../paint/cloth { paint_cloth }
import ../paint/marks { paint_eye_mark, paint_gold_outline, paint_knob, paint_leak }
import ../paint/reversal { Reversal, paint_portrait }
import ../paint/strokes { fresh_pen }
import ../session

var width = 0

fn follow_size(element: HTMLElement) {
  ResizeObserver(_ => @width = element.client_width).observe(element)
}

fn repaint_cloth() {
  pen = fresh_pen(document.element("canvas#cloth"), F64(side)) else return
  gap = if session.verdict is :enclosed(cells, _) { cells[..] } else { [] }
  paint_cloth(pen, session.tabletop.board, session.target_outlines, gap, session.selected_piece)
}

// `seconds` is the time since the colors were last reversed, either way.
fn repaint_marks(seconds: F64, is_calm: Bool) {
  pen = fresh_pen(document.element("canvas#marks"), F64(side)) else return
  if session.portrait is some(portrait) {
    return paint_portrait(pen, portrait, if is_calm { Reversal {} } else { Reversal.at(seconds) })
  }

  if hints.gold_outline is some(gold_outline) { paint_gold_outline(pen, gold_outline.shape()) }
  if session.verdict is :leaking(leak) {
    paint_leak(pen, leak, if is_calm { 0.0 } else { seconds })
  }

  paint_eye_mark(pen, session.tabletop.eye)
  if session.selected_piece is some(piece) {
    paint_knob(pen, piece, F64(side) / F64(max(@width, 1)))
  }
}

pub view Stage() {
  task keep_cloth_painted {
    restart on session.tabletop, session.subject, session.selected, @width

    await next_draw()
    repaint_cloth()
  }

  task animate_marks {
    restart on session.portrait is none

    is_calm = Window.matches_media("(prefers-reduced-motion: reduce)")
    start = await Window.next_frame()
    loop {
      repaint_marks((await Window.next_frame() - start) / 1000.0, is_calm)
    }
  }

  <div
    class="stage"
    id="stage"
    role="application"
    aria-label="The table"
    tabindex="0"
    class.grabbing={hand.is_holding}
    class.over-object={hand.is_over_object}
    on.mount={follow_size(element)}
    on.pointerdown={hand.press_table(event)}
    on.pointermove={hand.move(event)}
    on.pointerup={hand.release(event)}
    on.wheel={turn_by_wheel(event)}
    on.pointercancel={hand.interrupt(event)}
  >
    <canvas id="cloth" aria-hidden="true"></canvas>
    <canvas id="marks" aria-hidden="true"></canvas>
  </div>
}
