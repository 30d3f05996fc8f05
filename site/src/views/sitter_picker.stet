// The sitters to choose from, each with the stars that it has earned.
import browser
import ../commands { choose }
import ../likeness { Percent, stars_for }
import ../paint/strokes { fill, pen_of_size, polygon }
import ../session
import ../sitters { Sitter }

pub view SitterPicker() {
  <nav class="sitters" aria-label="Sitters">
    for sitter in Sitter.all {
      <Cameo sitter={sitter} best={session.progress.best_for(sitter)}/>
    }
  </nav>
}

view Cameo(sitter: Sitter, best: Percent?) {
  live stars = stars_for(best else 0)
  live label = if best is some(score) { "{sitter.title}, best {score}%" } else { "{sitter.title}" }

  <button
    class="plain"
    class.caught={@stars > 0}
    aria-label={@label}
    aria-pressed={session.subject == some(:sitter(sitter))}
    data-tip={@label}
    on.click={choose(:sitter(sitter))}
  >
    <canvas aria-hidden="true" on.mount={paint_cameo(element, sitter)}></canvas>
    <span>{"★".repeat(@stars)}<i>{"★".repeat(3 - @stars)}</i></span>
  </button>
}

fn paint_cameo(canvas: HTMLCanvasElement, sitter: Sitter) {
  pen = pen_of_size(canvas, 144, 250.0) else return
  pen.translate(-25, -18)
  fill(pen, polygon(sitter.profile()), "#f6ecd6")
}
