// The sitters to choose from, each with the stars that it has earned.
import browser
import ../commands { choose }
import ../paint/strokes { fill, pen_of_size, polygon }
import ../saves
import ../session
import ../sitters { Sitter }
import ./cameo { Cameo, label_with_best }

pub view SitterPicker() {
  <nav class="sitters" aria-label="Sitters">
    for sitter in Sitter.all {
      best = saves.progress.best_for(sitter)
      <Cameo
        class="sitter"
        name={sitter.title}
        best={best}
        is_playing={session.subject == some(:sitter(sitter))}
        data-tip={label_with_best(sitter.title, best)}
        on.click={choose(:sitter(sitter))}
      >
        <canvas aria-hidden="true" on.mount={paint_silhouette(element, sitter)}></canvas>
      </Cameo>
    }
  </nav>
}

fn paint_silhouette(canvas: HTMLCanvasElement, sitter: Sitter) {
  pen = pen_of_size(canvas, 144, 250.0) else return
  pen.translate(-25, -18)
  fill(pen, polygon(sitter.profile()), "#f6ecd6")
}
