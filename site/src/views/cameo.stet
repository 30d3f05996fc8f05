// The button that chooses a sitter or a guest.
import ../likeness { Percent, stars_for }

pub fn label_with_best(name: Str, best: Percent?) -> Text {
  if best is some(score) { "{name}, best {score}%" } else { name }
}

// `children` has the canvas for the silhouette. The stars that have been earned come after it.
pub view Cameo(name: Str, best: Percent?, is_playing: Bool, children: view(), ...button) {
  live stars = stars_for(best else 0)

  <button
    class="plain"
    class.caught={@stars > 0}
    aria-label={label_with_best(name, best)}
    aria-pressed={is_playing}
    ...
  >
    children()
    <span class="stars">{"★".repeat(@stars)}<i>{"★".repeat(3 - @stars)}</i></span>
  </button>
}
