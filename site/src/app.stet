import browser
import random
import ./objects/design { Design, Kind }
import ./objects/recipe { random_recipe }
import ./paint/objects { paint_thumbnail }

fn samples() -> List<Design> {
  var rng = random.new(1), designs = List<Design>()
  for kind in Kind.all {
    for _ in 0..4 {
      designs.push(Design { kind, recipe: random_recipe(edit rng) })
    }
  }

  designs
}

view Page() {
  <main class="dark">
    for i, design in samples() key i {
      <canvas
        role="img"
        aria-label={design.kind.name}
        style.width="150px"
        style.height="150px"
        style.display="inline"
        on.mount={paint_thumbnail(element, design)}
      ></canvas>
    }
  </main>
}
