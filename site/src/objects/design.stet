// The kinds of object, and how a recipe becomes one.
import json { Json }
import ./recipe { Dials, Recipe }
import ./shape { Shape }
import ./kitchen
import ./sundries
import ./turned

pub table Glaze | body: Literal | accent: Literal {
  delft         | "#e9edf0"     | "#2f5aa8"
  celadon       | "#a5cdb8"     | "#3d7666"
  coral         | "#e8836b"     | "#8f3430"
  sky           | "#8fb8de"     | "#2c4d82"
  rose          | "#e7b0b6"     | "#a04462"
  brass         | "#d9ae57"     | "#8d6425"
  pewter        | "#b9c3cc"     | "#66737f"
  tan           | "#c28850"     | "#6e4224"
  cherry        | "#cf4d4f"     | "#772433"
  olive         | "#7fa35a"     | "#a83a3c"
  lemon         | "#eed162"     | "#b9932f"
}

pub table Kind | glazes: [Glaze] {
  vase         | [:delft, :celadon, :coral, :sky]
  goblet       | [:delft, :sky, :celadon]
  candlestick  | [:brass, :pewter]
  bottle       | [:olive, :sky]
  teapot       | [:delft, :celadon, :coral, :lemon]
  cup          | [:rose, :delft, :sky]
  spoon        | [:pewter]
  banana       | [:lemon]
  key          | [:brass]
  scissors     | [:coral, :brass, :sky]
  shoe         | [:cherry, :rose]
  boot         | [:tan, :olive]
  pipe         | [:tan]
  telephone    | [:cherry, :celadon]
}

pub data Design { kind: Kind, recipe: Recipe }

Kind is Json
Design is Json

// A recipe's first letters are its glaze and which way round it is. The rest are up to its kind.
pub fn Design.glaze(self) -> Glaze {
  var dials = Dials(@recipe)
  @kind.glazes[dials.choose(@kind.glazes.size)]
}

// The object stands upright, with its middle at the origin.
pub fn Design.shape(self) -> Shape {
  var dials = Dials(@recipe)
  _glaze = dials.choose(1)
  is_mirrored = dials.choose(2) == 1
  var shape = generate(@kind, edit dials)
  center = shape.bounds().center()
  shape.move_points(point => if is_mirrored { (point - center).mirrored() } else { point - center })
  shape
}

fn generate(kind: Kind, edit dials: Dials) -> Shape {
  match kind {
    :vase => turned.vase(edit dials)
    :goblet => turned.goblet(edit dials)
    :candlestick => turned.candlestick(edit dials)
    :bottle => turned.bottle(edit dials)
    :teapot => kitchen.teapot(edit dials)
    :cup => kitchen.cup(edit dials)
    :spoon => kitchen.spoon(edit dials)
    :banana => kitchen.banana(edit dials)
    :key => sundries.key(edit dials)
    :scissors => sundries.scissors(edit dials)
    :shoe => sundries.shoe(edit dials)
    :boot => sundries.boot(edit dials)
    :pipe => sundries.pipe(edit dials)
    :telephone => sundries.telephone(edit dials)
  }
}
