// Generates objects that ring a sitter's profile, and prints them for site/src/answers.stet.
import cli
import random
import /site/src/objects/design { Kind }
import /site/src/sitters { Sitter }
import ./gauge { Gauge }
import ./search

data Options {
  sitter: Sitter = :ada,
  seed: Int = 1,
  rounds: Int = 400,  // how long to search, at about five rounds a second
}

Options is cli.Cli { sitter as "--sitter" }

// A goblet fits almost any face, so most sitters have to do without one.
table kinds_for(sitter: Sitter) -> List<Kind> {
  :ada        => [:goblet, :teapot, :shoe, :key, :scissors, :vase, :banana, :pipe, :cup]
  :senator    => [:teapot, :key, :scissors, :vase, :boot, :shoe, :banana, :candlestick, :bottle, :pipe]
  :pip        => [:teapot, :key, :scissors, :cup, :boot, :shoe, :banana, :spoon, :telephone, :vase]
  :josephine  => [:goblet, :teapot, :key, :shoe, :telephone, :banana, :bottle, :vase, :pipe, :scissors]
  :captain    => [:pipe, :boot, :bottle, :key, :teapot, :scissors, :candlestick, :cup, :spoon, :shoe]
  :queen      => [:vase, :candlestick, :shoe, :key, :scissors, :teapot, :spoon, :bottle, :boot, :cup]
  :undertaker => [:candlestick, :key, :boot, :scissors, :vase, :teapot, :pipe, :bottle, :shoe, :spoon, :cup]
  :punch      => [:teapot, :cup, :key, :shoe, :banana, :scissors, :vase, :pipe, :boot, :telephone]
}

fn main() -> u8 {
  options = cli.read<Options>("fitter") catch e { return cli.report(e) }
  var rng = random.new(options.seed)
  gauge = Gauge(options.sitter)
  pieces = search.rough_out(gauge, kinds_for(options.sitter), options.rounds, edit rng)
  var board = search.close_ring(gauge, pieces, edit rng) else {
    Log.line("The ring wouldn't close. Try another seed.")
    return 1
  }

  search.polish(gauge, edit board, options.rounds * 200, edit rng)
  Log.line("Its error is {(gauge.error(board) else 0.0).to_fixed(0)}.")
  for _, piece in board.pieces {
    (design, pose) = (piece.design, piece.pose)
    Console.print(
      "put(:{design.kind.name}, \"{design.recipe}\", {pose.x}, {pose.y}, {pose.angle}),"
    )
  }

  0
}
