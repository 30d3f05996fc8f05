// What's being played, and how it stands.
import ./puzzle { opening_layout }
import ./sitters { Sitter }
import ./tabletop { Tabletop }
import ./verdict { judge }

// This is none in free mode.
pub var sitter: Sitter? = Sitter.ada
pub var tabletop = Tabletop.from_layout(opening_layout(:ada))

live target = @sitter.map(it => it.target())
pub live verdict = judge(@tabletop.board, @tabletop.eye, @target)
pub live score = if @verdict is :enclosed(_, score) { score } else { none }
