// What's kept of the sitters from one visit to the next: each one's table as it was left, each
// one's best score, and who was played last.
import json { Json }
import ./likeness { Percent }
import ./puzzle { opening_layout }
import ./sitters { Sitter }
import ./tabletop { Layout, table_to_resume }

// The keys are the sitters' names.
pub data Progress {
  latest: Sitter = :ada,
  layouts: Map<Text, Layout> = Map(),
  best_scores: Map<Text, Percent> = Map(),
}

Progress is Json

pub fn Progress.best_for(self, sitter: Sitter) -> Percent? { try @best_scores.get(sitter.name) }

pub fn Progress.keep_table(edit self, sitter: Sitter, layout: Layout, score: Percent?) {
  // Taking a face apart never costs the player a score, and only a real score is ever recorded.
  claim every name, best in old @best_scores { @best_scores.get(name) is some(now) and now >= best }
  claim every name, best in @best_scores {
    (old @best_scores).get(name) == best or (name == sitter.name and score == best)
  }

  claim if score is some(percent) {
    @best_scores.get(sitter.name) is some(best) and best >= percent
  }

  claim @layouts.get(sitter.name) == layout
  claim every name, kept in old @layouts { name == sitter.name or @layouts.get(name) == kept }

  @layouts[sitter.name] = layout
  if score is some(percent) {
    @best_scores[sitter.name] = max(percent, @best_for(sitter) else 0)
  }
}

spec fn is_for(layout: Layout, sitter: Sitter) -> Bool {
  layout.designs() == opening_layout(sitter).designs() and layout.eye == opening_layout(sitter).eye
}

pub fn Progress.layout_for(self, sitter: Sitter) -> Layout {
  // Whatever was saved, the player gets this sitter's objects, and the eye is in this sitter's
  // head.
  claim is_for(result, sitter)
  claim if @layouts.get(sitter.name) is some(left) and is_for(left, sitter) { result == left }

  table_to_resume(@layouts.get(sitter.name), opening_layout(sitter))
}
