import random
import ./squares

type SmallSize = Int where 3 <= it <= 6
type Margin = Int where -3 <= it <= 2

fn thinned(size: SmallSize, wanted: Difficulty, seed: Int, rival: Rival?) -> Thinned {
  var rng = random.new(seed)
  thin(wanted, squares.random_grid(size, edit rng), rival, edit rng)
}

test "a rival only stops a puzzle that wouldn't beat it, and hides no grade that's needed" (
  size: SmallSize,
  wanted: Difficulty,
  seed: Int,
  margins: (Margin, Margin),
  needs_grade: Bool,
) {
  match thinned(size, wanted, seed, none) {
    :kept(hints) => {
      score = (hints.size, hints.count(hint => hint is :given(_, _)))
      rival = Rival { score: (score.0 + margins.0, score.1 + margins.1), needs_grade }
      outcome = thinned(size, wanted, seed, rival)
      expect outcome == :kept(hints) or (outcome is :outdone and score >= rival.score)
    }
    :too_easy => {
      rival = Rival { score: (size + margins.0, 0), needs_grade: true }
      expect thinned(size, wanted, seed, rival) is :too_easy
    }
    :outdone => panic("it had no rival")
  }
}
