import random
import ./grader { Grader }
import ./samples { SizeBetween }
import ./squares

type Margin = Int where -3 <= it <= 2

fn thinned(size: SizeBetween<3, 6>, wanted: Difficulty, seed: Int, rival: Rival?) -> Thinned {
  var rng = random.new(seed)
  thin(wanted, squares.random_grid(size, edit rng), rival, edit rng)
}

test "a rival only stops a puzzle that wouldn't beat it, and hides no grade that's needed" (
  size: SizeBetween<3, 6>,
  wanted: Difficulty,
  seed: Int,
  margins: (Margin, Margin),
  needs_grade: Bool,
) {
  match thinned(size, wanted, seed, none) {
    :kept(hints) => {
      score = (hints.size, hints.count(hint => hint is :given(_, _)))
      rival = Rival { score: (score.0 + margins.0, score.1 + margins.1), needs_grade }
      outcome = thinned(size, wanted, seed, rival)
      expect outcome == :kept(hints) or (outcome is :outdone and score >= rival.score)
    }
    :too_easy => {
      rival = Rival { score: (size + margins.0, 0), needs_grade: true }
      expect thinned(size, wanted, seed, rival) is :too_easy
    }
    :outdone => panic("it had no rival")
  }
}

// Thinning seldom leaves a large puzzle too easy, so this asks about puzzles of every level.
test "at size 9, a puzzle is too easy just when the grader finishes it in an easier way" (
  seed: Int,
) {
  var rng = random.new(seed), judge = Grader(9)
  solution = squares.random_grid(9, edit rng)
  :kept(hints) = thin(Difficulty.all[rng.below(4)], solution, none, edit rng) else return
  all = List.filled_by(hints.size, number => u8(number))
  blank = NineSolver()
  for (wanted, is_too_easy) in [
    (Difficulty.medium, judge.finishes(hints, :easy)),
    (Difficulty.hard, judge.finishes(hints, :medium)),
    (Difficulty.expert, not judge.needs_guesses(hints)),
  ] {
    memo = blank.new_memo(wanted.max_orderings(9), wanted.allows_guesses())
    work = Thinning {
      size: 9,
      wanted,
      rival: none,
      hints,
      clue_count: 36,
      candidates: all,
      blank,
      solved: blank,
      memo,
    }

    expect work.is_too_easy_with(all) == is_too_easy
  }
}

// A few attempts in a hundred are left with a puzzle that deductions above the limit would finish.
test "an expert puzzle that's kept always needs guesses" {
  set_time_limit(120s)
  size = each(8, 9)
  var judge = Grader(size)
  for seed in 0..40 {
    var rng = random.new(seed)
    :kept(hints) = thin(:expert, squares.random_grid(size, edit rng), none, edit rng) else continue
    expect judge.needs_guesses(hints)
  }
}
