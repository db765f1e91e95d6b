// Sets a plan's issues one after another, and passes over the seeds that would spoil one.
import time
import ./entry { Entry }
import ./layout { Layout, are_same, of_puzzle, of_solution }
import ./plan { Gap, IssueDate, Request }
import ./puzzle { Grid, Puzzle }
import ./setter

const max_tries = 100  // of seeds, for an issue that names none

// What later issues need to know of an earlier one.
pub data BackIssue { date: IssueDate, puzzle: Puzzle, solution: Grid }

pub type Issue {
  pub readonly date: IssueDate,
  pub readonly seed: Int,
  pub readonly entry: Entry,
  pub readonly previous: BackIssue?,
}
  // The solution that goes under the puzzle doesn't give it away.
  claim not gives_away(@previous, @entry.solution)

pub type Series {
  pub readonly gap: Gap?,
  pub readonly issues: List<BackIssue> = [],
  last_used: Map<Layout, IssueDate> = Map(),  // by any issue, even one before the printed range
}
  claim every issue in @issues { @issues.last() is some(last) and issue.date <= last.date }

  // No puzzle comes twice, except as the gap allows.
  claim every later in 0..@issues.size {
    every earlier in 0..later {
      not repeats(@gap, @issues[earlier], @issues[later].date, @issues[later].puzzle)
    }
  }

  // The map has each puzzle's latest date, and nothing else.
  claim every issue in @issues {
    @last_used.get(of_puzzle(issue.puzzle)) is some(date) and issue.date <= date
  }
  claim every shown, date in @last_used {
    any issue in @issues { of_puzzle(issue.puzzle) == shown and issue.date == date }
  }

// Why a seed won't do for an issue.
pub table Flaw | message: LogLine {
  no_puzzle    | "gives no puzzle of that size and difficulty"
  repeat       | "gives an earlier issue's puzzle, counting turns and mirrors"
  giveaway     | "gives the previous issue's solution, counting turns and mirrors"
}

// Why an issue can't be set.
pub type Cause =
  | too_small                // none of its seeds gave a puzzle
  | out_of_seeds             // some did, but they were all passed over
  | refused_seed(Int, Flaw)  // it names a seed that won't do

pub data UnmetRequest { request: Request, cause: Cause }

pub UnmetRequest is Shown {
  fn text(self) -> LogLine {
    Request { date, size, difficulty, .. } = @request
    match @cause {
      :too_small =>
        "found no {difficulty} puzzle of size {size} for {date}, so try a larger size on that line"
      :out_of_seeds => "found no new puzzle for {date}, so try a larger size on that line, and leave the gap and the earlier lines as they are"
      :refused_seed(seed, flaw) => "seed {seed} for {date} {flaw.message}"
    }
  }
}

spec fn repeats(gap: Gap?, earlier: BackIssue, date: IssueDate, shown: Puzzle) -> Bool {
  are_same(of_puzzle(shown), of_puzzle(earlier.puzzle))
    and not (gap is some(days) and time.days_between(earlier.date, date) >= days)
}

spec fn gives_away(previous: BackIssue?, solution: Grid) -> Bool {
  previous is some(issue) and are_same(of_solution(solution), of_solution(issue.solution))
}

spec fn is_spoiled(gap: Gap?, issues: [BackIssue], date: IssueDate, entry: Entry) -> Bool {
  (any earlier in issues { repeats(gap, earlier, date, entry.puzzle) })
    or gives_away(issues.last(), entry.solution)
}

pub fn Series.new(gap: Gap?) -> Series { Series { gap } }

pub fn Series.set_next(edit self, request: Request) -> Issue {
  require if @issues.last() is some(last) { last.date < request.date }

  // An issue is what its request asks for, follows the one before, and changes none that came
  // before.
  claim if succeeds {
    result.date == request.date
      and result.entry.puzzle.size == request.size
      and result.entry.grade == request.difficulty
      and result.previous == (old @issues).last()
      and @issues == old @issues + [back_issue(request.date, result.entry)]
  }

  claim @gap == old @gap

  // Its puzzle is the one that its seed sets, and that's the seed that the request names, if any.
  claim if succeeds {
    any setter.set_puzzle(size, wanted, seed) returned made {
      (size, wanted, seed) == (request.size, request.difficulty, result.seed)
        and made == result.entry
    }
  }

  claim if succeeds and request.seed is some(named) { result.seed == named }

  // A named seed is only refused if it gives no puzzle, a repeat or a giveaway.
  claim if fails and request.seed is some(named) {
    any setter.set_puzzle(size, wanted, seed) returned made {
      (size, wanted, seed) == (request.size, request.difficulty, named)
        and if made is some(entry) { is_spoiled(@gap, old @issues, request.date, entry) }
    }
  }

  // The puzzles are only said to be used up if a seed gave a repeat or a giveaway.
  claim if fails UnmetRequest { cause: :out_of_seeds, .. } {
    any setter.set_puzzle(size, wanted, _) returned some(entry) {
      (size, wanted) == (request.size, request.difficulty)
        and is_spoiled(@gap, old @issues, request.date, entry)
    }
  }

  // The size is only said to be too small if each of the 100 seeds was tried, and gave no puzzle.
  claim if fails UnmetRequest { cause: :too_small, .. } {
    every seed in first_seed(request.date)..first_seed(request.date) + 100 {
      setter.set_puzzle(request.size, request.difficulty, seed) returned none
    }
  }

  (seed, entry) = @choose(request)
  previous = copy @issues.last()
  @issues.push(back_issue(request.date, entry))
  @last_used[of_puzzle(entry.puzzle)] = request.date
  Issue { date: request.date, seed, entry, previous }
}

// Returns the seed that the request names, or else the first that isn't passed over, and its
// puzzle.
fn Series.choose(self, request: Request) -> (Int, Entry) {
  claim if succeeds {
    entry = result.1
    entry.puzzle.size == request.size
      and entry.grade == request.difficulty
      and (every earlier in @issues { not repeats(@gap, earlier, request.date, entry.puzzle) })
      and not gives_away(@issues.last(), entry.solution)
  }

  if request.seed is some(seed) {
    entry = @try_seed(request, seed) catch flaw {
      fail UnmetRequest { request, cause: :refused_seed(seed, flaw) }
    }

    return (seed, entry)
  }

  first = first_seed(request.date)
  var flaws = List<Flaw>()
  for seed in first..first + max_tries {
    entry = @try_seed(request, seed) catch flaw {
      flaws.push(flaw)
      continue
    }

    return (seed, entry)
  }

  cause: Cause = if flaws.all(flaw => flaw is :no_puzzle) { :too_small } else { :out_of_seeds }
  fail UnmetRequest { request, cause }
}

fn Series.try_seed(self, request: Request, seed: Int) -> Entry {
  entry = setter.set_puzzle(request.size, request.difficulty, seed) else fail Flaw.no_puzzle
  if @is_repeat(request.date, entry.puzzle) { fail Flaw.repeat }
  if @would_give_away(entry.solution) { fail Flaw.giveaway }
  entry
}

fn back_issue(date: IssueDate, entry: Entry) -> BackIssue {
  BackIssue { date, puzzle: entry.puzzle, solution: entry.solution }
}

// Returns the date's eight digits, followed by 00. That form doesn't depend on `max_tries`, as a
// change to it would change every issue that names no seed.
fn first_seed(date: IssueDate) -> Int {
  date.year * 1_000_000 + date.month * 10_000 + date.day * 100
}

fn Series.is_repeat(self, date: IssueDate, shown: Puzzle) -> Bool {
  claim result == any earlier in @issues { repeats(@gap, earlier, date, shown) }

  images = of_puzzle(shown).images()
  prove every earlier in @issues {
    if repeats(@gap, earlier, date, shown) {
      images.has(of_puzzle(earlier.puzzle)) and @is_recent(of_puzzle(earlier.puzzle), date)
    }
  }

  images.any(image => @is_recent(image, date))
}

fn Series.is_recent(self, shown: Layout, date: IssueDate) -> Bool {
  last = @last_used.get(shown) else return false
  days = @gap else return true
  time.days_between(last, date) < days
}

fn Series.would_give_away(self, solution: Grid) -> Bool {
  claim result == gives_away(@issues.last(), solution)

  previous = @issues.last() else return false
  of_solution(solution).images().has(of_solution(previous.solution))
}
