// Compares a run of issues with a slow model, which cuts up single pages as the editor did by hand.
import time
import ./plan { Gap, Request }
import ./series { Flaw, UnmetRequest }
import ./setter

data Cutting { date: IssueDate, whole: Text, puzzle: Text, solution: Text }

fn cut_up(request: Request, seed: Int) -> Cutting? {
  whole = page.render(try setter.set_puzzle(request.size, request.difficulty, seed), seed)
  (puzzle, rest) = whole.cut_text("Solution\n")
  Cutting { date: request.date, whole, puzzle, solution: (try rest).cut_text("Explanation\n").0 }
}

type Square = List<List<u8>>

// Reads a drawn grid, with its border of clues.
fn read_square(drawn: Str) -> Square {
  rows = drawn.lines()
  top = rows.find_where(row => row.contains("+---")) else panic("no grid")
  side = rows[top].count("+") + 1
  List.filled_by(side, row => {
    List.filled_by(side, column => rows[top - 1 + 2 * row].get(4 * column) else ' ')
  })
}

fn read_towers(drawn: Str) -> Square {
  square = read_square(drawn)
  square[1..square.size - 1].map(row => copy row[1..row.size - 1])
}

fn look_alike(take square: Square, other: Square) -> Bool {
  for _ in 0..4 {
    if square == other or square.reversed() == other { return true }
    square = List.filled_by(square.size, column => square.reversed().map(row => row[column]))
  }

  false
}

fn next_cutting(gap: Gap?, earlier: [Cutting], request: Request) -> Cutting {
  counted = earlier
    .filter(
      issue => not (gap is some(days) and time.days_between(issue.date, request.date) >= days)
    )
    .map(issue => read_square(issue.puzzle))
  if request.seed is some(seed) {
    cutting = cut_up(request, seed)
      else fail UnmetRequest { request, cause: :refused_seed(seed, :no_puzzle) }

    flaw = find_flaw(cutting, counted, earlier) else return cutting
    fail UnmetRequest { request, cause: :refused_seed(seed, flaw) }
  }

  var passed_over = 0
  for suffix in 0..=99 {
    seed = "{request.date}{suffix.zero_pad(2)}".replace("-", "").to_int() else panic("not a seed")
    cutting = cut_up(request, seed) else continue
    if find_flaw(cutting, counted, earlier) is none { return cutting }
    passed_over += 1
  }

  fail UnmetRequest { request, cause: if passed_over == 0 { :too_small } else { :out_of_seeds } }
}

fn find_flaw(cutting: Cutting, counted: [Square], earlier: [Cutting]) -> Flaw? {
  (square, towers) = (read_square(cutting.puzzle), read_towers(cutting.solution))
  if counted.any(other => look_alike(square, other)) { return :repeat }
  last = try earlier.last()
  if look_alike(towers, read_towers(last.solution)) { :giveaway } else { none }
}

fn pasted_up(wanted: Plan, range: Range, with_answers: Bool) -> Text {
  requests = wanted.requests.filter(request => request.date <= (range.to else request.date))
  hidden = requests.count(request => request.date < (range.from else request.date))
  if hidden == requests.size { fail NoIssues {} }

  var cuttings = List<Cutting>(), text = ""
  for request in requests { cuttings.push(next_cutting(wanted.gap, cuttings, request)) }
  for at in hidden..requests.size {
    text.add("== {cuttings[at].date} ==\n")
    text.add(if with_answers { cuttings[at].whole + "\n" } else { cuttings[at].puzzle })
    if at > 0 and not with_answers {
      text.add("Solution for {cuttings[at - 1].date}\n{cuttings[at - 1].solution}")
    }
  }

  text
}

// The small sizes have so few puzzles that their seeds are often passed over, refused or run out.
table Kind    | fields: Str {
  one         | "1 easy"
  two         | "2 easy"
  three       | "3 easy"
  four        | "4 easy"
  harder      | "4 medium"
  five        | "5 hard"
  named_three | "3 easy 1"
  named_four  | "4 medium 7"
  named_five  | "5 hard 4711"
}

type FewDays = Int where 1 <= it <= 6
type Lines = List<(FewDays, Kind)> where it.size <= 8
type Offset = Int where 0 <= it <= 20

fn after(start: IssueDate, days: Int) -> IssueDate { start.plus_days(days) else panic("too late") }

// Each line has the days since the one before.
fn plan_of(gap: Gap?, start: IssueDate, lines: [(FewDays, Kind)]) -> Plan {
  var text = if gap is some(days) { "gap {days}\n" } else { "" }, date = start
  for (days, kind) in lines {
    date = after(date, days)
    text.add("{date} {kind.fields}\n")
  }

  plan.parse(text) catch _ { panic("a wrong line") }
}

fn outcome(run: fn() -> Text fails NoIssues | UnmetRequest) -> Text {
  run() catch e {
    match e {
      NoIssues(_) => "no issues"
      UnmetRequest { request, cause } => match cause {
        :out_of_seeds => "out of seeds on {request.date}"
        :too_small => "too small on {request.date}"
        :refused_seed(seed, flaw) => "seed {seed} refused on {request.date}: {flaw}"
      }
    }
  }
}

const leap_week: IssueDate = time.Date { year: 2028, month: 2, day: 22 }
const everything = Range { from: none, to: none }

test "any range of any plan prints what the model does" (
  gap: FewDays?,
  lines: Lines,
  from: Offset?,
  to: Offset?,
  with_answers: Bool,
) {
  set_time_limit(120s)
  wanted = plan_of(gap.map(days => days), leap_week, lines)
  range = Range {
    from: from.map(days => after(leap_week, days)),
    to: to.map(days => after(leap_week, days)),
  }

  expect outcome(() => render(wanted, range, with_answers))
    == outcome(() => pasted_up(wanted, range, with_answers))
}

test "a long plan whose seeds are often passed over prints what the model does" {
  set_time_limit(120s)
  (gap, often): (Gap?, Kind) = each((none, :harder), (some(9), :three))
  wanted = plan_of(gap, leap_week, List.filled_by(30, at => {
    (1 + at % 2, if at % 3 == 0 { :four } else { often })
  }))

  text = render(wanted, everything, false)
  expect text == pasted_up(wanted, everything, false)
  expect text.lines().count(line => line.contains("(seed") and not line.ends_with("00)")) >= 5
}

test "a seed that's named among issues much like it is taken or refused as in the model" {
  set_time_limit(120s)
  var outcomes = ""
  for seed in 0..12 {
    wanted = plan.parse(
      "gap 3\n2028-02-22 3 easy\n2028-02-23 3 easy\n2028-02-24 3 easy {seed}\n2028-02-25 3 easy"
    )
    text = outcome(() => render(wanted, everything, false))
    expect text == outcome(() => pasted_up(wanted, everything, false))
    outcomes.add(text)
  }

  expect [": repeat", ": giveaway", "== 2028-02-25 =="].all(sign => outcomes.contains(sign))
}

test "a plan with a line whose seeds give no puzzle fails as it does in the model" {
  set_time_limit(120s)
  wanted = plan.parse("2028-02-22 1 easy\n2028-02-23 1 medium\n2028-02-24 1 easy")
  text = outcome(() => render(wanted, everything, false))
  expect text == outcome(() => pasted_up(wanted, everything, false))
  expect text == "too small on 2028-02-23"
}

test "extending a plan, or choosing another range, never changes an issue" (
  gap: FewDays?,
  lines: Lines,
  with_answers: Bool,
) {
  set_time_limit(120s)
  whole = plan_of(gap.map(days => days), leap_week, lines)
  var so_far = ""
  for at, request in whole.requests {
    shorter = plan_of(whole.gap, leap_week, lines[..at + 1])
    so_far.add(render(whole, Range { from: request.date, to: request.date }, with_answers) catch _ {
      if request.seed is some(seed) {
        expect render(shorter, everything, with_answers) fails UnmetRequest {
          request,
          cause: :refused_seed(seed, _),
        }
      } else {
        expect render(shorter, everything, with_answers) fails UnmetRequest {
          request,
          cause: :out_of_seeds,
        }
      }

      return
    })

    expect render(shorter, everything, with_answers) == so_far
  }
}
