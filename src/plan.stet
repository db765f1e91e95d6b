// Reads the editor's plan, which has a line for each issue of the paper.
import time
import ./difficulty { Difficulty }
import ./puzzle { GridSize }

pub type IssueDate = time.Date where it.year >= 2000, "has to be in the year 2000 or later"

// A puzzle may come again after this many days.
pub type Gap = Int where 1 <= it <= 9999

pub type NamedSeed = Int where it >= 0

// What the editor wants for one issue.
pub data Request { date: IssueDate, size: GridSize, difficulty: Difficulty, seed: NamedSeed? }

pub type Plan { pub readonly gap: Gap? = none, pub readonly requests: List<Request> = [] }
  claim every at in 1..@requests.size { @requests[at - 1].date < @requests[at].date }

pub table Problem | message: LogLine {
  bad_fields      | "expected a date, a size and a difficulty, as in 2027-01-11 4 easy"
  bad_date        | "the date has to be a real one, as YYYY-MM-DD, from the year 2000"
  bad_size        | "the size has to be 1 to 9"
  bad_difficulty  | "the difficulty has to be easy, medium, hard or expert"
  bad_seed        | "only a seed from 0 to 9223372036854775807 may follow the difficulty"
  out_of_order    | "the date has to be later than the one before"
  bad_gap         | "expected gap and a number of days from 1 to 9999"
  misplaced_gap   | "the gap may only come once, before any issue"
}

pub data WrongLine { number: Int, problem: Problem }

pub WrongLine is Shown {
  fn text(self) -> LogLine { "line {@number}: {@problem.message}" }
}

const separators = ascii_set(" \t")

// Fails at the first wrong line.
pub fn parse(text: Str) -> Plan {
  var plan = Plan {}
  for index, line in text.lines() {
    fields = line.split_in(separators).filter(field => not field.is_empty())
    plan.add_line(fields) catch problem { fail WrongLine { number: index + 1, problem } }
  }

  plan
}

fn Plan.add_line(edit self, fields: [Str]) {
  first = fields.first() else return
  if first.starts_with("#") { return }
  if first == "gap" {
    if @gap is not none or not @requests.is_empty() { fail Problem.misplaced_gap }
    @gap = parse_gap(fields[1..]) else fail Problem.bad_gap
    return
  }

  [date, size, difficulty, ..] = fields else fail Problem.bad_fields
  request = Request {
    date: parse_date(date) else fail Problem.bad_date,
    size: parse_size(size) else fail Problem.bad_size,
    difficulty: Difficulty.from_name(difficulty) else fail Problem.bad_difficulty,
    seed: if fields.size > 3 { parse_seed(fields[3..]) else fail Problem.bad_seed } else { none },
  }

  if @requests.last() is some(last) and request.date <= last.date { fail Problem.out_of_order }
  @requests.push(request)
}

fn parse_gap(fields: [Str]) -> Gap? {
  [days] = fields else return none
  Gap.of(try days.parse_digits(10))
}

fn parse_seed(fields: [Str]) -> NamedSeed? {
  [digits] = fields else return none
  NamedSeed.of(try digits.parse_digits(10))
}

fn parse_date(field: Str) -> IssueDate? { IssueDate.of(try time.Date.parse(field)) }

fn parse_size(field: Str) -> GridSize? { GridSize.of(try field.parse_digits(10)) }
