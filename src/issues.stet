// Lays out a plan's run of issues.
import ./page
import ./plan { IssueDate, Plan }
import ./series { Issue, Series }

// The dates to print, with both ends included.
pub data Range { from: IssueDate?, to: IssueDate? }

pub type NoIssues {}

pub NoIssues is Shown {
  fn text(self) -> LogLine { "the plan has no issue to print" }
}

// The issues before the range are set too, since those in it depend on them.
pub fn render(wanted: Plan, range: Range, with_answers: Bool) -> Text {
  if not wanted.requests.any(request => range.has(request.date)) { fail NoIssues {} }

  var so_far = Series(wanted.gap), text = ""
  for request in wanted.requests {
    if range.ends_before(request.date) { break }
    issue = so_far.set_next(request)
    if range.has(request.date) { text.add(render_issue(issue, with_answers)) }
  }

  text
}

fn Range.has(self, date: IssueDate) -> Bool {
  not (@from is some(first) and date < first) and not @ends_before(date)
}

fn Range.ends_before(self, date: IssueDate) -> Bool { @to is some(last) and last < date }

fn render_issue(issue: Issue, with_answers: Bool) -> Text {
  dateline = "== {issue.date} ==\n"
  if with_answers { return "{dateline}{page.render(issue.entry, issue.seed)}\n" }

  var text = dateline + page.puzzle_part(issue.entry, issue.seed)
  if issue.previous is some(previous) {
    text.add("Solution for {previous.date}\n")
    text.add(page.solution_part(previous.puzzle, previous.solution))
  }

  text
}
