// Lays out a plan's run of issues.
import ./page
import ./plan { Plan }
import ./series { Issue, Series }

pub type NoIssues {}

pub fn render(wanted: Plan) -> Text {
  if wanted.slots.is_empty() { fail NoIssues {} }

  var so_far = Series(wanted.gap), text = ""
  for slot in wanted.slots { text.add(render_issue(so_far.set_next(slot))) }
  text
}

fn render_issue(issue: Issue) -> Text {
  var text = "== {issue.date} ==\n" + page.puzzle_part(issue.entry, issue.seed)
  if issue.previous is some(previous) {
    text.add("Solution for {previous.date}\n")
    text.add(page.solution_part(previous.puzzle, previous.solution))
  }

  text
}
