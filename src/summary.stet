// The survey in a few lines.
import printf
import ./geometry { metres_text }
import ./outcomes { Outcome }
import ./plan { Kind, Plan }
import ./survey { Survey }

pub fn text(survey: Survey) -> Text {
  var lines: List<Text> = [survey.plan.name]
  for kind in Kind.all { lines.push("{kind.heading}: {station_totals(survey, kind)}") }
  pulls = survey.pulls()
  if survey.has_list {
    held = survey.stakes.verdicts.count(verdict => verdict is :held(_))
    lines.push("Stakes: {held.with_commas()} held, {pulls.size.with_commas()} pulled")
  }

  lines.append(coverage_lines(survey))
  for i, placement in survey.placements {
    if survey.outcomes[i] != :dropped { continue }
    lines.push("Dropped {placement.station.number.text()}: {survey.blocked_by(i)}")
  }

  for pull in pulls {
    lines.push("Pull {pull.number.text()}: {pull.reason.text()}")
  }

  // The names come from the plan, and are going to a terminal.
  lines.map(line => printf.replace_control_chars(line) + "\n").join("")
}

fn station_totals(survey: Survey, kind: Kind) -> Text {
  Outcome.all
    .map(outcome => "{survey.total(kind, outcome).with_commas()} {outcome.name}")
    .join(", ")
}

pub fn coverage_lines(survey: Survey) -> List<Text> {
  plan = survey.plan
  grid = plan.grid()
  var thin = 0, emptied = 0
  for cell, count in survey.counts {
    wanted = survey.unobstructed_counts[cell]
    thin += Int(2 * count < wanted)
    emptied += Int(count == 0 and wanted > 0)
  }

  [
    "Pairs within {metres_text(plan.range)}: {survey.counts.sum().with_commas()}",
    "Pairs with no obstacles: {survey.unobstructed_counts.sum().with_commas()}",
    "Cells: {grid.columns()} by {grid.rows()}, each {grid.cell_width.text()} by {grid.cell_height.text()}",
    "Cells that lost over half their pairs: {thin.with_commas()}",
    "Cells that lost all their pairs: {emptied.with_commas()}",
  ]
}

// An area that misses the survey is most often a real one with its coordinates mistyped or swapped.
// A polygon that crosses itself most often has its corners out of order, which leaves ground open.
pub fn warnings(plan: Plan) -> List<Text> {
  outside = plan.forbidden.areas
    .filter(area => not area.reaches(plan.bounds))
    .map(area => "\"{area.name}\" is outside the survey, so check its coordinates")
  crossed = plan.forbidden.areas
    .filter(area => area.crosses_itself())
    .map(area => "\"{area.name}\" crosses itself, so check the order of its corners")
  outside + crossed
}
