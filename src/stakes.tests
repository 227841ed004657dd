import ./areas
import ./layout { lay_out }
import ./samples { at, field_with, open_field, stakes_of }

// Such as "R1-1 held" or "R1-1 too far", for each stake in the order judged.
fn verdicts_of(plan: Plan, list: [(Str, Point)]) -> List<Text> {
  stations = lay_out(plan)
  var lines = List<Text>()
  for i, verdict in judge(plan, stations, stakes_of(plan, list)).verdicts {
    number = stations[i].number.text()
    match verdict {
      :unstaked => {}
      :held(_) => lines.push("{number} held")
      :pulled(_, reason) => lines.push("{number} {reason.text()}")
    }
  }

  lines
}

// R1-1 is planned at (20, 80), R1-2 at (60, 80), R1-3 at (100, 80) and S1-2 at (80, 60). Each may
// move 50, and the gap is 10.
test "a stake is pulled for the first reason that applies" {
  plan = field_with([areas.circle("Pozo", at(-90, 80), 5), areas.circle("Noria", at(-95, 80), 5)])
  expect verdicts_of(plan, [("R1-1", at(-90, 80))]) == ["R1-1 Pozo; Noria"]
  expect verdicts_of(plan, [("R1-1", at(-84, 80))]) == ["R1-1 outside the survey"]
  expect verdicts_of(plan, [("R1-1", at(20, 80)), ("R1-3", at(20, 80))])
    == ["R1-1 held", "R1-3 too far"]
}

test "a stake is held on the survey's edge, at the end of its reach and at exactly the gap" {
  list: List<(Str, Point)> = [("R1-1", at(0, 80)), ("R1-2", at(10, 80)), ("R1-3", at(130, 121))]
  expect verdicts_of(open_field(), list) == ["R1-1 held", "R1-2 held", "R1-3 too far"]
}

// R1-3's stake is the farthest south, and R1-2's is pulled before S1-2's is judged.
test "a stake gives way to the earlier ones that are held, and names them in order" {
  list: List<(Str, Point)> = [
    ("S1-2", at(65, 79)),
    ("R1-3", at(65, 73)),
    ("R1-2", at(66, 84)),
    ("R1-1", at(65, 85)),
  ]
  expect verdicts_of(open_field(), list)
    == ["R1-1 held", "R1-2 R1-1", "R1-3 held", "S1-2 R1-1; R1-3"]
}

test "close stakes are both held only if they're of one kind and both where they were planned" {
  plan = Plan { ..open_field(), min_gap: 45 }
  expect verdicts_of(plan, [("R1-1", at(20, 80)), ("R1-2", at(60, 80)), ("S1-2", at(80, 60))])
    == ["R1-1 held", "R1-2 held", "S1-2 R1-2"]
  expect verdicts_of(plan, [("R1-1", at(19, 80)), ("R1-2", at(60, 80))])[1] == "R1-2 R1-1"
  expect verdicts_of(plan, [("R1-1", at(20, 80)), ("R1-2", at(61, 80))])[1] == "R1-2 R1-1"
}
