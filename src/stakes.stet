// Judges the stakes that are already in the ground. Each is either held or pulled.
import ./gap { clash, would_clash }
import ./geometry { Point, is_within, near_on_both_axes }
import ./layout { Number, Station }
import ./plan { Plan }
import ./point_index { PointIndex }

pub type Verdict = unstaked | held(Point) | pulled(Point, Reason)

// The first holds the areas' names, and the last the held stakes' numbers.
pub type Reason = covered(List<Text>) | outside | too_far | clashing(List<Number>)

// There's a verdict for each station, in the stations' order.
pub type Stakes { pub readonly verdicts: List<Verdict>, staked: PointIndex }
  claim has_stakes_of(@staked, @verdicts)

// Where the stake is, whether it's held or pulled.
pub fn Verdict.stake(self) -> Point? {
  match self {
    :unstaked => none
    :held(spot) | :pulled(spot, _) => spot
  }
}

pub fn Reason.text(self) -> Text {
  match self {
    :covered(names) => names.join("; ")
    :outside => "outside the survey"
    :too_far => "too far"
    :clashing(numbers) => numbers.map(number => number.text()).join("; ")
  }
}

// Whether station `i`, if it stood at the spot, would clash with another one, `j`, that's held.
pub spec fn clashes_with_held(
  plan: Plan,
  stations: [Station],
  verdicts: [Verdict],
  i: Int,
  spot: Point,
  j: Int,
) -> Bool {
  i != j
    and stations.get(i) is some(station)
    and stations.get(j) is some(other)
    and verdicts.get(j) is some(:held(stake))
    and clash(plan, station, spot, other, stake)
}

// A stake is pulled for the first reason that applies, and is held if none does. Only the verdicts
// before station `i`'s count.
pub spec fn is_fair(
  plan: Plan,
  stations: [Station],
  verdicts: [Verdict],
  i: Int,
  verdict: Verdict,
) -> Bool {
  station = stations.get(i) else return false
  stake = verdict.stake() else return true
  if plan.forbidden.areas.any(area => area.covers(stake)) {
    return verdict is :pulled(_, :covered(_))
  }

  if not plan.bounds.has(stake) { return verdict is :pulled(_, :outside) }
  if not is_within(station.planned, stake, plan.lines(station.number.kind).max_move) {
    return verdict is :pulled(_, :too_far)
  }

  if any j in 0..i { clashes_with_held(plan, stations, verdicts, i, stake, j) } {
    verdict is :pulled(_, :clashing(_))
  } else {
    verdict is :held(_)
  }
}

pub spec fn are_judged(plan: Plan, stations: [Station], verdicts: [Verdict]) -> Bool {
  verdicts.size == stations.size
    and every i, verdict in verdicts { is_fair(plan, stations, verdicts, i, verdict) }
}

// The index may go on past the verdicts, with stakes that aren't judged yet.
spec fn has_stakes_of(staked: PointIndex, verdicts: [Verdict]) -> Bool {
  verdicts.size <= staked.points.size
    and every i, verdict in verdicts { staked.points[i] == verdict.stake() }
}

// Judges the stakes in the stations' order.
pub fn judge(plan: Plan, stations: [Station], list: Map<Number, Point>) -> Stakes {
  claim are_judged(plan, stations, result.verdicts)
  claim every i, station in stations { result.verdicts[i].stake() == list.get(station.number) }

  staked = PointIndex(stations.map(station => list.get(station.number)))
  var verdicts = List<Verdict>()
  for i, slot in staked.points {
    invariant every j, verdict in verdicts { is_fair(plan, stations, verdicts, j, verdict) }

    verdicts.push(
      if slot is some(stake) {
        judge_one(plan, stations, verdicts, staked, i, stake)
      } else {
        :unstaked
      }
    )
  }

  Stakes { verdicts, staked }
}

// `earlier` has the verdicts of the stations before this one.
fn judge_one(
  plan: Plan,
  stations: [Station],
  earlier: [Verdict],
  staked: PointIndex,
  i: Size,
  stake: Point,
) -> Verdict {
  proved require earlier.size == i and has_stakes_of(staked, earlier)
  claim result.stake() == stake and is_fair(plan, stations, earlier, i, result)

  station = stations[i]
  areas = plan.names_of_areas_at(stake)
  if not areas.is_empty() { return :pulled(stake, :covered(areas)) }
  if not plan.bounds.has(stake) { return :pulled(stake, :outside) }
  if not is_within(station.planned, stake, plan.lines(station.number.kind).max_move) {
    return :pulled(stake, :too_far)
  }

  others = find_clashes(plan, stations, earlier, staked, i, stake)
  if others.is_empty() { return :held(stake) }
  :pulled(stake, :clashing(others.sorted().map(j => stations[j].number)))
}

// The positions of the held stations that station `i` would clash with at the spot.
pub fn Stakes.clashes(self, plan: Plan, stations: [Station], i: Size, spot: Point) -> List<Size> {
  claim every j in result { clashes_with_held(plan, stations, @verdicts, i, spot, j) }
  claim every j in 0..@verdicts.size {
    if clashes_with_held(plan, stations, @verdicts, i, spot, j) { result.has(j) }
  }

  find_clashes(plan, stations, @verdicts, @staked, i, spot)
}

// The stakes beyond the end of `verdicts` haven't been judged yet.
fn find_clashes(
  plan: Plan,
  stations: [Station],
  verdicts: [Verdict],
  staked: PointIndex,
  i: Size,
  spot: Point,
) -> List<Size> {
  proved require has_stakes_of(staked, verdicts)
  claim every j in result { clashes_with_held(plan, stations, verdicts, i, spot, j) }
  claim every j in 0..verdicts.size {
    if clashes_with_held(plan, stations, verdicts, i, spot, j) { result.has(j) }
  }

  station = stations[i]
  positions = staked.near(spot, plan.min_gap)
  prove every j, verdict in verdicts {
    if clashes_with_held(plan, stations, verdicts, i, spot, j) { positions.has(j) }
  } by {
    if verdict is :held(stake) { near_on_both_axes(spot, stake, plan.min_gap) }
  }

  var found = List<Size>()
  for done, j in positions {
    invariant every tried in positions[..done] {
      if clashes_with_held(plan, stations, verdicts, i, spot, tried) { found.has(tried) }
    }

    some(:held(stake)) = verdicts.get(j) else continue
    if j != i and would_clash(plan, station, spot, stations[j], stake) { found.push(j) }
  }

  found
}

// Whatever the tolerance, the same stakes are held, and so the same ones are pulled.
pub proof fn tolerance_saves_no_stake(
  plan: Plan,
  other: Plan,
  stations: [Station],
  first: [Verdict],
  second: [Verdict],
  count: Size,
) {
  require identical(other, Plan { ..plan, tolerance: other.tolerance }), count <= stations.size
  require are_judged(plan, stations, first), are_judged(other, stations, second)
  require every i, verdict in first { verdict.stake() == second[i].stake() }
  claim every i in 0..count { (first[i] is :held(_)) == (second[i] is :held(_)) }

  // A verdict depends only on those before it.
  if count > 0 {
    tolerance_saves_no_stake(plan, other, stations, first, second, count - 1)
  }
}
