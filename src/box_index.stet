// Finds the boxes in a list that are near a place, by passing over long runs of those that aren't.
// It's quick if boxes that are close in the list are also close on the ground.
import ./geometry { Rectangle, TwoLengths }

// The list is cut into runs of 2 boxes, of 4, of 8 and so on.
pub type BoxIndex {
  pub readonly boxes: List<Rectangle>,
  runs: List<List<Run>>,  // Those that begin at each position, with the longest first.
}
  claim @runs.size == @boxes.size
  claim every first, own in @runs {
    every run in own { run.is_around(@boxes, first) }
  }

// A run stops just before the position `end`, and `box` is around all of it.
pub data Run { end: Size, box: Rectangle }

pub spec fn Run.is_around(self, boxes: [Rectangle], first: Int) -> Bool {
  0 <= first < @end <= boxes.size and every i in first..@end { @box.holds(boxes[i]) }
}

pub fn BoxIndex.new(take boxes: List<Rectangle>) -> BoxIndex {
  claim result.boxes == old boxes

  runs = List.filled_by(boxes.size, first => runs_from(boxes, first))
  BoxIndex { boxes, runs }
}

fn runs_from(boxes: [Rectangle], first: Size) -> List<Run> {
  require first < boxes.size
  claim every run in result { run.is_around(boxes, first) }

  var runs = List<Run>(), run = Run { end: first + 1, box: boxes[first] }
  while run.end < boxes.size and first % (2 * (run.end - first)) == 0 {
    end = min(2 * run.end - first, boxes.size)
    while run.end < end {
      run = Run { end: run.end + 1, box: run.box.joined_to(boxes[run.end]) }
    }

    runs.insert(0, run)
  }

  runs
}

// The longest run from `first` on that isn't near the place, which may be of just one box. It's
// none if the box at `first` is near.
pub fn BoxIndex.far_run(self, first: Size, place: Rectangle, distance: TwoLengths) -> Run? {
  require first < @boxes.size
  claim if result is some(run) {
    run.is_around(@boxes, first) and not run.box.is_near(place, distance)
  }

  for run in @runs[first] {
    if not run.box.is_near(place, distance) { return run }
  }

  box = @boxes[first]
  if box.is_near(place, distance) { none } else { Run { end: first + 1, box } }
}

// The positions of the boxes that are near the place, in order, and from `first` on.
pub fn BoxIndex.near(self, place: Rectangle, distance: TwoLengths, first: Size = 0) -> List<Size> {
  claim every position in result { position < @boxes.size }
  claim every position, box in @boxes {
    if position >= first and box.is_near(place, distance) { result.has(position) }
  }

  var found = List<Size>(), next = first
  while next < @boxes.size {
    if @far_run(next, place, distance) is some(run) {
      next = run.end
    } else {
      found.push(next)
      next += 1
    }
  }

  found
}
