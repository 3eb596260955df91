// A stretch of the boundary, whose brackets are halved together, as one batch of paths.
//
// It only keeps where the brackets started and the outcome of each halving, and works the rest out
// again when it's needed. That takes a few bytes for each bracket, and far less time than one path
// does.
import ./boundary { Bracket, Side }
import ./fate { Fate, Outcome }
import ./grid { Grid }
import ./launch { Launch }
import ./outcomes { Outcomes }
import ./seams { Seams }

// A bracket, and the launches of its two paths.
pub data Gap { bracket: Bracket, inner: Launch, outer: Launch }

// The best estimate of where the boundary is.
pub fn Gap.middle(self) -> Launch { @inner.halfway_to(@outer) }

// A bracket's inner and outer launches, in an array so that replacing one takes no branch.
data Ends { launches: [Launch; 2], inner_outcome: Outcome }

// Returns none if no float lies between the two.
inline fn Ends.middle(self) -> Launch? {
  middle = @launches[0].halfway_to(@launches[1])
  if middle == @launches[0] or middle == @launches[1] { none } else { middle }
}

pub type Stretch {
  seams: Seams,
  first_paths: List<Int> = [],  // Of each halving.
  outcomes: Outcomes,           // Of every halving's paths.
}

// `halvings` is how many to make room for.
pub fn Stretch.new(brackets: [Bracket], halvings: u8) -> Stretch {
  var stretch = Stretch {
    seams: Seams(brackets),
    outcomes: Outcomes.with_room_for(brackets.size * halvings),
  }

  stretch.first_paths.reserve(halvings)
  stretch
}

// The brackets before any halving.
pub fn Stretch.first_brackets(self) -> List<Bracket> { @seams.unpack() }

// Goes through the halvings so far, and passes `narrow` each bracket's index and its middle path.
inline fn Stretch.replay(self, grid: Grid, narrow: fn(Int, Side)) -> List<Ends> {
  var all_ends = @first_brackets().map(bracket => Ends {
    launches: [grid.launch(bracket.inner.path), grid.launch(bracket.outer.path)],
    inner_outcome: bracket.inner.outcome,
  })

  var passed: Size = 0
  for first_path in @first_paths {
    var path = first_path
    for index, edit ends in all_ends {
      middle = ends.middle() else continue
      side = Side { path, outcome: @outcomes.at(passed) }
      ends.launches[Int(side.outcome != ends.inner_outcome)] = middle
      narrow(index, side)
      path += 1
      passed += 1
    }
  }

  all_ends
}

// The brackets as they are now.
pub fn Stretch.gaps(self, grid: Grid) -> List<Gap> {
  var brackets = @first_brackets()
  ends = @replay(grid, (index, middle) => brackets[index].narrow(middle))
  List.filled_by(ends.size, index => {
    [inner, outer] = ends[index].launches
    Gap { bracket: brackets[index], inner, outer }
  })
}

// The launches for the next halving.
pub fn Stretch.middles(self, grid: Grid) -> List<Launch> {
  @replay(grid, (_, _) => {}).filter_map(ends => ends.middle())
}

// `fates` are those of the middles, whose paths are numbered from `first_path`.
pub fn Stretch.halve(edit self, first_path: Int, fates: [Fate]) {
  @first_paths.push(first_path)
  for fate in fates { @outcomes.push(fate.outcome) }
}
