// A stretch of the boundary, whose brackets are halved together, as one batch of paths.
//
// It only keeps where the brackets started and the outcome of each halving, and works the rest out
// again when it's needed. That takes a tenth of the memory, and far less time than one path does.
import ./boundary { Bracket, Side }
import ./fate { Fate, Outcome }
import ./grid { Grid }
import ./launch { Launch }

pub const max_stretch_size = 256

// A bracket, and the launches of its two paths.
pub data Gap { bracket: Bracket, inner: Launch, outer: Launch }

// The best estimate of where the boundary is.
pub fn Gap.middle(self) -> Launch { @inner.halfway_to(@outer) }

// A bracket's inner and outer launches, in an array so that replacing one takes no branch.
data Ends { launches: [Launch; 2], inner_outcome: Outcome }

// Returns none if no float lies between the two.
inline fn Ends.middle(self) -> Launch? {
  middle = @launches[0].halfway_to(@launches[1])
  if middle == @launches[0] or middle == @launches[1] { none } else { middle }
}

// `count` brackets, each with the paths that come just after the last one's.
data Seam { inner: Side, outer: Side, count: Int }

fn Seam.sides(self, offset: Int) -> (Side, Side) {
  (Side { ..@inner, path: @inner.path + offset }, Side { ..@outer, path: @outer.path + offset })
}

// One batch of middles. Each has two bits for its outcome.
data Halving { first_path: Int, bits: [u8; max_stretch_size / 4] = [0; max_stretch_size / 4] }

inline fn Halving.side(self, index: Size) -> Side {
  code = (@bits[index / 4] >> (index % 4 * 2)) & 3
  Side { path: @first_path + index, outcome: Outcome.all[code] }
}

pub type Stretch {
  pub readonly size: Int = 0,
  seams: List<Seam> = [],
  halvings: List<Halving> = [],
}

pub fn Stretch.new() -> Stretch { Stretch {} }

pub fn Stretch.push(edit self, bracket: Bracket) {
  require @size < max_stretch_size

  @size += 1
  if edit @seams.last() is some(seam) and seam.sides(seam.count) == (bracket.inner, bracket.outer) {
    seam.count += 1
  } else {
    @seams.push(Seam { inner: bracket.inner, outer: bracket.outer, count: 1 })
  }
}

// The brackets before any halving.
pub fn Stretch.first_brackets(self) -> List<Bracket> {
  var brackets = List<Bracket>()
  brackets.reserve(@size)
  for seam in @seams {
    for offset in 0..seam.count {
      (inner, outer) = seam.sides(offset)
      brackets.push(
        Bracket.between(inner, outer) else panic("a seam's sides have different outcomes")
      )
    }
  }

  brackets
}

// Goes through the halvings so far, and passes `narrow` each bracket's index and its middle path.
inline fn Stretch.replay(self, grid: Grid, narrow: fn(Int, Side)) -> List<Ends> {
  var all_ends = @first_brackets().map(bracket => Ends {
    launches: [grid.launch(bracket.inner.path), grid.launch(bracket.outer.path)],
    inner_outcome: bracket.inner.outcome,
  })

  for halving in @halvings {
    var halved: Size = 0
    for index, edit ends in all_ends {
      middle = ends.middle() else continue
      side = halving.side(halved)
      ends.launches[Int(side.outcome != ends.inner_outcome)] = middle
      narrow(index, side)
      halved += 1
    }
  }

  all_ends
}

// The brackets as they are now.
pub fn Stretch.gaps(self, grid: Grid) -> List<Gap> {
  var brackets = @first_brackets()
  ends = @replay(grid, (index, middle) => brackets[index].narrow(middle))
  List.filled_by(ends.size, index => {
    [inner, outer] = ends[index].launches
    Gap { bracket: brackets[index], inner, outer }
  })
}

// The launches for the next halving.
pub fn Stretch.middles(self, grid: Grid) -> List<Launch> {
  @replay(grid, (_, _) => {}).filter_map(ends => ends.middle())
}

// `fates` are those of the middles, whose paths are numbered from `first_path`.
pub fn Stretch.halve(edit self, first_path: Int, fates: [Fate]) {
  var halving = Halving { first_path }
  for index, fate in fates {
    halving.bits[index / 4] |= u8(Int(fate.outcome)) << (index % 4 * 2)
  }

  @halvings.push(halving)
}
