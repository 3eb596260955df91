// A stretch of the boundary, whose brackets are halved together, as one batch of paths.
//
// It only keeps where the brackets started and the outcome of each halving, and works the rest out
// again when it's needed. That takes a tenth of the memory, and far less time than one path does.
import ./boundary { Bracket, Side }
import ./fate { Fate, Outcome }
import ./grid { Grid }
import ./launch { Launch }

pub const max_stretch_size = 256

// A bracket, and the launches of its two paths.
pub data Gap { bracket: Bracket, inner: Launch, outer: Launch }

// The best estimate of where the boundary is.
pub fn Gap.middle(self) -> Launch { @inner.halfway_to(@outer) }

// Returns none if no float lies between the two sides.
inline fn Gap.next_launch(self) -> Launch? {
  middle = @middle()
  if middle == @inner or middle == @outer { none } else { middle }
}

// `count` brackets, each with the paths that come just after the last one's.
data Seam { inner: Side, outer: Side, count: Int }

fn Seam.sides(self, offset: Int) -> (Side, Side) {
  (Side { ..@inner, path: @inner.path + offset }, Side { ..@outer, path: @outer.path + offset })
}

// One batch of middles. Each has two bits for its outcome.
data Halving { first_path: Int, bits: [u8; max_stretch_size / 4] = [0; max_stretch_size / 4] }

fn Halving.side(self, index: Size) -> Side {
  code = (@bits[index / 4] >> (index % 4 * 2)) & 3
  Side { path: @first_path + index, outcome: Outcome.all[code] }
}

pub type Stretch {
  pub readonly size: Int = 0,
  seams: List<Seam> = [],
  halvings: List<Halving> = [],
}

pub fn Stretch.new() -> Stretch { Stretch {} }

pub fn Stretch.push(edit self, bracket: Bracket) {
  require @size < max_stretch_size

  @size += 1
  if edit @seams.last() is some(seam) and seam.sides(seam.count) == (bracket.inner, bracket.outer) {
    seam.count += 1
  } else {
    @seams.push(Seam { inner: bracket.inner, outer: bracket.outer, count: 1 })
  }
}

// The brackets as they are after the halvings so far.
pub fn Stretch.gaps(self, grid: Grid) -> List<Gap> {
  var gaps = List<Gap>()
  gaps.reserve(@size)
  for seam in @seams {
    for offset in 0..seam.count {
      (inner, outer) = seam.sides(offset)
      bracket = Bracket.between(inner, outer) else panic("a seam's sides have different outcomes")
      gaps.push(Gap { bracket, inner: grid.launch(inner.path), outer: grid.launch(outer.path) })
    }
  }

  for halving in @halvings {
    var index: Size = 0
    for edit gap in gaps {
      launch = gap.next_launch() else continue
      side = halving.side(index)
      gap.bracket.narrow(side)
      if gap.bracket.inner.path == side.path { gap.inner = launch } else { gap.outer = launch }
      index += 1
    }
  }

  gaps
}

// The launches for the next halving.
pub fn Stretch.middles(self, grid: Grid) -> List<Launch> {
  @gaps(grid).filter_map(gap => gap.next_launch())
}

// `fates` are those of the middles, whose paths are numbered from `first_path`.
pub fn Stretch.halve(edit self, first_path: Int, fates: [Fate]) {
  var halving = Halving { first_path }
  for index, fate in fates {
    halving.bits[index / 4] |= u8(Int(fate.outcome)) << (index % 4 * 2)
  }

  @halvings.push(halving)
}
