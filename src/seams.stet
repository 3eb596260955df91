// A list of brackets that haven't been halved, stored as runs of neighbors.
import ./boundary { Bracket, Side }
import ./fate { Outcome }

// `count` brackets, each with the paths that come just after the last one's.
data Seam { inner_path: Int, outer_path: Int, count: u32, inner: Outcome, outer: Outcome }

fn Seam.sides(self, offset: Int) -> (Side, Side) {
  (
    Side { path: @inner_path + offset, outcome: @inner },
    Side { path: @outer_path + offset, outcome: @outer },
  )
}

pub type Seams {
  seams: List<Seam> = [],
  size: Size,
  pub readonly brackets: ProofOnly<List<Bracket>> = proof_only([]),
}
  claim @seams.flat_map(seam => seam.all_sides()) == @brackets.map(bracket => sides_of(bracket))
  claim every bracket in @brackets { bracket.is_fresh() }

spec fn sides_of(bracket: Bracket) -> (Int, Outcome, Int, Outcome) {
  (bracket.inner.path, bracket.inner.outcome, bracket.outer.path, bracket.outer.outcome)
}

spec fn Seam.all_sides(self) -> [(Int, Outcome, Int, Outcome)] {
  range_list(0, @count).map(offset => (@inner_path + offset, @inner, @outer_path + offset, @outer))
}

pub fn Seams.new(brackets: [Bracket]) -> Seams {
  claim result.brackets == brackets

  var seams = Seams { size: brackets.size }
  for bracket in brackets { seams.push(bracket) }

  seams.seams.shrink_to_fit()
  seams
}

fn Seams.push(edit self, bracket: Bracket) {
  require bracket.is_fresh()
  claim @brackets == old @brackets + [bracket]

  (inner, outer) = (bracket.inner, bracket.outer)
  if edit @seams.last() is some(seam) and seam.sides(seam.count) == (inner, outer) {
    spec before = seam
    seam.count += 1
    prove seam.all_sides() == before.all_sides() + [sides_of(bracket)]
  } else {
    @seams.push(Seam {
      inner_path: inner.path,
      outer_path: outer.path,
      count: 1,
      inner: inner.outcome,
      outer: outer.outcome,
    })

    prove @seams[@seams.size - 1].all_sides() == [sides_of(bracket)]
  }

  @brackets = proof_only(@brackets + [bracket])
}

pub fn Seams.unpack(self) -> List<Bracket> {
  claim result == @brackets

  var brackets = List<Bracket>()
  brackets.reserve(@size)
  for done, seam in @seams {
    spec start = @seams[..done].flat_map(each => each.all_sides()).size

    invariant brackets.size == start and brackets.is_prefix_of(@brackets)

    prove @seams.flat_map(each => each.all_sides())
      == @seams[..done].flat_map(each => each.all_sides())
        + seam.all_sides()
        + @seams[done + 1..].flat_map(each => each.all_sides())
    for offset in 0..seam.count {
      invariant brackets.size == start + offset and brackets.is_prefix_of(@brackets)

      (inner, outer) = seam.sides(offset)
      brackets.push(
        Bracket.between(inner, outer) else panic("a seam's sides have different outcomes")
      )
    }
  }

  brackets
}
