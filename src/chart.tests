import random
import ./kerr { Hole }
import ./reference/survey { each_neighbors }
import ./samples { any_plan }

// Some of the runs are too long for one Run to hold.
fn any_looks(edit rng: random.Rng, count: Size) -> List<Look> {
  var looks = List<Look>()
  while looks.size < count {
    look = Look { outcome: Outcome.all[rng.below(Outcome.all.size)], shade: u8(rng.below(2)) }
    looks.grow_by([1, 1, 2, 7, 255, 256, 600][rng.below(7)], look)
  }

  looks[..count]
}

fn chart_of(looks: [Look]) -> Chart {
  var chart = Chart()
  for look in looks { chart.push(look) }
  chart
}

test "a chart reads back as it was written, in the longest runs that fit" (seed: u64) {
  var rng = random.new(seed)
  looks = any_looks(edit rng, 1500)
  chart = chart_of(looks)
  var reader = chart.reader(), found = List<Look>()
  while found.size < looks.size {
    limit = 1 + rng.below(looks.size - found.size)
    (look, count) = reader.next_alike(limit)
    found.grow_by(count, look)
    expect count == limit or looks[found.size] != look
  }

  expect found == looks
}

test "the brackets are the neighbors whose outcomes differ, in order" (seed: u64) {
  var rng = random.new(seed)
  var plan = any_plan(edit rng, Hole(0.0))
  plan.x = :fitted(1 + rng.below(40))
  grid = Grid(Hole(0.0), plan)
  looks = any_looks(edit rng, grid.size)
  sides = List.filled_by(grid.size, path => Side { path, outcome: looks[path].outcome })

  var expected = List<Bracket>(), found = List<Bracket>()
  each_neighbors(grid, (one, other) => {
    if Bracket.between(sides[one], sides[other]) is some(bracket) { expected.push(bracket) }
  })

  chart_of(looks).each_bracket(grid, bracket => found.push(bracket))
  expect found == expected
}
