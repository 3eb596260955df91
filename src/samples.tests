// Generated holes, launches and limits, for the tests of several modules.
import random
import ./fate { Fate }
import ./grid { Count, Field, Grid, Plan, Span }
import ./kerr { Hole, Mass }
import ./lanes
import ./launch { Aim, Batch, Launch, Source }
import ./survey { Method, Survey }

// For a test's parameters. Each test gives the largest value that it can afford.
pub type OneTo<most> = Int where 1 <= it <= most
pub type ZeroTo<most> = u8 where it <= most

fn between(edit rng: random.Rng, low: F64, high: F64) -> F64 { low + (high - low) * rng.float() }

// Half of the values are an end of the range or its middle, where the special cases are.
fn often_special(edit rng: random.Rng, low: F64, high: F64) -> F64 {
  match rng.below(6) {
    0 => low
    1 => high
    2 => (low + high) / 2.0
    else => between(edit rng, low, high)
  }
}

pub fn any_hole(edit rng: random.Rng) -> Hole { Hole(often_special(edit rng, -1.0, 1.0)) }

// The same, with a mass of 1, or one that's far smaller or larger.
pub fn any_scaled_hole(edit rng: random.Rng, tiny: Mass = 3e-9, huge: Mass = 7e22) -> Hole {
  Hole(any_hole(edit rng).spin, mass: [1.0, tiny, huge][rng.below(3)])
}

// Light or a particle, from anywhere between the depths of the ergosphere and 50 masses away.
pub fn any_launch(edit rng: random.Rng, hole: Hole) -> Launch {
  radius = 1.0 / hole.horizon_u + between(edit rng, -2.0, 4.0).exp()
  inclination = often_special(edit rng, 0.0, 180.0)
  speed = if rng.below(2) == 0 { 1.0 } else { often_special(edit rng, 0.0, 1.0) }
  x = often_special(edit rng, -180.0, 180.0)
  y = often_special(edit rng, -90.0, 90.0)
  Launch { source: Source { radius, inclination, speed }, aim: Aim { x, y } }
}

// A particle that's sent roughly sideways at roughly an orbit's speed, so it's often trapped.
pub fn any_orbiter(edit rng: random.Rng) -> Launch {
  radius = between(edit rng, 1.3, 4.0).exp()
  inclination = often_special(edit rng, 0.0, 180.0)
  speed = between(edit rng, 0.8, 1.45) / radius.sqrt()
  (angle, around) =
    (often_special(edit rng, 50.0, 130.0), often_special(edit rng, -90.0, 270.0).to_radians())
  aim = Aim { x: angle * around.cos(), y: angle * around.sin() }
  Launch { source: Source { radius, inclination, speed }, aim }
}

// A particle whose speed is `1 + excess` times Newton's escape speed. It's so far from a hole of
// mass 1 that relativity changes that speed by less than a part in 1e14.
pub fn any_far_particle(edit rng: random.Rng, excess: F64) -> Launch {
  radius = 10.0.pow(between(edit rng, 10.0, 40.0))
  inclination = often_special(edit rng, 0.0, 180.0)
  speed = (2.0 / radius).sqrt() * (1.0 + excess)
  aim = Aim { x: often_special(edit rng, -180.0, 180.0), y: often_special(edit rng, -90.0, 90.0) }
  Launch { source: Source { radius, inclination, speed }, aim }
}

// A launch from the equator.
pub fn equatorial(radius: F64, x: F64, y: F64 = 0.0, speed: F64 = 1.0) -> Launch {
  Launch { source: Source { radius, inclination: 90.0, speed }, aim: Aim { x, y } }
}

// A square field that's fitted to the shadow from one source.
pub fn one_view(source: Source, count: Count) -> Plan {
  Plan {
    radius: Span.single(source.radius),
    inclination: Span.single(source.inclination),
    speed: Span.single(source.speed),
    x: :fitted(count),
    y: :fitted(count),
  }
}

fn any_span(edit rng: random.Rng, low: F64, high: F64, max_count: Int) -> Span {
  (first, last) = (often_special(edit rng, low, high), often_special(edit rng, low, high))
  count = 1 + rng.below(max_count)
  if count == 1 { Span.single(last) } else { Span { first, last, count } }
}

fn any_field(edit rng: random.Rng, resolution: Count) -> Field {
  if rng.below(2) == 0 { return :fitted(resolution) }
  :given(any_span(edit rng, -90.0, 90.0, 5))
}

// A small grid. Any axis may run backward, have one value, or repeat a value.
pub fn any_plan(edit rng: random.Rng, hole: Hole) -> Plan {
  resolution = 1 + rng.below(5)
  Plan {
    radius: any_span(edit rng, 2.1 * hole.mass, 12.0 * hole.mass, 2),
    inclination: any_span(edit rng, 0.0, 180.0, 2),
    speed: any_span(edit rng, 0.0, 1.0, 2),
    x: any_field(edit rng, resolution),
    y: any_field(edit rng, resolution),
  }
}

pub data FollowedPath { launch: Launch, fate: Fate }

// Carries out a survey, with as many batches out at once as it allows. Returns its paths too.
pub fn surveyed(hole: Hole, take grid: Grid, method: Method) -> (Survey, List<FollowedPath>) {
  var survey = Survey(hole, grid, method), paths = List<FollowedPath>()
  while not survey.is_complete() {
    var batches = List<Batch>()
    while survey.next_batch() is some(batch) { batches.push(batch) }

    for Batch { first_path, launches } in batches {
      expect first_path == paths.size
      fates = lanes.follow_all(hole, launches, method.limits, launches.size)
      survey.record(fates)
      for index, fate in fates { paths.push(FollowedPath { launch: launches[index], fate }) }
    }
  }

  (survey, paths)
}
