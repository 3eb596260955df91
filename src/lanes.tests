import random
import ./fate { possible_outcomes }
import ./flight { Progress }
import ./samples { OneTo, ZeroTo, any_far_particle, any_hole, any_launch, any_orbiter, equatorial }

type PathCount = Int where 0 <= it <= 70

test "the lanes give exactly the plain integrator's fates" (
  seed: u64,
  count: PathCount,
  digits: OneTo<17>,
  max_steps: OneTo<300>,
  retries: ZeroTo<3>,
) {
  var rng = random.new(seed)
  hole = any_hole(edit rng)
  launches = List.filled_by(count, _ => any_launch(edit rng, hole))
  limits = Limits { tolerance: 0.1.powi(digits), max_steps, retries }
  expect follow_all(hole, launches, limits, 1 + rng.below(40))
    == plain.follow_all(hole, launches, limits)
}

test "the lanes stop a bound path at the plain integrator's step" (
  seed: u64,
  max_steps: OneTo<300>,
) {
  var rng = random.new(seed)
  hole = any_hole(edit rng)
  launches = List.filled_by(20, _ => any_orbiter(edit rng))
  limits = Limits { tolerance: 0.1.powi(1 + rng.below(8)), max_steps, bound: 1 + rng.below(3) }
  expect follow_all(hole, launches, limits, 1 + rng.below(20))
    == plain.follow_all(hole, launches, limits)
}

test "the lanes stop at the escape radius at the plain integrator's step" (
  seed: u64,
  digits: OneTo<17>,
  max_steps: OneTo<300>,
) {
  var rng = random.new(seed)
  hole = any_hole(edit rng)
  launches = List.filled_by(30, _ => any_launch(edit rng, hole))
  escape_radius = 10.0 + 30.0 * rng.float()
  limits = Limits { tolerance: 0.1.powi(digits), max_steps, escape_radius }
  expect follow_all(hole, launches, limits, 1 + rng.below(30))
    == plain.follow_all(hole, launches, limits)
}

test "paths of every outcome, and retries, share the lanes without affecting each other" {
  var rng = random.new(1)
  hole = Hole(1.0)
  var launches = List.filled_by(301, _ => any_launch(edit rng, hole))
  launches[100] = equatorial(20.0, -5.438)  // This one grazes the horizon, and drifts twice.
  launches[200] = equatorial(20.0, -5.42)  // This one needs a second attempt.
  launches.push(equatorial(20.0, -90.0, speed: 0.25))  // This one has too few steps to be bound.
  limits = Limits { max_steps: 600, retries: 1, bound: each(none, some(30)) }
  fates = follow_all(hole, launches, limits, 20)
  expect fates == plain.follow_all(hole, launches, limits)
  expect possible_outcomes(limits).all(outcome => fates.any(fate => fate.outcome == outcome))
  expect fates.any(fate => fate.retries == 1 and fate.outcome is not :unreliable)
}

test "a lane whose numbers overflow leaves its neighbors alone" {
  good = equatorial(20.0, 30.0)
  fates = follow_all(Hole(0.9), [good, equatorial(1e200, 5.0, 5.0), good], Limits {}, 3)
  alone = plain.follow(Hole(0.9), good, Limits {})
  expect fates[0] == alone and fates[1].outcome is :unreliable and fates[2] == alone
}

test "the lanes finish every batch, even if work runs dry while some are busy" (
  seed: u64,
  count: PathCount,
) {
  var rng = random.new(seed)
  hole = any_hole(edit rng)
  launches = List.filled_by(count, _ => any_launch(edit rng, hole))
  limits = Limits { tolerance: 1e-3, max_steps: 30 }
  var fates = List<Fate>(), first_path = 0
  follow(
    hole,
    limits,
    is_idle => {
      if first_path == count or (not is_idle and rng.below(2) == 0) { return none }
      batch = Batch { first_path, launches: launches[first_path..].first_items(1 + rng.below(20)) }
      first_path += batch.launches.size
      batch
    },
    (batch, take ended) => {
      expect batch.first_path == fates.size
      fates.append(ended)
    },
  )

  expect fates == plain.follow_all(hole, launches, limits)
}

// Takes every step of a first attempt, with no shortcut.
fn stepped_to_end(hole: Hole, launch: Launch, limits: Limits) -> Flight {
  var flight = Flight(hole, launch, limits, 0)
  while ending(flight, limits) is none { flight.progress = flight.advance() }
  flight
}

// Draws barely bound particles until one has stopped moving within its steps.
fn any_stalled(edit rng: random.Rng, hole: Hole, limits: Limits) -> (Launch, Flight) {
  loop {
    launch = any_far_particle(edit rng, -(0.1.pow(1.0 + 12.0 * rng.float())))
    last = stepped_to_end(hole, launch, limits)
    var later = copy last
    for _ in 0..30 { later.progress = later.advance() }
    if ending(last, limits) == :unfinished and later.progress.state == last.progress.state {
      return (launch, last)
    }
  }
}

test "a path that has stopped moving ends at once, however many steps it has left" (seed: u64) {
  var rng = random.new(seed)
  hole = any_hole(edit rng)
  few = Limits { tolerance: 0.9 * 0.1.powi(rng.below(7)), max_steps: 400, retries: 0 }
  (launch, stalled) = any_stalled(edit rng, hole, few)

  limits = Limits { ..few, max_steps: Int.max_value() - rng.below(20) }
  last = Flight { ..stalled, progress: Progress { ..stalled.progress, steps: limits.max_steps } }
  expect judge(last, limits, 0) == :done(plain.follow(hole, launch, limits))
  expect judge(last, limits, 0) == :done(follow_all(hole, [launch], limits, 1)[0])
}

test "a path that comes to a stop ends as if it had taken every step, wherever they run out" (
  seed: u64,
) {
  var rng = random.new(seed)
  hole = any_hole(edit rng)
  few = Limits { tolerance: 0.9 * 0.1.powi(rng.below(7)), max_steps: 400, retries: 0 }
  (launch, _) = any_stalled(edit rng, hole, few)
  launches = [any_launch(edit rng, hole), launch, any_orbiter(edit rng)]

  limits = Limits { ..few, max_steps: 170 + rng.below(130) }
  fates = follow_all(hole, launches, limits, 3)
  expect fates == plain.follow_all(hole, launches, limits)
  expect judge(stepped_to_end(hole, launch, limits), limits, 0) == :done(fates[1])
}
