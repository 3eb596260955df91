import random
import ./fate { ending }
import ./samples { OneTo, ZeroTo, any_hole, any_launch, equatorial }

test "each of the 255 retries starts with half the step of the one before" {
  launch = equatorial(each(3.0, 1e6, 1e100), 5.0, 5.0)
  for retries in 0..255 {
    failed = Flight(Hole(0.9), launch, Limits {}, u8(retries))
    retry = Flight(Hole(0.9), launch, Limits {}, u8(retries + 1))
    expect retry.progress.step_size > 0.0
    expect retry.progress.step_size == failed.progress.step_size / 2.0
    expect retry.course.per_allowed_error == failed.course.per_allowed_error * 32.0
  }
}

// Two whole attempts can't be compared step by step, since they reach a hard place at different
// steps.
test "anywhere on a path, a retry would reject at least as much, and take a step that's no longer" (
  seed: u64,
  digits: OneTo<14>,
  retries: ZeroTo<3>,
) {
  var rng = random.new(seed)
  hole = any_hole(edit rng)
  launch = any_launch(edit rng, hole)
  limits = Limits { tolerance: 0.1.powi(digits), max_steps: 60 }
  var failed = Flight(hole, launch, limits, retries)
  var retry = Flight(hole, launch, limits, retries + 1)
  while ending(failed, limits) is none {
    retry.progress = failed.progress
    (size, bold, careful) = (failed.next_step_size(), failed.advance(), retry.advance())
    expect careful.state == bold.state or careful.state == failed.progress.state
    expect careful.step_size <= bold.step_size

    is_at_a_limit = bold.step_size == size * 4.0 or careful.step_size == size * 0.2
    expect is_at_a_limit or careful.step_size < bold.step_size / 2.0
    failed.progress = bold
  }
}
