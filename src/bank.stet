// A flight in each SIMD lane. A lane does the arithmetic of `Flight.advance` with the same
// roundings, so the two agree to the last bit, even on a path that rounding could tip either way. A
// fused multiply-add or a regrouped sum would break that.
//
// A step has two halves. *Trying* it moves each path whose error is small enough. *Settling* it
// measures the drift and sizes the next step, which is mostly waiting for square roots and
// divisions. So banks work in pairs, and each tries a step while the other settles one.
part bank_spec, bank_lemmas

import math { tau }
import vectors { Vec3 }
import ./fate { ending, escape_radius_u, greatest_far_u, is_leaving_beyond }
import ./flight { Course, Flight, Limits, Progress, horizon_margin }
import ./kerr { Constants, Drift, Hole, Radial, State }
import ./launch { Aim, Launch, Source }
import ./row { Lane, LaneSet, Row, lane_count, only, sum_of_squares }
import ./stages { Change, Motion, Stage, Stages, slope_error_of, slope_of, stage_count, value_at }
import ./stall { stalling_u }

// The terms of the radial equation, at one radius.
data Terms { drive: Row = Row {}, inertia: Row = Row {}, delta: Row = Row {} }

// This is a little under a turn, so no rounding can hide the step that completes an orbit.
const nearly_a_turn = 6.283

// No flight is bound until it has swept this angle.
fn least_bound_sweep(limits: Limits) -> F64 {
  if limits.bound is some(orbits) { F64(orbits) * nearly_a_turn } else { F64.infinity() }
}

// A lane is judged whenever its u is this or less. Only a path that can get away may have escaped
// there, and only one that can't is left to stall, so one comparison serves for both.
inline fn outer_alarm_u(course: Course) -> F64 {
  if course.constants.can_get_away() { greatest_far_u(course) } else { stalling_u }
}

pub type Bank {
  // Each flight's course.
  rest_mass: Row = Row {},
  energy: Row = Row {},
  angular_momentum: Row = Row {},
  carter: Row = Row {},
  start_u: Row = Row {},
  momentum: Row = Row {},
  per_momentum: Row = Row {},
  per_allowed_error: Row = Row {},
  can_be_bound: Row = Row {},  // It's 1 or 0.

  // What follows from that, and would otherwise be worked out again in each step.
  drive_slope: Row = Row {},
  twice_drive_slope: Row = Row {},
  mass_squared: Row = Row {},
  carter_k: Row = Row {},
  flattening: Row = Row {},
  twice_flattening: Row = Row {},
  total_momentum_squared: Row = Row {},
  per_momentum_squared: Row = Row {},
  per_allowed_error_squared: Row = Row {},
  outer_alarm_u: Row = Row {},

  // Each flight's progress. x, y and z are its bearing.
  u: Motion = Motion {},
  x: Motion = Motion {},
  y: Motion = Motion {},
  z: Motion = Motion {},
  swept: Row = Row {},
  step_size: Row = Row {},
  energy_drift: Row = Row {},
  angular_momentum_drift: Row = Row {},
  carter_drift: Row = Row {},
  started: [Int; lane_count] = [0; lane_count],  // What `clock` was when it had taken no steps.

  // What each half of a step leaves for the other.
  squared_error: Row = Row {},
  next_step_size: Row = Row {},
  terms: Terms = Terms {},

  // These are the same in every lane.
  spin: Row,
  spin_squared: Row,
  spin_deficit: Row,
  horizon_u: Row,
  deepest_u: Row,
  tolerance: Row,
  least_bound_sweep: Row,
  escape_radius_u: F64?,
  max_steps: Int,
  clock: Int = 0,  // The steps that the bank has settled.

  pub readonly hole: ProofOnly<Hole>,
  pub readonly limits: ProofOnly<Limits>,
}
  claim @max_steps == @limits.max_steps
  claim identical(@escape_radius_u, escape_radius_u(@hole, @limits))
  claim every lane in 0..lane_count {
    identical(@spin.at[lane], @hole.spin)
      and identical(@spin_squared.at[lane], @hole.spin * @hole.spin)
      and identical(@spin_deficit.at[lane], 1.0 - @hole.spin * @hole.spin)
      and identical(@horizon_u.at[lane], @hole.horizon_u)
      and identical(@deepest_u.at[lane], @hole.horizon_u + 2.0 * horizon_margin)
      and identical(@tolerance.at[lane], @limits.tolerance)
      and identical(@least_bound_sweep.at[lane], least_bound_sweep(@limits))
  }

pub fn Bank.new(hole: Hole, limits: Limits) -> Bank {
  Bank {
    spin: Row.all(hole.spin),
    spin_squared: Row.all(hole.spin * hole.spin),
    spin_deficit: Row.all(1.0 - hole.spin * hole.spin),
    horizon_u: Row.all(hole.horizon_u),
    deepest_u: Row.all(hole.horizon_u + 2.0 * horizon_margin),
    tolerance: Row.all(limits.tolerance),
    least_bound_sweep: Row.all(least_bound_sweep(limits)),
    escape_radius_u: escape_radius_u(hole, limits),
    max_steps: limits.max_steps,
    hole: proof_only(hole),
    limits: proof_only(limits),
  }
}

// Lanes can only be read and loaded while the bank is settled.
pub inline fn Bank.flight(self, hole: Hole, lane: Lane) -> Flight {
  claim identical(result.hole, hole) and @slot(lane).shows(result)

  course = Course {
    constants: Constants {
      rest_mass: @rest_mass.at[lane],
      energy: @energy.at[lane],
      angular_momentum: @angular_momentum.at[lane],
      carter: @carter.at[lane],
    },
    start_u: @start_u.at[lane],
    momentum: @momentum.at[lane],
    per_momentum: @per_momentum.at[lane],
    per_allowed_error: @per_allowed_error.at[lane],
    can_be_bound: @can_be_bound.at[lane] != 0.0,
  }

  progress = Progress {
    state: State {
      u: @u.value.at[lane],
      u_rate: @u.rate.at[lane],
      bearing: Vec3 { x: @x.value.at[lane], y: @y.value.at[lane], z: @z.value.at[lane] },
      bearing_rate: Vec3 { x: @x.rate.at[lane], y: @y.rate.at[lane], z: @z.rate.at[lane] },
      swept: @swept.at[lane],
    },
    step_size: @step_size.at[lane],
    steps: @clock - @started[lane],
    drift: Drift {
      energy: @energy_drift.at[lane],
      angular_momentum: @angular_momentum_drift.at[lane],
      carter: @carter_drift.at[lane],
    },
  }

  Flight { hole, course, progress }
}

pub fn Bank.load(edit self, lane: Lane, flight: Flight) {
  // The lane holds all of the new flight, with nothing left from the last, and no other changes.
  claim identical(@flight(flight.hole, lane), flight)
  claim @slot(lane).holds(flight)
  claim @differs_only_in(lane, old self)

  @store(lane, flight)
}

inline fn Bank.store(edit self, lane: Lane, flight: Flight) {
  claim @slot(lane).holds(flight)
  claim @differs_only_in(lane, old self)

  Flight { hole, course, progress } = flight
  Constants { rest_mass, energy, angular_momentum, carter } = course.constants
  @rest_mass.at[lane] = rest_mass
  @energy.at[lane] = energy
  @angular_momentum.at[lane] = angular_momentum
  @carter.at[lane] = carter
  @start_u.at[lane] = course.start_u
  @momentum.at[lane] = course.momentum
  @per_momentum.at[lane] = course.per_momentum
  @per_allowed_error.at[lane] = course.per_allowed_error
  @can_be_bound.at[lane] = if course.can_be_bound { 1.0 } else { 0.0 }

  radial = Radial(hole, course.constants)
  flattening = hole.flattening(rest_mass, energy)
  @drive_slope.at[lane] = radial.drive_slope
  @twice_drive_slope.at[lane] = 2.0 * radial.drive_slope
  @mass_squared.at[lane] = radial.mass_squared
  @carter_k.at[lane] = radial.carter_k
  @flattening.at[lane] = flattening
  @twice_flattening.at[lane] = 2.0 * flattening
  @total_momentum_squared.at[lane] = carter + angular_momentum * angular_momentum
  @per_momentum_squared.at[lane] = course.per_momentum * course.per_momentum
  @per_allowed_error_squared.at[lane] = course.per_allowed_error * course.per_allowed_error
  @outer_alarm_u.at[lane] = outer_alarm_u(course)

  State { u, u_rate, bearing, bearing_rate, swept } = progress.state
  @u.set(lane, u, u_rate)
  @x.set(lane, bearing.x, bearing_rate.x)
  @y.set(lane, bearing.y, bearing_rate.y)
  @z.set(lane, bearing.z, bearing_rate.z)
  @swept.at[lane] = swept
  @step_size.at[lane] = progress.step_size
  @energy_drift.at[lane] = progress.drift.energy
  @angular_momentum_drift.at[lane] = progress.drift.angular_momentum
  @carter_drift.at[lane] = progress.drift.carter
  @started[lane] = @clock - progress.steps

  @next_step_size.at[lane] = flight.next_step_size()
  @terms.drive.at[lane] = radial.drive(u)
  @terms.inertia.at[lane] = radial.inertia(u)
  @terms.delta.at[lane] = hole.delta(u)
}

fn which_can_be_bound(hole: Hole, limits: Limits, launches: [Launch]) -> Row {
  claim every lane in 0..min(lane_count, launches.size) {
    (result.at[lane] != 0.0) == limits.can_bind(hole, launches[lane])
  }

  var flags = Row {}
  for lane in 0..min(lane_count, launches.size) {
    if limits.can_bind(hole, launches[lane]) { flags.at[lane] = 1.0 }
  }

  flags
}

// Loads each lane with the first attempt at a launch, all at once. Any spare lanes repeat the last.
pub simd fn Bank.load_launches(edit self, hole: Hole, limits: Limits, launches: [Launch]) {
  require not launches.is_empty()
  claim every lane in 0..min(lane_count, launches.size) {
    @slot(lane).holds(Flight(hole, launches[lane], limits, 0))
  }

  can_be_bound = which_can_be_bound(hole, limits, launches)
  var radius = Row {}, inclination = Row {}, speed = Row {}, x = Row {}, y = Row {}
  for lane in 0..lane_count {
    invariant every done in 0..min(lane, launches.size) {
      Launch { source, aim } = launches[done]
      identical(radius.at[done], source.radius)
        and identical(inclination.at[done], source.inclination)
        and identical(speed.at[done], source.speed)
        and identical(x.at[done], aim.x)
        and identical(y.at[done], aim.y)
    }

    Launch { source, aim } = launches[min(lane, launches.size - 1)]
    radius.at[lane] = source.radius
    inclination.at[lane] = source.inclination
    speed.at[lane] = source.speed
    (x.at[lane], y.at[lane]) = (aim.x, aim.y)
  }

  for lane in 0..lane_count {
    invariant every done in 0..min(lane, launches.size) {
      @slot(done).holds(Flight(hole, launches[done], limits, 0))
    }

    launch = Launch {
      source: Source {
        radius: radius.at[lane],
        inclination: inclination.at[lane],
        speed: speed.at[lane],
      },
      aim: Aim { x: x.at[lane], y: y.at[lane] },
    }

    @store(lane, Flight.start(hole, launch, limits.tolerance, 0, can_be_bound.at[lane] != 0.0))
  }
}

// An idle lane is still stepped. If it moved, it could reach subnormal numbers, which are slow.
pub fn Bank.park(edit self, lane: Lane) {
  claim identical(@slot(lane), Slot { ..(old self).slot(lane), next_step_size: F64.nan() })
  claim @differs_only_in(lane, old self)

  @next_step_size.at[lane] = F64.nan()
}

inline fn Bank.terms_at(self, u: Row) -> Terms {
  claim every lane in 0..lane_count {
    if @has_derived_terms(lane) { result.are_at(lane, @hole, @slot(lane).course, u.at[lane]) }
  }

  Terms {
    drive: @energy + @drive_slope * u.squared(),
    inertia: @mass_squared + @carter_k * u.squared(),
    delta: (1.0 - u).squared() - @spin_deficit * u.squared(),
  }
}

inline fn Bank.u_acceleration(self, u: Row, terms: Terms) -> Row {
  claim every lane in 0..lane_count {
    course = @slot(lane).course
    if @has_derived_terms(lane) and terms.are_at(lane, @hole, course, u.at[lane]) {
      identical(result.at[lane], u_acceleration_at(@hole, course, u.at[lane]))
    }
  }

  (@twice_drive_slope * terms.drive - @carter_k * terms.delta) * u
    + (1.0 - @spin_squared * u) * terms.inertia
}

// The fraction in the frame dragging, in whichever of its two forms is regular.
inline fn Terms.fraction(self, u_rate: Row) -> Row {
  claim every lane in 0..lane_count {
    identical(
      result.at[lane],
      fraction_of(@drive.at[lane], @inertia.at[lane], @delta.at[lane], u_rate.at[lane]),
    )
  }

  u_rate.if_positive(@inertia, @drive - u_rate) / u_rate.if_positive(@drive + u_rate, @delta)
}

inline fn Bank.sweep(self, fraction: Row, x: Motion, y: Motion, z_rate: Row) -> Row {
  claim every lane in 0..lane_count {
    dragging = @hole.spin * (fraction.at[lane] - @energy.at[lane])
    sweep = Vec3 {
      x: x.rate.at[lane] - dragging * y.value.at[lane],
      y: y.rate.at[lane] + dragging * x.value.at[lane],
      z: z_rate.at[lane],
    }

    identical(result.at[lane], sweep.length())
  }

  dragging = @spin * (fraction - @energy)
  across = (x.rate - dragging * y.value).squared() + (y.rate + dragging * x.value).squared()
  (across + z_rate.squared()).sqrt()
}

// Tries a step in each of this bank's lanes, and settles the one that `partner` has tried. Returns
// the partner's lanes that are due to be judged.
//
// The order is chosen for speed. u and z depend on nothing else, so they go first, which leaves
// fewer rows to hold in registers. Each root and division comes well before its first use.
pub simd fn Bank.step(edit self, edit partner: Bank) -> LaneSet {
  // Both halves are the plain step's, to the last bit.
  claim every lane in 0..lane_count {
    if (old self).is_settled(lane) { @slot(lane).has_tried((old self).flight_in(lane)) }
  }

  claim partner.has_settled(old partner, result)

  size = @next_step_size
  var us = Stages {}, zs = Stages {}, root = partner.squared_error
  var fractions = [Row {}; stage_count], tensions = [Row {}; stage_count]
  for stage in 0..stage_count {
    invariant @follows(:u, us, stage) and @follows(:z, zs, stage)
    invariant every lane in 0..lane_count {
      identical(root.at[lane], roots_of(partner.squared_error.at[lane], stage / 2))
    }

    invariant @has_couplings(tensions, fractions, stage)

    (u, z) = (us.at(stage, @u, size), zs.at(stage, @z, size))
    proof {
      stage_is_plain(self, :u, us, stage)
      stage_is_plain(self, :z, zs, stage)
    }

    if stage % 2 == 1 { root = root.sqrt() }
    terms = if stage == 0 { @terms } else { @terms_at(u.value) }
    prove every lane in 0..lane_count {
      if @is_settled(lane) {
        terms.are_at(lane, @hole, @slot(lane).course, u.value.at[lane])
      }
    }

    tensions[stage] = @twice_flattening * z.value * z.value - @total_momentum_squared
    fractions[stage] = terms.fraction(u.rate)
    us.set(stage, u.rate, @u_acceleration(u.value, terms))
    zs.set(stage, z.rate, z.value * (tensions[stage] - @flattening))
  }

  (du, du_rate) = (Change(us.rates, size), Change(us.accelerations, size))
  (dz, dz_rate) = (Change(zs.rates, size), Change(zs.accelerations, size))

  var xs = Stages {}, ys = Stages {}, sweeps = [Row {}; stage_count]
  for stage in 0..stage_count {
    invariant @follows(:x, xs, stage) and @follows(:y, ys, stage)
    invariant @has_sweeps(sweeps, stage)

    (x, y) = (xs.at(stage, @x, size), ys.at(stage, @y, size))
    proof {
      stage_is_plain(self, :x, xs, stage)
      stage_is_plain(self, :y, ys, stage)
    }

    xs.set(stage, x.rate, x.value * tensions[stage])
    ys.set(stage, y.rate, y.value * tensions[stage])
    sweeps[stage] = @sweep(fractions[stage], x, y, zs.rates[stage])
  }

  (dx, dx_rate) = (Change(xs.rates, size), Change(xs.accelerations, size))
  (dy, dy_rate) = (Change(ys.rates, size), Change(ys.accelerations, size))
  dswept = Change(sweeps, size)
  proof {
    change_is_plain(self, :u, us)
    change_is_plain(self, :x, xs)
    change_is_plain(self, :y, ys)
    change_is_plain(self, :z, zs)
    swept_is_plain(self, sweeps)
  }

  total = sum_of_squares(du.error * @momentum, du_rate.error, dswept.error)
    + sum_of_squares(dx.error, dy.error, dz.error)
    + sum_of_squares(
      dx_rate.error * @per_momentum,
      dy_rate.error * @per_momentum,
      dz_rate.error * @per_momentum,
    )

  prove every lane in 0..lane_count {
    if @is_settled(lane) {
      identical(
        total.at[lane] * @per_allowed_error_squared.at[lane],
        @slot(lane).course.squared_error(step_of(@flight_in(lane)).1),
      )
    }
  }

  due = partner.settle_with(root)

  (next_u, scaled) = (@u.value + du.amount, total * @per_allowed_error_squared)
  error = Row.of(lane => {
    is_in_bounds = (next_u.at[lane] > 0.0) & (next_u.at[lane] <= @deepest_u.at[lane])
    if is_in_bounds { scaled.at[lane] } else { F64.infinity() }
  })

  prove every lane in 0..lane_count {
    if @is_settled(lane) { identical(error.at[lane], @flight_in(lane).try_step().1) }
  } by {
    unfold step_of(@flight_in(lane))
  }

  @squared_error = error
  accept(edit @u.value, du, error)
  accept(edit @u.rate, du_rate, error)
  accept(edit @x.value, dx, error)
  accept(edit @x.rate, dx_rate, error)
  accept(edit @y.value, dy, error)
  accept(edit @y.rate, dy_rate, error)
  accept(edit @z.value, dz, error)
  accept(edit @z.rate, dz_rate, error)
  accept(edit @swept, dswept, error)
  prove every lane in 0..lane_count {
    if (old self).is_settled(lane) {
      identical(@slot(lane).state, (old self).flight_in(lane).try_step().0)
    }
  } by {
    unfold step_of((old self).flight_in(lane))
  }

  due
}

inline fn accept(edit row: Row, change: Change, squared_error: Row) {
  claim every lane in 0..lane_count {
    before = (old row).at[lane]
    identical(
      row.at[lane],
      if squared_error.at[lane] <= 1.0 { before + change.amount.at[lane] } else { before },
    )
  }

  moved = row + change.amount
  row = Row.of(lane => if squared_error.at[lane] <= 1.0 { moved.at[lane] } else { row.at[lane] })
}

// Settles a step, for a bank whose partner has nothing to try.
pub simd fn Bank.settle(edit self) -> LaneSet {
  claim @has_settled(old self, result)

  @settle_with(@squared_error.sqrt().sqrt().sqrt())
}

// `root` is the eighth root of the squared error.
inline fn Bank.settle_with(edit self, root: Row) -> LaneSet {
  proved require every lane in 0..lane_count {
    identical(root.at[lane], roots_of(@squared_error.at[lane], 3))
  }

  claim @has_settled(old self, result)

  ideal_growth = Row.all(0.85) / root
  room = @u.rate.if_positive((@horizon_u - @u.value) * 0.98 + horizon_margin, @u.value * 0.98)
  longest = room / @u.rate.abs()
  @terms = @terms_at(@u.value)
  @measure_drift()
  @step_size = @next_step_size * ideal_growth.larger(Row.all(0.2)).smaller(Row.all(4.0))
  @next_step_size = longest.smaller(@step_size)
  @clock += 1

  // This ties the rows above to the one-lane version, which the lemmas are about.
  prove every lane in 0..lane_count {
    if (old self).has_derived_terms(lane) {
      identical(@slot(lane), (old self).slot(lane).settled(@hole, root.at[lane]))
    }
  }

  due = @due_lanes()
  proof settling_is_plain(old self, self, due)
  due
}

// A flight ends as soon as a drift isn't a number, so only the new drift can be one that isn't.
inline fn Bank.measure_drift(edit self) {
  claim every lane in 0..lane_count {
    before = (old self).slot(lane)
    identical(@slot(lane), Slot { ..before, drift: before.measured_drift() })
  }

  drive_squared = @terms.drive.squared()
  implied = @u.rate.squared() + @terms.delta * @terms.inertia
  energy_drift = (implied - drive_squared).abs() / (drive_squared * 2.0)

  about_x = @y.value * @z.rate - @z.value * @y.rate
  about_y = @z.value * @x.rate - @x.value * @z.rate
  about_z = @x.value * @y.rate - @y.value * @x.rate
  carter = about_x.squared() + about_y.squared() + @flattening * @z.value * @z.value
  @angular_momentum_drift =
    @angular_momentum_drift.larger((about_z - @angular_momentum).abs() * @per_momentum)
  @carter_drift = @carter_drift.larger((carter - @carter).abs() * @per_momentum_squared)
  @energy_drift = @energy_drift.larger(energy_drift)
}

// The lanes that are due to be judged. This ends no path, but has to include every one that
// `fate.judge` would end, and should include those that are stalling. It may have others too.
inline fn Bank.due_lanes(self) -> LaneSet {
  claim every lane in 0..lane_count { has_bit(result, lane) == @slot(lane).is_due(@hole, @limits) }

  too_early = @clock - @max_steps
  var clear: LaneSet = 0
  for lane in 0..lane_count {
    invariant every other in 0..lane_count {
      has_bit(clear, other) == (other < lane and @slot(other).is_clear(@hole, @limits))
    }

    is_clear = (@energy_drift.at[lane] <= @tolerance.at[lane])
      & (@angular_momentum_drift.at[lane] <= @tolerance.at[lane])
      & (@carter_drift.at[lane] <= @tolerance.at[lane])
      & (@u.value.at[lane] < @horizon_u.at[lane])
      & (@u.value.at[lane] > @outer_alarm_u.at[lane])
      & ((@swept.at[lane] < @least_bound_sweep.at[lane]) | (@can_be_bound.at[lane] == 0.0))
      & (@started[lane] > too_early)
    clear |= if is_clear { only(lane) } else { 0 }
  }

  // In the loop above, this would slow a survey that has no escape radius by 2%.
  if @escape_radius_u is some(u) { ~clear | @leaving_beyond(u) } else { ~clear }
}

inline fn Bank.leaving_beyond(self, u: F64) -> LaneSet {
  claim every lane in 0..lane_count { has_bit(result, lane) == @slot(lane).is_leaving_beyond(u) }

  var leaving: LaneSet = 0
  for lane in 0..lane_count {
    invariant every other in 0..lane_count {
      has_bit(leaving, other) == (other < lane and @slot(other).is_leaving_beyond(u))
    }

    is_leaving = (@energy.at[lane] >= @rest_mass.at[lane])
      & (@u.rate.at[lane] < 0.0)
      & (@u.value.at[lane] <= u)
    leaving |= if is_leaving { only(lane) } else { 0 }
  }

  leaving
}
