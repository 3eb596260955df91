// Why a lane's step is the plain one. These only guide the prover, so a reader can skip them.
part of bank

spec type Coordinate = u | x | y | z

spec fn Coordinate.of(self, state: State) -> (F64, F64) {
  match self {
    :u => (state.u, state.u_rate)
    :x => (state.bearing.x, state.bearing_rate.x)
    :y => (state.bearing.y, state.bearing_rate.y)
    :z => (state.bearing.z, state.bearing_rate.z)
  }
}

spec fn slopes_of(flight: Flight) -> [State; stage_count] {
  opaque
  flight.slopes(flight.next_step_size())
}

// Where the plain step has a coordinate and its rate at a stage.
spec fn Coordinate.at(self, flight: Flight, stage: Stage) -> (F64, F64) {
  opaque
  (start, size, k) = (@of(flight.progress.state), flight.next_step_size(), slopes_of(flight))
  (a, b, c, d, e, f) = (@of(k[0]), @of(k[1]), @of(k[2]), @of(k[3]), @of(k[4]), @of(k[5]))
  (
    value_at(stage, start.0, [a.0, b.0, c.0, d.0, e.0, f.0], size),
    value_at(stage, start.1, [a.1, b.1, c.1, d.1, e.1, f.1], size),
  )
}

spec fn state_at(flight: Flight, stage: Stage) -> State {
  (u, x) = (Coordinate.u.at(flight, stage), Coordinate.x.at(flight, stage))
  (y, z) = (Coordinate.y.at(flight, stage), Coordinate.z.at(flight, stage))
  State {
    u: u.0,
    u_rate: u.1,
    bearing: Vec3 { x: x.0, y: y.0, z: z.0 },
    bearing_rate: Vec3 { x: x.1, y: y.1, z: z.1 },
    swept: 0.0,  // No rate depends on it.
  }
}

spec fn is_rate_at_stage(flight: Flight, stage: Stage) -> Bool {
  rates = kerr.rates(flight.hole, flight.course.constants, state_at(flight, stage))
  identical(slopes_of(flight)[stage], rates)
}

proof fn slope_is_rate_at_stage(flight: Flight, stage: Stage) {
  claim is_rate_at_stage(flight, stage) by {
    unfold Coordinate.u.at(flight, stage)
    unfold Coordinate.x.at(flight, stage)
    unfold Coordinate.y.at(flight, stage)
    unfold Coordinate.z.at(flight, stage)
  }
}

// In each settled lane, a coordinate's first `count` stages are the plain step's.
spec fn Bank.follows(self, coordinate: Coordinate, stages: Stages, count: Int) -> Bool {
  every lane in 0..lane_count {
    every stage in 0..min(count, stage_count) {
      (rate, acceleration) = coordinate.of(slopes_of(@flight_in(lane))[stage])
      if @is_settled(lane) {
        identical(stages.rates[stage].at[lane], rate)
          and identical(stages.accelerations[stage].at[lane], acceleration)
      }
    }
  }
}

// So are the terms by which u and z affect the other coordinates.
spec fn Bank.has_couplings(
  self,
  tensions: [Row; stage_count],
  fractions: [Row; stage_count],
  count: Int,
) -> Bool {
  every lane in 0..lane_count {
    every stage in 0..min(count, stage_count) {
      if @is_settled(lane) {
        identical(tensions[stage].at[lane], tension_at(@flight_in(lane), stage))
          and identical(fractions[stage].at[lane], fraction_at(@flight_in(lane), stage))
      }
    }
  }
}

spec fn tension_at(flight: Flight, stage: Stage) -> F64 {
  (derived, z) = (derived_from(flight.hole, flight.course), state_at(flight, stage).bearing.z)
  derived.twice_flattening * z * z - derived.total_momentum_squared
}

spec fn fraction_at(flight: Flight, stage: Stage) -> F64 {
  State { u, u_rate, .. } = state_at(flight, stage)
  radial = Radial(flight.hole, flight.course.constants)
  if u_rate > 0.0 {
    radial.inertia(u) / (radial.drive(u) + u_rate)
  } else {
    (radial.drive(u) - u_rate) / flight.hole.delta(u)
  }
}

spec fn Bank.has_sweeps(self, sweeps: [Row; stage_count], count: Int) -> Bool {
  every lane in 0..lane_count {
    every stage in 0..min(count, stage_count) {
      if @is_settled(lane) {
        identical(sweeps[stage].at[lane], slopes_of(@flight_in(lane))[stage].swept)
      }
    }
  }
}

proof fn stage_is_plain(bank: Bank, coordinate: Coordinate, stages: Stages, stage: Stage) {
  require bank.follows(coordinate, stages, stage)

  spec start = match coordinate {
    :u => bank.u
    :x => bank.x
    :y => bank.y
    :z => bank.z
  }

  spec motion = stages.at(stage, start, bank.next_step_size)
  claim every lane in 0..lane_count {
    (value, rate) = coordinate.at(bank.flight_in(lane), stage)
    if bank.is_settled(lane) {
      identical(motion.value.at[lane], value) and identical(motion.rate.at[lane], rate)
    }
  }

  claim every lane in 0..lane_count { is_rate_at_stage(bank.flight_in(lane), stage) } by {
    slope_is_rate_at_stage(bank.flight_in(lane), stage)
  }
}

spec fn Bank.has_derived_terms(self, lane: Lane) -> Bool {
  identical(@slot(lane).derived, derived_from(@hole, @slot(lane).course))
}

spec fn Terms.are_at(self, lane: Lane, hole: Hole, course: Course, u: F64) -> Bool {
  radial = Radial(hole, course.constants)
  identical(@drive.at[lane], radial.drive(u))
    and identical(@inertia.at[lane], radial.inertia(u))
    and identical(@delta.at[lane], hole.delta(u))
}

spec fn u_acceleration_at(hole: Hole, course: Course, u: F64) -> F64 {
  zero = Vec3 { x: 0.0, y: 0.0, z: 0.0 }
  state = State { u, u_rate: 0.0, bearing: zero, bearing_rate: zero, swept: 0.0 }
  kerr.rates(hole, course.constants, state).u_rate
}

spec fn fraction_of(drive: F64, inertia: F64, delta: F64, u_rate: F64) -> F64 {
  if u_rate > 0.0 { inertia / (drive + u_rate) } else { (drive - u_rate) / delta }
}

spec fn step_of(flight: Flight) -> (State, State) {
  opaque
  flight.cash_karp(flight.next_step_size())
}

spec fn leads(change: Change, lane: Lane, from: F64, to: F64, error: F64) -> Bool {
  identical(from + change.amount.at[lane], to) and identical(change.error.at[lane], error)
}

proof fn change_is_plain(bank: Bank, coordinate: Coordinate, stages: Stages) {
  require bank.follows(coordinate, stages, stage_count)
  claim every lane in 0..lane_count {
    flight = bank.flight_in(lane)
    from = coordinate.of(flight.progress.state)
    (to, error) = (coordinate.of(step_of(flight).0), coordinate.of(step_of(flight).1))
    if bank.is_settled(lane) {
      leads(Change(stages.rates, bank.next_step_size), lane, from.0, to.0, error.0)
        and leads(Change(stages.accelerations, bank.next_step_size), lane, from.1, to.1, error.1)
    }
  } by {
    unfold step_of(bank.flight_in(lane))
  }
}

proof fn swept_is_plain(bank: Bank, sweeps: [Row; stage_count]) {
  require bank.has_sweeps(sweeps, stage_count)
  claim every lane in 0..lane_count {
    (to, error) = step_of(bank.flight_in(lane))
    if bank.is_settled(lane) {
      leads(Change(sweeps, bank.next_step_size), lane, bank.swept.at[lane], to.swept, error.swept)
    }
  }
}

spec fn larger(a: F64, b: F64) -> F64 {
  if a > b { a } else { b }
}

spec fn Slot.measured_drift(self) -> Drift {
  Course { constants, per_momentum, .. } = @course
  (about, z) = (@state.bearing.cross(@state.bearing_rate), @state.bearing.z)
  carter = about.x * about.x + about.y * about.y + @derived.flattening * z * z
  implied = @state.u_rate * @state.u_rate + @delta * @inertia
  Drift {
    energy: larger(@drift.energy, (implied - @drive * @drive).abs() / (2.0 * (@drive * @drive))),
    angular_momentum: larger(
      @drift.angular_momentum,
      (about.z - constants.angular_momentum).abs() * per_momentum,
    ),
    carter: larger(
      @drift.carter,
      (carter - constants.carter).abs() * @derived.per_momentum_squared,
    ),
  }
}

spec fn Slot.is_clear(self, hole: Hole, limits: Limits) -> Bool {
  @drift.is_within(limits.tolerance)
    and @derived.outer_alarm_u < @state.u < hole.horizon_u
    and (@state.swept < least_bound_sweep(limits) or not @course.can_be_bound)
    and @steps < limits.max_steps
}

spec fn Slot.is_due(self, hole: Hole, limits: Limits) -> Bool {
  not @is_clear(hole, limits)
    or (escape_radius_u(hole, limits) is some(u) and @is_leaving_beyond(u))
}

spec fn Slot.is_leaving_beyond(self, u: F64) -> Bool { is_leaving_beyond(@course, @state, u) }

spec fn smaller(a: F64, b: F64) -> F64 {
  if a < b { a } else { b }
}

// What `settle_with` does to one lane.
spec fn Slot.settled(self, hole: Hole, root: F64) -> Slot {
  State { u, u_rate, .. } = @state
  radial = Radial(hole, @course.constants)
  moved = Slot { ..self, drive: radial.drive(u), inertia: radial.inertia(u), delta: hole.delta(u) }
  room = if u_rate > 0.0 { (hole.horizon_u - u) * 0.98 + horizon_margin } else { u * 0.98 }
  step_size = @next_step_size * smaller(larger(0.85 / root, 0.2), 4.0)
  Slot {
    ..moved,
    drift: moved.measured_drift(),
    step_size,
    next_step_size: smaller(room / u_rate.abs(), step_size),
    steps: @steps + 1,
  }
}

proof fn drift_has_no_sign(hole: Hole, course: Course, state: State) {
  require course.has_scale()

  spec drift = kerr.drift(hole, course.constants, state, course.per_momentum)
  claim not identical(drift.energy, -0.0)
  claim not identical(drift.angular_momentum, -0.0)
  claim not identical(drift.carter, -0.0)

  drive = Radial(hole, course.constants).drive(state.u)
  ratios_have_no_sign(drive, course.per_momentum)
}

proof fn ratios_have_no_sign(drive: F64, scale: F64) {
  require not scale < 0.0 and not identical(scale, -0.0)
  claim every error: F64 { not identical(error.abs() / (2.0 * (drive * drive)), -0.0) }
  claim every error: F64 { not identical(error.abs() * scale, -0.0) }
  claim every error: F64 { not identical(error.abs() * (scale * scale), -0.0) }
}

proof fn settling_advances(slot: Slot, flight: Flight, tolerance: F64) {
  require slot.has_tried(flight),
    flight.course.has_scale(),
    flight.progress.drift.is_within(tolerance),
    flight.progress.steps < Int.max_value()
  claim slot.settled(flight.hole, slot.squared_error.sqrt().sqrt().sqrt())
    .holds(Flight { ..flight, progress: flight.advance() })

  // A lane's `larger` only differs from `max` if the old drift isn't a number or the new one is -0.
  drift_has_no_sign(flight.hole, flight.course, slot.state)
  settled = slot.settled(flight.hole, slot.squared_error.sqrt().sqrt().sqrt())
  prove identical(settled.drift, flight.advance().drift)
  prove identical(settled.step_size, flight.advance().step_size)
}

spec fn roots_of(number: F64, count: Int) -> F64 {
  match count {
    0 => number
    1 => number.sqrt()
    2 => number.sqrt().sqrt()
    else => number.sqrt().sqrt().sqrt()
  }
}

proof fn short_sweep_makes_too_few_orbits(limits: Limits, swept: F64) {
  claim if limits.bound is some(orbits) and swept < least_bound_sweep(limits) {
    not swept / tau >= F64(orbits)
  }
}

proof fn settling_is_plain(before: Bank, bank: Bank, due: LaneSet) {
  require identical(bank.hole, before.hole)
  require every lane in 0..lane_count {
    slot = before.slot(lane)
    if before.has_derived_terms(lane) {
      identical(bank.slot(lane), slot.settled(bank.hole, roots_of(slot.squared_error, 3)))
    }
  }

  require every lane in 0..lane_count {
    has_bit(due, lane) == bank.slot(lane).is_due(bank.hole, bank.limits)
  }

  claim bank.has_settled(before, due)

  prove every lane in 0..lane_count {
    swept = bank.slot(lane).state.swept
    if bank.limits.bound is some(orbits) and swept < least_bound_sweep(bank.limits) {
      not swept / tau >= F64(orbits)
    }
  } by {
    short_sweep_makes_too_few_orbits(bank.limits, bank.slot(lane).state.swept)
  }

  prove every lane in 0..lane_count {
    every flight: Flight {
      if before.slot(lane).has_tried(flight) and is_under_way(flight, bank.hole, bank.limits) {
        bank.slot(lane).holds(Flight { ..flight, progress: flight.advance() })
      }
    }
  } by {
    settling_advances(before.slot(lane), flight, bank.limits.tolerance)
  }
}
