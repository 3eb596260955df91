// The words for the bank's claims, which tie each lane to a plain flight.
part of bank

// All that one lane holds.
pub spec data Slot {
  course: Course,
  derived: Derived,
  state: State,
  step_size: F64,
  drift: Drift,
  steps: Int,
  squared_error: F64,
  next_step_size: F64,
  drive: F64,
  inertia: F64,
  delta: F64,
}

// What follows from a flight's course.
pub spec data Derived {
  drive_slope: F64,
  twice_drive_slope: F64,
  mass_squared: F64,
  carter_k: F64,
  flattening: F64,
  twice_flattening: F64,
  total_momentum_squared: F64,
  per_momentum_squared: F64,
  per_allowed_error_squared: F64,
  outer_alarm_u: F64,
}

pub spec fn Bank.slot(self, lane: Lane) -> Slot {
  Slot {
    course: Course {
      constants: Constants {
        rest_mass: @rest_mass.at[lane],
        energy: @energy.at[lane],
        angular_momentum: @angular_momentum.at[lane],
        carter: @carter.at[lane],
      },
      start_u: @start_u.at[lane],
      momentum: @momentum.at[lane],
      per_momentum: @per_momentum.at[lane],
      per_allowed_error: @per_allowed_error.at[lane],
      can_be_bound: @can_be_bound.at[lane] != 0.0,
    },
    derived: Derived {
      drive_slope: @drive_slope.at[lane],
      twice_drive_slope: @twice_drive_slope.at[lane],
      mass_squared: @mass_squared.at[lane],
      carter_k: @carter_k.at[lane],
      flattening: @flattening.at[lane],
      twice_flattening: @twice_flattening.at[lane],
      total_momentum_squared: @total_momentum_squared.at[lane],
      per_momentum_squared: @per_momentum_squared.at[lane],
      per_allowed_error_squared: @per_allowed_error_squared.at[lane],
      outer_alarm_u: @outer_alarm_u.at[lane],
    },
    state: State {
      u: @u.value.at[lane],
      u_rate: @u.rate.at[lane],
      bearing: Vec3 { x: @x.value.at[lane], y: @y.value.at[lane], z: @z.value.at[lane] },
      bearing_rate: Vec3 { x: @x.rate.at[lane], y: @y.rate.at[lane], z: @z.rate.at[lane] },
      swept: @swept.at[lane],
    },
    step_size: @step_size.at[lane],
    drift: Drift {
      energy: @energy_drift.at[lane],
      angular_momentum: @angular_momentum_drift.at[lane],
      carter: @carter_drift.at[lane],
    },
    steps: @clock - @started[lane],
    squared_error: @squared_error.at[lane],
    next_step_size: @next_step_size.at[lane],
    drive: @terms.drive.at[lane],
    inertia: @terms.inertia.at[lane],
    delta: @terms.delta.at[lane],
  }
}

pub spec fn Bank.differs_only_in(self, lane: Lane, before: Bank) -> Bool {
  every other in 0..lane_count { other == lane or identical(@slot(other), before.slot(other)) }
}

spec fn derived_from(hole: Hole, course: Course) -> Derived {
  Constants { rest_mass, energy, angular_momentum, carter } = course.constants
  radial = Radial(hole, course.constants)
  Derived {
    drive_slope: radial.drive_slope,
    twice_drive_slope: 2.0 * radial.drive_slope,
    mass_squared: radial.mass_squared,
    carter_k: radial.carter_k,
    flattening: hole.flattening(rest_mass, energy),
    twice_flattening: 2.0 * hole.flattening(rest_mass, energy),
    total_momentum_squared: carter + angular_momentum * angular_momentum,
    per_momentum_squared: course.per_momentum * course.per_momentum,
    per_allowed_error_squared: course.per_allowed_error * course.per_allowed_error,
    outer_alarm_u: outer_alarm_u(course),
  }
}

// The lane has this flight's course and progress.
pub spec fn Slot.shows(self, flight: Flight) -> Bool {
  identical(@course, flight.course)
    and identical(@state, flight.progress.state)
    and identical(@step_size, flight.progress.step_size)
    and identical(@drift, flight.progress.drift)
    and @steps == flight.progress.steps
}

// So does every term that the lane has worked out ahead. That only leaves `squared_error`, which a
// step writes before it reads.
pub spec fn Slot.holds(self, flight: Flight) -> Bool {
  (radial, u) = (Radial(flight.hole, flight.course.constants), flight.progress.state.u)
  @shows(flight)
    and identical(@derived, derived_from(flight.hole, flight.course))
    and identical(@next_step_size, flight.next_step_size())
    and identical(@drive, radial.drive(u))
    and identical(@inertia, radial.inertia(u))
    and identical(@delta, flight.hole.delta(u))
}

// The lane is halfway through this flight's next step.
pub spec fn Slot.has_tried(self, flight: Flight) -> Bool {
  (state, squared_error) = flight.try_step()
  identical(@course, flight.course)
    and identical(@derived, derived_from(flight.hole, flight.course))
    and identical(@next_step_size, flight.next_step_size())
    and identical(@drift, flight.progress.drift)
    and @steps == flight.progress.steps
    and identical(@squared_error, squared_error)
    and identical(@state, state)
}

// The flight that a lane shows.
pub spec fn Bank.flight_in(self, lane: Lane) -> Flight { @slot(lane).flight(@hole) }

pub spec fn Slot.flight(self, hole: Hole) -> Flight {
  Slot { course, state, step_size, drift, steps, .. } = self
  progress = Progress {
    state,
    step_size,
    drift,
    steps: max(min(steps, Int.max_value()), Int.min_value()),
  }

  Flight { hole, course, progress }
}

pub spec fn Bank.is_settled(self, lane: Lane) -> Bool { @slot(lane).holds(@flight_in(lane)) }

// Each lane that was halfway through a flight's step in `before` now holds what the plain step
// makes of that flight. If the flight has ended, its lane is in `due`.
pub spec fn Bank.has_settled(self, before: Bank, due: LaneSet) -> Bool {
  every lane in 0..lane_count {
    every flight: Flight {
      if before.slot(lane).has_tried(flight) and is_under_way(flight, @hole, @limits) {
        next = Flight { ..flight, progress: flight.advance() }
        @slot(lane).holds(next) and (has_bit(due, lane) or ending(next, @limits) is none)
      }
    }
  }
}

pub spec fn is_under_way(flight: Flight, hole: Hole, limits: Limits) -> Bool {
  identical(flight.hole, hole) and flight.course.has_scale() and ending(flight, limits) is none
}
