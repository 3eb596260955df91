// A slow, textbook integrator for the tests, which calls none of the program's code. It uses other
// coordinates (Cartesian Kerr-Schild), other equations (Hamilton's, with the force found by finite
// differences) and another method (classical Runge-Kutta), and knows nothing of Carter's constant.
import math { tau }
import vectors { Vec3 }
import ./fate { Outcome }
import ./launch { Launch }

fn vec(x: F64, y: F64, z: F64) -> Vec3<F64> { Vec3 { x, y, z } }

// A four-momentum, with its index down. `energy` is minus its time part.
data Momentum { energy: F64, space: Vec3<F64> }
Momentum is vector

data Phase { position: Vec3<F64>, momentum: Momentum }
Phase is vector

// The metric is flat space's plus `strength` times the square of the null covector (1, bearing).
data Metric { radius: F64, strength: F64, bearing: Vec3<F64> }

fn Metric.new(spin: F64, at: Vec3<F64>) -> Metric {
  half = (at.length_squared() - spin * spin) / 2.0
  r = (half + (half * half + spin * spin * at.z * at.z).sqrt()).sqrt()
  ring = r * r + spin * spin
  Metric {
    radius: r,
    strength: 2.0 * r * r * r / (r * r * r * r + spin * spin * at.z * at.z),
    bearing: vec((r * at.x + spin * at.y) / ring, (r * at.y - spin * at.x) / ring, at.z / r),
  }
}

fn Metric.bending(self, p: Momentum) -> F64 {
  along = p.energy + @bearing.dot(p.space)
  @strength * along * along
}

fn Metric.unit(self, p: Momentum) -> Momentum {
  p / (p.space.length_squared() - p.energy * p.energy - @bending(p)).abs().sqrt()
}

fn Metric.lowered(self, direction: Vec3<F64>) -> Momentum {
  along = @strength * @bearing.dot(direction)
  Momentum { energy: -along, space: direction + @bearing * along }
}

// The hovering observer moves at right angles to the surfaces of constant Boyer-Lindquist time.
fn first_phase(spin: F64, launch: Launch) -> Phase {
  r = launch.source.radius
  (sine, cosine) =
    (launch.source.inclination.to_radians().sin(), launch.source.inclination.to_radians().cos())
  position = vec(r * sine, spin * sine, r * cosine)
  metric = Metric(spin, position)
  radius_gradient = vec(r * position.x, r * position.y, (r * r + spin * spin) * cosine)
    / (r * r + (spin * cosine).powi(2))
  time_lag = 2.0 * r / (r * r - 2.0 * r + spin * spin)

  observer = metric.unit(Momentum { energy: 1.0, space: radius_gradient * time_lag })
  inward = metric.unit(Momentum { energy: 0.0, space: -radius_gradient })
  north = metric.unit(metric.lowered(vec(-r * cosine, -spin * cosine, r * sine)))
  west = metric.unit(metric.lowered(vec(spin, -r, 0.0)))

  degrees = launch.aim.x.hypot(launch.aim.y)
  var heading = inward * degrees.to_radians().cos()
  if degrees > 0.0 {
    heading += (west * launch.aim.x + north * launch.aim.y) * (degrees.to_radians().sin() / degrees)
  }

  Phase { position, momentum: observer + heading * launch.source.speed }
}

fn bending_across(spin: F64, phase: Phase, offset: Vec3<F64>) -> F64 {
  Metric(spin, phase.position + offset).bending(phase.momentum)
    - Metric(spin, phase.position - offset).bending(phase.momentum)
}

// Half the bending's slope. A two-point difference is too rough near an extreme hole's horizon.
fn force_along(spin: F64, phase: Phase, axis: Vec3<F64>) -> F64 {
  nudge = 5e-5 * phase.position.length()
  near = bending_across(spin, phase, axis * nudge)
  far = bending_across(spin, phase, axis * (2.0 * nudge))
  (8.0 * near - far) / (24.0 * nudge)
}

fn flow(spin: F64, phase: Phase) -> Phase {
  (metric, p) = (Metric(spin, phase.position), phase.momentum)
  force = vec(
    force_along(spin, phase, vec(1.0, 0.0, 0.0)),
    force_along(spin, phase, vec(0.0, 1.0, 0.0)),
    force_along(spin, phase, vec(0.0, 0.0, 1.0)),
  )

  Phase {
    position: p.space
      - metric.bearing * (metric.strength * (p.energy + metric.bearing.dot(p.space))),
    momentum: Momentum { energy: 0.0, space: force },
  }
}

// Returns the outcome and the number of turns, giving up after `max_turns`.
pub fn follow(
  spin: F64,
  launch: Launch,
  max_turns: F64,
  escape_radius: F64 = F64.infinity(),
) -> (Outcome, F64) {
  horizon = 1.0 + (1.0 - spin * spin).sqrt()
  var phase = first_phase(spin, launch), turns = 0.0
  can_get_away = phase.momentum.energy >= (1.0 - launch.source.speed.powi(2)).sqrt()
  loop {
    here = Metric(spin, phase.position)
    if here.radius < horizon + 1e-9 { return (:captured, turns) }
    if can_get_away and here.radius > 1e6 * launch.source.radius { return (:escaped, turns) }
    if not turns <= max_turns { return (:unfinished, turns) }

    k1 = flow(spin, phase)
    stride = here.radius * min(0.003 * here.radius.sqrt(), 0.05)
    speed = k1.position.length() + 1.0 / here.radius.sqrt()
    nudge = 1e-4 * stride / speed
    climb = (Metric(spin, phase.position + k1.position * nudge).radius - here.radius) / nudge
    if can_get_away and here.radius >= escape_radius and climb > 0.0 { return (:escaped, turns) }

    size = min(stride / speed, 0.5 * (here.radius - horizon) / climb.abs())
    k2 = flow(spin, phase + k1 * (size / 2.0))
    k3 = flow(spin, phase + k2 * (size / 2.0))
    k4 = flow(spin, phase + k3 * size)
    phase += (k1 + k2 * 2.0 + k3 * 2.0 + k4) * (size / 6.0)
    turns += (Metric(spin, phase.position).bearing - here.bearing).length() / tau
  }
}
