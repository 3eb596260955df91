// The elements of a trapped particle's exact orbit. They follow from its launch, and owe nothing to
// the integrator.
//
// In Mino time the radial and polar motions are independent, and the rates of time and longitude
// are each a radial part plus a polar part. So a long-run mean is the sum of two means, each over
// one swing of its own motion, as in Drasco and Hughes (2004).
import math { pi, tau }
import ./kerr { Constants, Hole, Radial }
import ./launch { Launch }
import ./potential { Potential, Roots }

// README.md defines these. Lengths and times are in the unit of the mass, and angles in degrees.
pub data Elements {
  periapsis: F64,
  apoapsis: F64,
  eccentricity: F64,
  tilt: F64,
  period: F64,
  periapsis_shift: F64,
  node_shift: F64,
}

pub fn Elements.new(hole: Hole, launch: Launch) -> Elements {
  departure = launch.departure(hole)
  roots = Potential(hole, departure).roots()
  radial = radial_swing(hole, departure.constants, roots)
  (polar, tilt) = polar_swing(hole, departure.constants)
  polar_swings = radial.mino_time / polar.mino_time  // In one radial period.
  Elements {
    periapsis: hole.mass / roots.periapsis,
    apoapsis: hole.mass / roots.apoapsis,
    eccentricity: (roots.periapsis - roots.apoapsis) / (roots.periapsis + roots.apoapsis),
    tilt: tilt.to_degrees(),
    period: hole.mass * (radial.time + polar.time * polar_swings),
    periapsis_shift: 360.0 * (polar_swings - 1.0),
    node_shift: (radial.node + polar.node * polar_swings).to_degrees(),
  }
}

// What one motion adds to each of these, there and back. `node` is the longitude in radians, less
// the whole turn that goes with each polar swing.
data Swing { mino_time: F64 = 0.0, time: F64 = 0.0, node: F64 = 0.0 }

Swing is vector

// The trapezoid rule's error is then about exp(-π² / spacing), or 2e-11.
const spacing = 0.4
const spacing_ratio = spacing.exp()

// The share of a swing that's left out at each turning point.
const tail = 1e-11

// This integrates over the logarithm of `ratio`, where ratio² is how far u is from the apoapsis
// over how far it is from the periapsis. Every pole and root is then π/2 from the real line, so one
// spacing suits any orbit, however near it comes to escape, capture or the horizon. The closed
// forms would need special cases for those, and for a spin of 1.
fn radial_swing(hole: Hole, constants: Constants, roots: Roots) -> Swing {
  Roots { apoapsis, periapsis, past_barrier } = roots
  (radial, spin_squared) = (Radial(hole, constants), hole.spin * hole.spin)

  // The potential is the product of the distances to those roots and `rest - rest_slope * u`.
  rest_slope = spin_squared * constants.carter
  rest = 2.0 * radial.carter_k - rest_slope * (apoapsis + periapsis + past_barrier)
  (outer_gap, inner_gap) = (past_barrier - apoapsis, past_barrier - periapsis)

  var swing = Swing {}, ratio = tail * (apoapsis / periapsis).sqrt()
  last_ratio = (outer_gap / inner_gap).sqrt() / tail
  while 0.0 < ratio < last_ratio {
    outward = 1.0 / (1.0 + ratio * ratio)
    inward = ratio * ratio * outward
    u = apoapsis * outward + periapsis * inward
    gap = outer_gap * outward + inner_gap * inward
    mino_time = 4.0 * spacing * ratio * outward / (gap * (rest - rest_slope * u)).sqrt()
    dilation = radial.drive(u) / hole.delta(u)
    swing += Swing {
      mino_time,
      time: mino_time / u / u * (1.0 + spin_squared * u * u) * dilation,
      node: mino_time * hole.spin * (dilation - constants.energy),
    }

    ratio *= spacing_ratio
  }

  swing
}

// The polar motion is so nearly a sine wave that a few samples of a quarter of it give every digit.
const squared_sines = List.filled_by(6, at => ((F64(at) + 0.5) * pi / 12.0).sin().powi(2))

// Also returns the tilt, in radians. With z as the sine of the latitude, the polar equation is
// z_rate² = (highest - z²) * (stiffness - flattening * z²).
fn polar_swing(hole: Hole, constants: Constants) -> (Swing, F64) {
  Constants { rest_mass, energy, angular_momentum, carter } = constants
  (flattening, total) = (hole.flattening(rest_mass, energy), hole.polar_stiffness(constants))
  stiffness = total * (0.5 + (0.25 - flattening / total * (carter / total)).sqrt())
  highest = carter / stiffness
  pace_at_pole = (stiffness - flattening).sqrt()

  var swing = Swing {}
  for squared_sine in squared_sines {
    z_squared = highest * squared_sine
    pace = (stiffness - flattening * z_squared).sqrt()
    mino_time = tau / F64(squared_sines.size) / pace

    // Taking the whole turn out of the longitude leaves a rate that's regular at the poles.
    swing += Swing {
      mino_time,
      time: mino_time * hole.spin * (angular_momentum - hole.spin * energy * (1.0 - z_squared)),
      node: -mino_time * angular_momentum * flattening / (pace_at_pole * (pace + pace_at_pole)),
    }
  }

  (swing, highest.sqrt().atan2(angular_momentum / pace_at_pole))
}
