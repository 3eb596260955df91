import random
import ./flight { Flight, Limits }
import ./launch { Aim, Source }
import ./potential { is_trapped }
import ./samples { any_far_particle, any_hole, any_orbiter, equatorial }

fn expect_near(found: F64, exact: F64) { expect found.is_near(exact, 1e-6 * max(exact.abs(), 1.0)) }

test "a circular orbit in the equator has the textbook's epicyclic frequencies" {
  (spin, radius) =
    each((0.0, 6.001), (0.0, 10.0), (0.9, 3.0), (-0.9, 9.0), (1.0, 1.001), (1.0, 1e4))
  (root, sense) = (radius.sqrt(), each(1.0, -1.0))
  speed = (radius * radius - 2.0 * spin * root + spin * spin)
    / ((radius * root + spin) * ((radius - 1.0).powi(2) - (1.0 - spin * spin)).sqrt())
  found = Elements(Hole(sense * spin), equatorial(radius, -90.0 * sense, speed: speed))

  // Each is a share of the frequency in longitude.
  (dragging, bulge) = (spin / (radius * root), (spin / radius).powi(2))
  radial = (1.0 - 6.0 / radius + 8.0 * dragging - 3.0 * bulge).sqrt()
  polar = (1.0 - 4.0 * dragging + 3.0 * bulge).sqrt()
  expect_near(found.periapsis, radius)
  expect_near(found.apoapsis, radius)
  expect_near(found.eccentricity, 0.0)
  expect_near(found.tilt, 90.0 - 90.0 * sense)
  expect_near(found.period, tau * (radius * root + spin) / radial)
  expect_near(found.periapsis_shift, 360.0 * (polar / radial - 1.0))
  expect_near(found.node_shift, 360.0 * sense * (1.0 - polar) / radial)
}

test "from any distance, a far orbit is Kepler's" (seed: u64) {
  var rng = random.new(seed)
  (hole, shortfall) = (any_hole(edit rng), each(0.6, 0.1, 0.01))
  source = any_far_particle(edit rng, -shortfall).source
  found = Elements(hole, Launch { source, aim: Aim { x: -90.0, y: 0.0 } })

  axis = source.radius / (2.0 * shortfall * (2.0 - shortfall))
  expect_near(found.periapsis, min(source.radius, 2.0 * axis - source.radius))
  expect_near(found.apoapsis, max(source.radius, 2.0 * axis - source.radius))
  expect_near(found.tilt, (90.0 - source.inclination).abs())
  expect_near(found.period, tau * axis * axis.sqrt())
  expect_near(found.periapsis_shift, 0.0)
  expect_near(found.node_shift, 0.0)
}

test "a polar orbit's node shifts as its neighbors' do on either side" {
  source = Source { radius: 12.0, inclination: each(0.0, 60.0, 180.0), speed: 0.34 }
  polar = Elements(Hole(0.9), Launch { source, aim: Aim { x: 0.0, y: 80.0 } })
  beside = Launch {
    source: Source { ..source, inclination: source.inclination.clamp(1e-6, 180.0 - 1e-6) },
    aim: Aim { x: each(-1e-6, 1e-6), y: 80.0 },
  }

  expect_near(polar.tilt, 90.0)
  expect_near(polar.node_shift, Elements(Hole(0.9), beside).node_shift)
}

test "the integrator's path fills the radii and latitudes of any orbit, and stays inside them" (
  seed: u64,
) {
  var rng = random.new(seed)
  (hole, launch) = (any_hole(edit rng), any_orbiter(edit rng))
  if not is_trapped(hole, launch) { return }

  var flight = Flight(hole, launch, Limits {}, 0), inmost = 0.0, outmost = 1.0, highest = 0.0
  found = Elements(hole, launch)
  while flight.progress.state.swept.to_degrees()
      < 720.0 + found.periapsis_shift + 2.0 * found.node_shift.abs() {
    flight.progress = flight.advance()
    state = flight.progress.state
    (inmost, outmost) = (max(inmost, state.u), min(outmost, state.u))
    highest = max(highest, state.bearing.z.abs())
  }

  // A step seldom lands on a turning point.
  shortfalls = [
    1.0 / found.periapsis - inmost,
    outmost - 1.0 / found.apoapsis,
    found.tilt.to_radians().sin() - highest,
  ]
  for shortfall in shortfalls { expect -1e-7 < shortfall < 1e-3 }
}

// These come from the textbook's integrals in r, worked to 60 digits by another program.
fn expect_exact(spin: F64, launch: [F64; 5], exact: [F64; 7]) {
  [radius, inclination, speed, x, y] = launch
  Elements { periapsis, apoapsis, eccentricity, tilt, period, periapsis_shift, node_shift } =
    Elements(Hole(spin), Launch {
      source: Source { radius, inclination, speed },
      aim: Aim { x, y },
    })

  for at, found in [periapsis, apoapsis, eccentricity, tilt, period, periapsis_shift, node_shift] {
    expect_near(found, exact[at])
  }
}

test "an orbit that whirls at the edge of capture has its exact elements" {
  exact = [5.00150045, 10.0, 0.3331999733, 180.0, 613.6041009, 2073.72132, 0.0]
  expect_exact(0.0, [10.0, 90.0, 0.33333334, 90.0, 0.0], exact)
}

test "an orbit that nearly gets away has its exact elements" {
  exact = [10.0, 1.154102648e8, 0.9999998267, 180.0, 2.754238932e12, 71.94743349, 0.0]
  expect_exact(0.0, [10.0, 90.0, 0.44721358, 90.0, 0.0], exact)
}

test "an orbit that starts beside an extreme hole's horizon has its exact elements" {
  exact = [1.00000999, 2.557244966, 0.43776311, 0.89317878, 1331686.303, 2794.336955, 38144178.59]
  expect_exact(1.0, [1.00001, 90.0, 0.6, -88.0, 3.0], exact)
}

test "an orbit that falls to graze an extreme hole's horizon has its exact elements" {
  exact = [1.000000275, 5.0, 0.6666665902, 3.231917639e-19, 40763933.24, 3020.718099, 1167793668.0]
  expect_exact(1.0, [5.0, 90.0, 0.31250002, -90.0, 0.0], exact)
}

test "an orbit from the pole of a hole that spins backward has its exact elements" {
  exact = [11.02593128, 28.61016608, 0.4436419316, 90.0, 669.8436005, 94.93369595, -10.25850387]
  expect_exact(-0.7, [15.0, 0.0, 0.3, 50.0, 50.0], exact)
}

test "an orbit that dives from far away has its exact elements" {
  exact = [46.87112602, 1e12, 0.9999999999, 41.24297727, 2.221441469e18, 10.44409916, 0.7081775632]
  expect_exact(0.9, [1e12, 60.0, 1e-11, -70.0, 40.0], exact)
}
