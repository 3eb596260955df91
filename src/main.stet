// Reads the command line, runs the survey and saves its reports.
import cli
import file_changes
import io
import ./crew
import ./flight { Limits, MaxSteps, Orbits, Tolerance }
import ./grid { Count, Field, Grid, Plan, Span }
import ./kerr { Hole, Mass, Spin }
import ./path_rows { PathRows }
import ./reports
import ./survey { Integrator, Method, Survey }

// Follows light rays and particles around a spinning black hole, and maps which are captured.
// A SPAN is one number, or FIRST:LAST:COUNT. Angles are in degrees, and G = c = 1.
data Options {
  out: cli.File,  // the folder to write the reports in
  spin: Spin,  // a/M, from -1 to 1
  mass: Mass = 1.0,  // the hole's mass, as a length
  radius: Span?,  // where paths start, or else at 50 times the mass
  inclination: Span = Span.single(90.0),  // the starting angle from the north pole
  speed: Span = Span.single(1.0),  // 1 for light, and less for a particle
  x: Span?,  // directions to the right of the hole, or else enough to take in its shadow
  y: Span?,  // the same, above the hole
  resolution: Count = 65,  // how many directions to try where -x or -y is left out
  refine: u8 = Method {}.halvings,  // how many times to halve the gap between different outcomes
  tolerance: Tolerance = Limits {}.tolerance,  // the relative drift allowed in a conserved quantity
  max_steps: MaxSteps = Limits {}.max_steps,  // the steps allowed in one attempt at a path
  retries: u8 = Limits {}.retries,  // how many times to retry a path that drifts
  bound: Orbits?,  // stop a trapped particle as bound once it has made N orbits
  // stop an unbound path as escaped once it's heading out at or beyond R (10 masses or more)
  escape_radius: F64?,
  // plain follows one path at a time, as a check on the SIMD lanes
  integrator: Integrator = :lanes,
}
  where can_escape_at(escape_radius, mass),
    "--escape-radius has to be finite and at least 10 times --mass"

fn can_escape_at(radius: F64?, mass: Mass) -> Bool {
  given = radius else return true
  given.is_finite() and ten_times(mass) is some(least) and given >= least
}

// Moves the decimal point, since 10.0 * 0.07 rounds to more than 0.7. Returns none if it overflows.
fn ten_times(mass: Mass) -> F64? {
  (digits, exponent) = "{mass}".cut('e')
  power = if exponent is some(text) { try text.to_int() } else { 0 }
  "{digits}e{power + 1}".to_float()
}

Options is cli.Cli {
  out as "-o --out FOLDER"
  radius as "--radius SPAN", inclination as "--inclination SPAN", speed as "--speed SPAN"
  x as "-x SPAN", y as "-y SPAN"
  bound as "--bound N", escape_radius as "--escape-radius R", integrator as "--integrator"
}

fn Options.field(self, span: Span?) -> Field {
  if span is some(given) { :given(given) } else { :fitted(@resolution) }
}

fn Options.plan(self) -> Plan {
  Plan {
    radius: @radius else Span.single(50.0 * @mass),
    inclination: @inclination,
    speed: @speed,
    x: @field(@x),
    y: @field(@y),
  }
}

fn Options.method(self) -> Method {
  limits = Limits {
    tolerance: @tolerance,
    max_steps: @max_steps,
    retries: @retries,
    bound: @bound,
    escape_radius: @escape_radius,
  }

  Method { limits, integrator: @integrator, halvings: @refine }
}

fn main() -> u8 {
  // No row is made except where the crew's claims cover it.
  claim never uses PathRows.new except [crew.work]

  // A name can come to mean another folder. So the folder is opened once, and every report is
  // changed through that handle. Only drafts that killed runs left are removed by its name.
  claim io.Folder.open_or_create.calls.size <= 1
  claim never uses files except [
    files.read,
    io.Folder.open_or_create,
    io.Folder.lock,
    io.Folder.remove,
    io.Folder.save_with,
    io.Folder.sync,
    file_changes.with_uncommitted_file_in,
    file_changes.PendingFile.commit,
    file_changes.write_from,
    file_changes.Writer.add,
    file_changes.Writer.flush,
    file_changes.remove_temps,
  ]

  options = cli.read<Options>("geodesics") catch e { return cli.report(e) }
  hole = Hole(options.spin, options.mass)
  grid = Grid(hole, options.plan()) catch problem {
    return cli.report(cli.invalid("geodesics", problem.message))
  }

  survey = Survey(hole, grid, options.method())
  io.write_stdout(reports.save(survey, options.out.path())) catch e {
    return io.report(1, "geodesics: {e}")
  }

  0
}
