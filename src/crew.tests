import ./flight { Limits }
import ./grid { Grid }
import ./launch { Source }
import ./reference/reports { plain_reports }
import ./samples { one_view }

type Tape { text: Text = path_rows.path_heading, room: Int = Int.max_value() }
type TapeFull {}

locked port Saved = Tape { add, contents }

fn Tape.contents(self) -> Text { @text }

fn Tape.add(edit self, rows: PathRows) fails TapeFull {
  if @room == 0 { fail TapeFull {} }
  @room -= 1
  @text.add(rows.paths.bytes.utf8_lossy())
}

// The grid and each round of refining take several batches.
const hole = Hole(0.9)
const plan = one_view(Source { radius: 20.0, inclination: 60.0, speed: 1.0 }, 9)
const method = Method { limits: Limits { tolerance: 0.01, max_steps: 40 }, halvings: 3 }

test "paths are saved once each and in order, however the cores take turns" {
  expected = plain_reports(hole, plan, method.limits, method.halvings)[0].1
  backlog = each(1, 16, 1000)
  var survey = Survey(hole, Grid(hole, plan), method)
  with Saved = Tape {} {
    simulate(only: [], () => complete(edit survey, 3, backlog, rows => Saved.add(rows)))
    expect Saved.contents() == expected
  }

  expect survey.stretches.size > 1
}

test "a failure to save stops all the cores" {
  var survey = Survey(hole, Grid(hole, plan), method)
  with Saved = Tape { room: each(0, 3, 7) } {
    simulate(only: [], () => {
      expect complete(edit survey, 3, 8, rows => Saved.add(rows)) fails TapeFull {}
    })
  }
}
