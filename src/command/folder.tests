// How a run replaces the reports in its folder, even if it fails or isn't alone there.
import file_details
import io
import sim
import system
import server/scenarios { check_concurrent, read_file, run_command, write_file }
import /src/main
import ./harness { column, files_in, report, report, survey_with, with_tool }

with scenarios

test "a folder that can't be made exits with 1" {
  with_tool(() => { expect run_command("--spin 0 --out file/o").exit_code == 1 })
}

test "a run that can't save all of its reports leaves no summary" {
  with_tool(() => {
    write_file("o/summary.txt", "from an earlier run")
    write_file("o/orbits.csv/in-the-way", "")
    run = run_command("-o o --spin 0 -x 0 -y 0")
    expect run.exit_code == 1 and run.stderr.contains("orbits.csv") and run.stdout == ""
    expect read_file("o/summary.txt") is none
  })
}

test "a run without --bound removes an earlier bound.csv, and never mentions it" {
  with_tool(() => {
    orbiting = "--spin 0 --radius 10 --speed 0.35 -x 0:90:2 -y 0 --max-steps 300"
    survey_with("{orbiting} --bound 1")
    expect column("bound.csv", "path")[0] == "1"

    survey_with(orbiting)
    expect read_file("o/bound.csv") is none
    for name in ["summary.txt", "shadow.svg", "orbits.csv", "paths.csv", "outline.csv"] {
      expect not report(name).contains("bound")
    }
  })
}

test "a run that can't replace or remove bound.csv fails" {
  with_tool(() => {
    write_file("o/bound.csv/in-the-way", "")
    run = run_command("-o o --spin 0 -x 0 -y 0 {each("", "--bound 1")}")
    expect run.exit_code == 1 and run.stderr.contains("bound.csv")
    expect read_file("o/summary.txt") is none
  })
}

// The command is a link's path, and then what it leads to.
fn make_link(command: Str) -> u8 {
  (link, some(target)) = command.cut('>') else return 2
  file_details.make_symlink(system.any_path(target), system.any_path(link)) catch _ { return 1 }
  0
}

fn link(name: Str, target: Str) {
  expect run_command("", program: "o/{name}>{target}").exit_code == 0
}

fn with_links(scene: fn()) {
  scenarios.run(main.main, autostart: false, other_programs: make_link, () => {
    write_file("o/kept/all.csv", "from an earlier run")
    scene()
  })
}

test "a report that's a link to a file in the folder is saved in that file" {
  with_links(() => {
    link("paths.csv", "kept/all.csv")
    link("orbits.csv", "./counts.csv")
    survey_with("--spin 0 -x 0 -y 0")
    expect column("kept/all.csv", "outcome") == ["captured"]
    expect column("counts.csv", "paths") == ["1"]
  })
}

test "a run fails at a link that goes through .. or another link" {
  (name, target) = (each("paths.csv", "orbits.csv"), each("../o/kept/all.csv", "next"))
  with_links(() => {
    link("next", "kept/all.csv")
    link(name, target)
    expect run_command("-o o --spin 0 -x 0 -y 0").exit_code == 1
    expect report("kept/all.csv") == "from an earlier run"
  })
}

test "a link is replaced if it's summary.txt, and removed if it's an unwanted bound.csv" {
  with_links(() => {
    link("summary.txt", "kept/all.csv")
    link("bound.csv", "../o/kept/all.csv")
    survey_with("--spin 0 -x 0 -y 0")
    expect report("summary.txt").starts_with("Mass 1") and read_file("o/bound.csv") is none
    expect report("kept/all.csv") == "from an earlier run"
  })
}

test "two surveys that share a folder don't mix their reports" {
  set_time_limit(120s)
  other = each("-x 9 --max-steps 1", "--radius 10 --speed 0.35 -x 90 --bound 1")
  with_tool(() => check_concurrent("-o o --spin 0 -x 0 -y 0", "-o o --spin 0 -y 0 {other}"))
}

// What a user may do while `o` is a link to `a`. After that, `a`'s files are in `kept`, and `o`
// leads to `newcomer`. Either is empty if there's no such folder.
table Meddling     | kept: Str | newcomer: Str {
  move             | "old"     | ""
  move_and_replace | "old"     | "a"
  remove           | ""        | "a"
  relink           | "a"       | "b"
}

fn meddle(command: Str) -> u8 {
  {
    match Meddling.from_name(command) {
      some(:move | :move_and_replace) => io.rename("a", "old")
      some(:remove) => io.remove_tree("a")
      some(:relink) => {
        io.remove("o")
        file_details.make_symlink("b", "o")
      }
      none => file_details.make_symlink("a", "o")
    }
  } catch _ {
    return 1
  }

  0
}

fn plant_survey(folder: Str) -> Map<Text, Text> {
  for name in "paths errors bound boundary outline orbits".words() {
    write_file("{folder}/{name}.csv", "from {folder}")
  }

  for name in ["shadow.svg", "summary.txt"] { write_file("{folder}/{name}", "from {folder}") }
  files_in(folder)
}

const max_file_operations = 125

test "whenever its folder is replaced, a run changes only one folder, and mixes no reports" {
  set_time_limit(120s)
  meddling = each(Meddling.all)
  options = "--spin 0 -x 0 -y 0 --max-steps 1 {each("", "--bound 1")}"
  operation = each(1..=max_file_operations)
  scenarios.run(main.main, autostart: false, other_programs: meddle, () => {
    expect run_command("-o alone {options}").exit_code == 0
    (own, earlier) = (files_in("alone"), plant_survey("a"))
    expect run_command("", program: "link").exit_code == 0

    (run, pause) = sim.pause_at_file_operation(
      operation,
      1m,
      () => run_command("-o o {options}"),
      _ => {
        found = files_in("a")
        expect run_command("", program: meddling.name).exit_code == 0
        (found, if meddling.newcomer == "" { Map() } else { plant_survey(meddling.newcomer) })
      },
    )

    if operation == max_file_operations { expect pause is none }  // So none was left out.
    (found, planted) = pause else return
    (kept, newcomer) = (files_in(meddling.kept), files_in(meddling.newcomer))
    if newcomer != planted {
      // Only a run that had touched nothing may start in the new folder.
      expect found == earlier and (kept == earlier or meddling is :remove)
      expect (run.exit_code, newcomer) == (0, own)
    } else if run.exit_code == 0 {
      expect kept == own or meddling is :remove
    } else {
      expect run.exit_code == 1 and run.stderr.starts_with("geodesics: \"o")
      expect kept == earlier or kept == own or not kept.has("summary.txt")
    }

    // No path is followed until both of these drafts have been made.
    has_draft = ["paths", "errors"].map(name => found.any((file, _) => file.starts_with(".{name}")))
    if has_draft == [true, false] and found.get("errors.csv") == earlier.get("errors.csv") {
      expect run.exit_code == 1 and (kept == earlier or meddling is :remove)
    }
  })
}
