// antenna-track --mount FILE --out FOLDER [--share] [--park] PASS...
import cli
import error
import file_trees
import io
import printf
import system
import ./mount { Mount, Position }
import ./mount_file
import ./park
import ./pass { Pass, last_second }
import ./plan
import ./report
import ./rights
import ./share { Schedule }

// Turns predicted satellite passes into second-by-second dish pointing files.
data Options {
  passes: PassFiles,  // a CSV file for each pass, with the columns time, azimuth and elevation
  mount: cli.File,    // a JSON file with the mount's limits
  out: cli.File,      // the folder to write, which has to be new or empty
  share: Bool,        // let passes overlap, and rank them in the order given, highest first
  park: Bool,         // send the dish back to its start after each pass, where there's time
}

type PassFiles = List<cli.File> where it.size > 0

Options is cli.Cli {
  passes as "PASS", mount as "-m --mount FILE", out as "-o --out FOLDER"
}

// Nothing is written but the one folder, which never replaces anything that has files in it.
claim never uses files except [read_input, save]

claim before file_trees.save_tree_with(_, options, _) {
  not options.replace_target and options.durable
}

const invalid_input: u8 = 1
const unreadable_input: u8 = 2
const lost_output: u8 = 3

data Failure { exit_code: u8, message: Text }

fn read_input(file: cli.File) -> Text {
  claim never uses files except [files.read]

  io.read_text(file.path()) catch e {
    fail Failure { exit_code: unreadable_input, message: "{e.unquoted()}" }
  }
}

const max_file_name_bytes = 255

// A pass is named after its file, so predictions/iss.csv is "iss".
fn read_pass(file: cli.File) -> Pass {
  name = (file.text().cut_last('/').1 else file.text()).trim_suffix(".csv")
  text = read_input(file)
  parsed = Pass.parse(printf.replace_control_chars(name), text) catch e {
    fail Failure { exit_code: invalid_input, message: "{file.text()}: {e}" }
  }

  excess = report.file_name_for(parsed.name, parsed.start).size - max_file_name_bytes
  if excess > 0 {
    advice = "shorten it by {excess.with_noun("byte", "bytes")}"
    fail Failure {
      exit_code: invalid_input,
      message: "{file.text()}: the name is too long for a pointing file, so {advice}",
    }
  }

  parsed
}

// What a schedule was made from. `planned` is the schedule before any parking.
data Inputs {
  mount: Mount,
  start: Position,
  passes: List<Pass>,
  is_shared: Bool,
  is_parked: Bool,
  planned: Schedule,
}

spec fn is_well_planned(inputs: Inputs) -> Bool {
  Inputs { mount, start, passes, planned, .. } = inputs
  if inputs.is_shared {
    share.is_sound_schedule(mount, start, passes, planned)
  } else {
    plan.is_sound_plan(mount, start, passes, planned.tracks) and planned.gave_way.is_empty()
  }
}

spec fn is_fit_to_save(inputs: Inputs, schedule: Schedule) -> Bool {
  Inputs { mount, start, planned, .. } = inputs
  is_well_planned(inputs)
    and if inputs.is_parked {
      park.is_sound_parking(mount, start, planned.tracks, schedule.tracks)
        and schedule.gave_way == planned.gave_way
    } else {
      identical(schedule, planned)
    }
}

// The folder appears whole or not at all, since each file starts where another ends, and a mix of
// two runs' files could make the dish jump.
fn save(folder: Path, schedule: Schedule, pass_files: [Text], inputs: ProofOnly<Inputs>) {
  proved require is_fit_to_save(inputs, schedule)
  claim never uses files except [
    file_trees.save_tree_with,
    file_trees.TreeWriter.add_file,
    io.exists,
    rights.keep,
  ]
  claim file_trees.save_tree_with.calls.size <= 1
  claim if succeeds { file_trees.save_tree_with returned _ }

  // A folder is only replaced if the new one has been given its group and permissions.
  claim rights.keep(folder) returned _
    or every file_trees.save_tree_with(_, options, _) returned _ { not options.allow_empty_target }

  // A folder that's made after this isn't replaced. If it can't be looked for, the save says why.
  is_there = io.exists(folder) catch _ { false }
  options = system.TreeOptions {
    max_total_bytes: Size.largest(),
    mode: 0o666,
    allow_empty_target: is_there,
  }

  file_trees.save_tree_with(folder, options, tree => {
    if is_there { rights.keep(folder) }
    for track in schedule.tracks {
      tree.add_file(report.file_name(track), add => add(report.pointing_file(track)))
    }

    tree.add_file("off-target.csv", add => add(report.off_target_file(schedule, pass_files)))
    tree.add_file("summary.txt", add => add(report.summary(schedule, pass_files)))
  })
}

fn why_not_saved(folder: Str, failure: error.Error) -> Text {
  last_name = folder.split('/').filter(name => not name.is_empty()).last() else "."
  if failure.code == "exists" {
    "it already exists, so name a new folder, or an empty one of yours that isn't a link"
  } else if failure.code == "invalid" and last_name is "." | ".." {
    "the path has to end in the folder's own name, so name a new folder"
  } else {
    "{failure}"
  }
}

fn run(options: Options) {
  claim save.calls.size <= 1
  claim if succeeds { save returned _ }

  // What's saved was planned for the mount that was read, and leaves out no pass.
  claim before save(_, schedule, _, inputs) {
    inputs.passes.size == options.passes.size
      and inputs.is_shared == options.share
      and inputs.is_parked == options.park
      and (options.share or schedule.tracks.size == options.passes.size)
      and any mount_file.parse(_) returned parsed { parsed == (inputs.mount, inputs.start) }
  }

  mount_text = read_input(options.mount)
  (mount, start) = mount_file.parse(mount_text) catch e {
    fail Failure { exit_code: invalid_input, message: "{options.mount.text()}: {e}" }
  }

  var passes = options.passes.map(file => read_pass(file))
  var schedule = if options.share {
    share.share_dish(mount, start, passes)
  } else {
    passes.sort_by(pass => pass.start)
    tracks = plan.plan_passes(mount, start, passes) catch e {
      fail Failure { exit_code: invalid_input, message: "{e}" }
    }

    Schedule { tracks }
  }

  spec inputs = Inputs {
    mount,
    start,
    passes,
    is_shared: options.share,
    is_parked: options.park,
    planned: schedule,
  }

  prove is_well_planned(inputs)
  if options.park {
    schedule.tracks = park.park_dish(mount, start, schedule.tracks)
    if schedule.tracks.last() is some(track) and track.end() + track.park.size > last_second {
      fail Failure {
        exit_code: invalid_input,
        message: "parking after pass {track.name} would end after the year 9999, in UTC",
      }
    }
  }

  pass_files = options.passes.map(file => printf.replace_control_chars(file.text()))
  save(options.out.path(), schedule, pass_files, proof_only(inputs)) catch e {
    reason = match e {
      rights.NotKept(_) => "its group and permissions can't be kept, so name a new folder"
      error.Error(failure) => why_not_saved(options.out.text(), failure)
    }

    fail Failure { exit_code: lost_output, message: "can't create {options.out.text()}: {reason}" }
  }

  io.with_stdout(add => add(report.summary(schedule, pass_files))) catch e {
    fail Failure {
      exit_code: lost_output,
      message: "the files are saved, but the summary wasn't printed: {e}",
    }
  }
}

fn main() -> u8 {
  options = cli.read<Options>("antenna-track") catch e { return cli.report(e) }
  run(options) catch failure {
    return io.report(failure.exit_code, "antenna-track: {system.unquoted_line(failure.message)}")
  }

  0
}
