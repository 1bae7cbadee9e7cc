// The output folder appears whole or not at all, and an empty one keeps its group and mode.
import file_details
import io
import server/scenarios { check_all_or_nothing, check_concurrent, read_file, run_command }
import ../main { refusal, with_tool }

fn make_empty_folder(path: Path, mode: Int, group: Int, user: Int = 0) {
  scenarios.main_host().run_function(() => {
    {
      io.make_folders(path)
      file_details.chown(path, user, group)
      opened = io.Folder.open_to_edit(path)
      file_details.set_metadata(opened, mode: mode)
      opened.sync()
    } catch e {
      panic("{e}")
    }
  })
}

fn mode_and_group(path: Path) -> (Int, Int)? {
  scenarios.main_host().run_function(() => {
    found = file_details.metadata(path, follow: false) catch e { panic("{e}") }
    found.map(entry => (entry.mode, entry.group))
  })
}

test "a folder that has files is left alone" with scenarios {
  with_tool(() => {
    advice = "name a new folder, or an empty one of yours that isn't a link"
    before = read_file("more/b.csv") else panic("with_tool writes it")
    expect run_command("-m mount.json -o more a.csv")
      == refusal(3, "can't create more: it already exists, so {advice}")
    expect read_file("more/b.csv") == before and read_file("more/summary.txt") is none
  })
}

test "whatever fails, there's a whole folder or none" with scenarios {
  with_tool(() => check_all_or_nothing("-m mount.json -o tracks a.csv more/b.csv"))
}

test "two runs into one folder don't mix their files" with scenarios {
  with_tool(
    () => check_concurrent(
      "-m mount.json -o tracks a.csv",
      "-m mount.json -o tracks more/b.csv",
      busy: ["busy"],
    )
  )
}

test "an empty folder keeps its group and mode, and its files get that group" with scenarios {
  with_tool(() => {
    make_empty_folder("tracks", 0o2770, 77)
    expect run_command("-m mount.json -o {each("tracks", "tracks/")} a.csv").exit_code == 0
    expect mode_and_group("tracks") == (0o2770, 77)
    expect mode_and_group("tracks/summary.txt")?.1 == 77
  })
}

type Mode = Int where 0 <= it <= 0o7777
type Change = Int where 0 <= it <= 30
type Mishap = nothing | disk_error(Change) | power_cut(Change)

test "no run changes a folder's group or mode, and a run that can't keep them is refused" (
  mode: Mode,
  is_open_to_owner: Bool,
  is_own_group: Bool,
  is_root: Bool,
  mishap: Mishap,
) with scenarios {
  with_tool(() => {
    rights = (if is_open_to_owner { mode | 0o700 } else { mode }, if is_own_group { 0 } else { 77 })
    user = if is_root { 0 } else { 1000 }
    make_empty_folder("tracks", rights.0, rights.1, user)
    host = scenarios.main_host()
    host.edit_disk(disk => {
      disk.user = user
      match mishap {
        :nothing => {}
        :disk_error(after) => disk.failing_changes = [after]
        :power_cut(after) => disk.power_loss_after = after
      }
    })

    ran = run_command("-m mount.json -o tracks a.csv")
    host.edit_disk(disk => disk.restart(mode))
    expect mode_and_group("tracks") == rights
    if mishap is :nothing {
      is_saved = host.edit_disk(disk => disk.files.has("tracks/summary.txt"))
      expect is_saved == (ran.exit_code == 0)
      expect is_saved or ran.exit_code == 3 and ran.stderr.contains("name a new folder")
      expect is_saved or not is_open_to_owner or not (is_root or is_own_group)
    }
  })
}

test "a folder that its owner can't write to is left as it is" with scenarios {
  with_tool(() => {
    make_empty_folder("tracks", 0o500, 0)
    advice = "its group and permissions can't be kept, so name a new folder"
    expect run_command("-m mount.json -o tracks a.csv")
      == refusal(3, "can't create tracks: {advice}")
    expect mode_and_group("tracks") == (0o500, 0)
  })
}

test "whatever fails, an empty folder gets all the files or none" with scenarios {
  with_tool(() => {
    make_empty_folder("tracks", 0o2770, 77)
    check_all_or_nothing("-m mount.json -o tracks a.csv more/b.csv")
  })
}

test "two runs into one empty folder don't mix their files" with scenarios {
  with_tool(() => {
    make_empty_folder("tracks", 0o2770, 77)
    check_concurrent("-m mount.json -o tracks a.csv", "-m mount.json -o tracks more/b.csv", busy: [
      "busy",
    ])
  })
}
