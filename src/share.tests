import ./fixtures { Crowd, crowd, mount_with, position, still }

fn shared(passes: [Pass]) -> Schedule { share_dish(mount_with(0, 360), position(180, 10), passes) }

fn Schedule.runs(self) -> List<(Int, Int, Int)> {
  @gave_way.map(run => (run.rank, run.first, run.last))
}

test "a lead-in starts where the part before really left the dish" {
  tracks = shared([still(160, 100, 200), still(100, 0, 50)]).tracks
  expect tracks[0].start == -14 and tracks[0].commands[0] == position(180, 10)
  expect tracks[1].start == 90 and tracks[1].commands[0] == position(100, 10)
}

test "a run that gave way goes on through higher passes and the stretches that kept nothing" {
  schedule = shared([still(160, 100, 110), still(160, 115, 120), still(100, 0, 300)])
  expect schedule.runs() == [(2, 91, 129)]
}

test "runs are in order of first second, then rank" {
  passes = [still(100, 0, 100), still(100, 50, 60), still(100, 20, 70), still(100, 50, 55)]
  expect shared(passes).runs() == [(2, 20, 70), (1, 50, 60), (3, 50, 55)]
}

test "each second of each pass is either kept or given up, once" (drawn: Crowd) {
  (mount, start, passes) = crowd(drawn)
  schedule = share_dish(mount, start, passes)
  for rank, pass in passes {
    var seconds = List<Int>()
    for track in schedule.tracks.filter(track => track.rank == rank) {
      for second in track.rise()..=track.end() { seconds.push(second) }
    }

    for run in schedule.gave_way.filter(run => run.rank == rank) {
      for second in run.first..=run.last { seconds.push(second) }
    }

    expect seconds.sorted() == List.filled_by(pass.path.size, at => pass.start + at)
  }
}

test "played in order, the tracks keep to the mount's limits" (drawn: Crowd) {
  (mount, start, passes) = crowd(drawn)
  var dish = start, then: Int? = none
  for track in share_dish(mount, start, passes).tracks {
    for at, command in track.commands {
      now = track.start + at
      seconds = if then == now - 1 { 1 } else { 0 }
      expect mount.has(command) and (then else now) <= now
      expect (command.azimuth - dish.azimuth).abs() <= mount.azimuth.speed * seconds
      expect (command.elevation - dish.elevation).abs() <= mount.elevation.speed * seconds
      (dish, then) = (command, now)
    }
  }
}

test "the highest pass is tracked as it would be alone" (drawn: Crowd) {
  (mount, start, passes) = crowd(drawn)
  alone = plan.plan_passes(mount, start, passes[..1])[0]
  expect share_dish(mount, start, passes[..1]).tracks.map(track => track.commands)
    == [alone.commands]

  top = share_dish(mount, start, passes).tracks.filter(track => track.rank == 0)
  expect top.map(track => (copy track.commands[track.lead_in..], track.misses))
    == [(copy alone.commands[alone.lead_in..], alone.misses)]
}
