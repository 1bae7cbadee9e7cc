// The time that higher passes leave free, and which seconds of a lower one fit into it.
import ./mount { Mount, Position, can_move, is_within_limits, is_within_travel, motors_keep_up }
import ./pass { Pass }
import ./track { Track }

// Where a higher pass has the dish in one second.
pub data Waypoint { second: Int, position: Position }

// The time between two seconds that higher passes have kept. A side with none sets no limit.
pub data Slot { before: Waypoint? = none, after: Waypoint? = none }

// The seconds from `first` through `last`, of which there may be none.
pub data Span { first: Int, last: Int }

pub fn Span.has(self, second: Int) -> Bool { @first <= second <= @last }

pub spec fn is_free(slot: Slot, second: Int) -> Bool {
  (if slot.before is some(before) { before.second < second })
    and if slot.after is some(after) { second < after.second }
}

// `stretch` is an unbroken piece of `pass`.
pub spec fn is_piece_of(pass: Pass, stretch: Pass) -> Bool {
  offset = stretch.start - pass.start
  stretch.name == pass.name
    and 0 <= offset <= pass.path.size - stretch.path.size
    and every at, point in stretch.path { identical(point, pass.path[offset + at]) }
}

// The seconds of the pass that are in this slot, as a pass of their own.
pub fn Slot.stretch_of(self, pass: Pass) -> Pass? {
  claim if result is some(stretch) { is_piece_of(pass, stretch) }
  claim every second in pass.start..pass.start + pass.path.size {
    is_free(self, second)
      == (result is some(stretch) and 0 <= second - stretch.start < stretch.path.size)
  }

  first = if @before is some(before) { max(before.second + 1, pass.start) } else { pass.start }
  last = if @after is some(after) { min(after.second - 1, pass.end()) } else { pass.end() }
  if last < first { return none }
  Pass { name: pass.name, start: first, path: pass.path[first - pass.start..last - pass.start + 1] }
}

// The dish can be at `position` in this second, and still keep to the waypoints on both sides.
pub spec fn can_visit(mount: Mount, slot: Slot, second: Int, position: Position) -> Bool {
  (if slot.before is some(before) {
    can_move(mount, before.position, position, second - before.second)
  })
    and if slot.after is some(after) {
      can_move(mount, position, after.position, after.second - second)
    }
}

pub spec fn is_on_mount(mount: Mount, slot: Slot) -> Bool {
  (if slot.before is some(before) { is_within_travel(mount, before.position) })
    and if slot.after is some(after) { is_within_travel(mount, after.position) }
}

fn Slot.has_time_for(self, mount: Mount, second: Int, position: Position) -> Bool {
  proved require is_on_mount(mount, self) and is_within_travel(mount, position)
  claim result == can_visit(mount, self, second, position)

  is_too_soon = @before is some(before)
    and mount.seconds_to_move(before.position, position) > second - before.second
  is_too_late = @after is some(after)
    and mount.seconds_to_move(position, after.position) > after.second - second
  not is_too_soon and not is_too_late
}

// The seconds of its pass that a track keeps. A track is no faster than the motors, so a dish that
// can join it can stay on it, and those seconds are unbroken.
pub fn Slot.kept_by(self, mount: Mount, track: Track) -> Span {
  proved require is_on_mount(mount, self) and is_within_limits(mount, track.commands)
  proved require 0 <= track.lead_in <= track.commands.size
  claim track.start + track.lead_in <= result.first <= result.last + 1
  claim result.last < track.start + track.commands.size
  claim every at in track.lead_in..track.commands.size {
    (result.first <= track.start + at <= result.last)
      == can_visit(mount, self, track.start + at, track.commands[at])
  }

  var from = track.lead_in, to = track.commands.size - 1
  while from <= to and not @has_time_for(mount, track.start + from, track.commands[from]) {
    from += 1
  }

  while from <= to and not @has_time_for(mount, track.start + to, track.commands[to]) { to -= 1 }

  prove every at in from..to + 1 {
    can_visit(mount, self, track.start + at, track.commands[at])
  } by {
    motors_keep_up(mount, track.commands, from, at)
    motors_keep_up(mount, track.commands, at, to)
  }

  Span { first: track.start + from, last: track.start + to }
}
