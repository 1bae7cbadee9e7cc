// Settles passes in order of rank. A part is a track for the seconds that one stretch has kept,
// and has no lead-in yet, since a lower pass may still be put before it.
import ./mount { Mount, Position, can_move, is_within_limits, is_within_travel }
import ./pass { Pass }
import ./sky
import ./slot { Slot, Span, Waypoint, can_visit, is_free, is_on_mount }
import ./stretch
import ./track { Miss, Track }

// From its rise, the track has seconds of this pass. Just those that are off target are listed,
// each once, in order and with its error, and none because the dish was late.
pub spec fn is_part_of(mount: Mount, pass: Pass, part: Track) -> Bool {
  part.name == pass.name
    and 0 <= part.lead_in < part.commands.size
    and pass.start <= part.start + part.lead_in
    and part.start + part.commands.size <= pass.start + pass.path.size
    and (every miss in part.misses {
      part.lead_in <= miss.second - part.start < part.commands.size
        and miss.error == sky.pointing_error(
          part.commands[miss.second - part.start],
          pass.path[miss.second - pass.start],
        )
        and miss.error > mount.tolerance
        and miss.cause is not :late
    })
    and (every second in part.start + part.lead_in..part.start + part.commands.size {
      if sky.pointing_error(part.commands[second - part.start], pass.path[second - pass.start])
          > mount.tolerance {
        any miss in part.misses { miss.second == second }
      }
    })
    and is_in_order(part.misses)
}

spec fn is_in_order(misses: [Miss]) -> Bool {
  every later in 1..misses.size { misses[later - 1].second < misses[later].second }
}

pub spec fn is_bare(mount: Mount, part: Track) -> Bool {
  part.lead_in == 0
    and part.commands.size > 0
    and is_within_limits(mount, part.commands)
    and part.park.is_empty()
}

// `next` comes after `previous`, and the motors have time to get from one to the other.
pub spec fn can_follow(mount: Mount, previous: Track, next: Track) -> Bool {
  seconds = next.start - (previous.start + previous.commands.size - 1)
  seconds > 0
    and previous.commands.last() is some(from)
    and next.commands.first() is some(to)
    and can_move(mount, from, to, seconds)
}

pub spec fn is_playable(mount: Mount, parts: [Track]) -> Bool {
  (every part in parts { is_bare(mount, part) })
    and every at in 1..parts.size { can_follow(mount, parts[at - 1], parts[at]) }
}

// The free time before `parts[at]`, or after the last part.
fn slot_at(parts: [Track], at: Int) -> Slot {
  Slot {
    before: parts.get(at - 1)
      .map(part => Waypoint { second: part.end(), position: part.rest().position }),
    after: parts.get(at).map(part => Waypoint { second: part.start, position: part.commands[0] }),
  }
}

fn misses_in(span: Span, misses: [Miss]) -> List<Miss> {
  claim result == misses.filter(miss => span.has(miss.second))
  claim if is_in_order(misses) { is_in_order(result) }

  prove if is_in_order(misses) {
    every later in 0..misses.size {
      every earlier in 0..later { misses[earlier].second < misses[later].second }
    }
  }

  misses.filter(miss => span.has(miss.second))
}

// What the pass keeps of this slot, if anything.
fn part_in(mount: Mount, start: Position, slot: Slot, pass: Pass, rank: Int) -> Track? {
  proved require is_within_travel(mount, start) and is_on_mount(mount, slot)
  claim if result is some(part) {
    part.rank == rank and is_bare(mount, part) and is_part_of(mount, pass, part)
  }

  claim if result is some(part) {
    every at, command in part.commands {
      is_free(slot, part.start + at) and can_visit(mount, slot, part.start + at, command)
    }
  }

  // Every second of the stretch that the dish has time for is kept, at the stretch's own position.
  claim if slot.stretch_of(pass) is some(free) {
    planned = stretch.plan_stretch(mount, start, slot, free)
    every at in planned.lead_in..planned.commands.size {
      second = planned.start + at
      if can_visit(mount, slot, second, planned.commands[at]) {
        result is some(part)
          and part.commands.get(second - part.start) == planned.commands[at]
          and (part.posture, part.maneuver, part.unwinds)
            == (planned.posture, planned.maneuver, planned.unwinds)
      }
    }
  }

  whole = stretch.plan_stretch(mount, start, slot, try slot.stretch_of(pass))
  kept = slot.kept_by(mount, whole)
  if kept.last < kept.first { return none }
  Track {
    ..whole,
    rank,
    start: kept.first,
    lead_in: 0,
    commands: whole.commands[kept.first - whole.start..kept.last - whole.start + 1],
    misses: misses_in(kept, whole.misses),
  }
}

// Adds the parts of one pass to those of the higher passes, in order of time.
fn settle(
  mount: Mount,
  start: Position,
  take parts: List<Track>,
  pass: Pass,
  rank: Int,
) -> List<Track> {
  proved require is_within_travel(mount, start) and is_playable(mount, parts)
  proved require every part in parts { part.rank < rank }
  claim is_playable(mount, result)
  claim identical(result.filter(part => part.rank < rank), old parts)
  claim every part in result {
    (old parts).has(part) or part.rank == rank and is_part_of(mount, pass, part)
  }

  // Going backward, a new part is never beside a slot that's still to be filled.
  for at in reverse 0..parts.size + 1 {
    if part_in(mount, start, slot_at(parts, at), pass, rank) is some(part) {
      parts.insert(at, part)
    }
  }

  parts
}

// `parts` come from settling each pass in turn, with no regard to those after it.
spec fn are_settled(mount: Mount, start: Position, passes: [Pass], parts: [Track]) -> Bool {
  lowest = passes.last() else return parts.size == 0
  rank = passes.size - 1
  higher = parts.filter(part => part.rank < rank)
  are_settled(mount, start, passes[..rank], higher)
    and is_within_travel(mount, start)
    and is_playable(mount, higher)
    and parts.size <= 1 << 48
    and rank <= 1 << 48
    and settle(mount, start, higher, lowest, rank) returns _
    and identical(settle(mount, start, higher, lowest, rank), parts)
}

proof fn passes_settle_one_way(
  mount: Mount,
  start: Position,
  passes: [Pass],
  one: [Track],
  other: [Track],
) {
  require are_settled(mount, start, passes, one) and are_settled(mount, start, passes, other)
  claim identical(one, other)
  decreases passes.size

  rank = passes.size - 1
  if rank >= 0 {
    passes_settle_one_way(
      mount,
      start,
      passes[..rank],
      one.filter(part => part.rank < rank),
      other.filter(part => part.rank < rank),
    )
  }
}

// The passes are in order of rank, highest first, and the parts in order of time.
pub fn parts_of(mount: Mount, start: Position, passes: [Pass]) -> List<Track> {
  proved require is_within_travel(mount, start)
  claim is_playable(mount, result)
  claim every part in result {
    0 <= part.rank < passes.size and is_part_of(mount, passes[part.rank], part)
  }

  claim are_settled(mount, start, passes, result)

  var parts = List<Track>()
  for rank, pass in passes { parts = settle(mount, start, parts, pass, rank) }

  parts
}

// Adding a pass at the end changes nothing about the others' parts.
pub proof fn lowest_pass_disturbs_none(mount: Mount, start: Position, passes: [Pass]) {
  require is_within_travel(mount, start) and passes.size > 0

  spec rank = passes.size - 1
  claim if parts_of(mount, start, passes[..rank]) returns before {
    if parts_of(mount, start, passes) returns after {
      identical(after.filter(part => part.rank < rank), before)
    }
  }

  if parts_of(mount, start, passes[..rank]) returns before {
    if parts_of(mount, start, passes) returns after {
      passes_settle_one_way(
        mount,
        start,
        passes[..rank],
        after.filter(part => part.rank < rank),
        before,
      )
    }
  }
}
