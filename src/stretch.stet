// Chooses a route for one stretch of a pass, given the higher passes on either side of it.
import ./choice { follows_whole_pass }
import ./mount { Mount, Position, is_within_limits, is_within_travel }
import ./pass { Pass }
import ./plan
import ./slot { Slot, can_visit, is_on_mount }
import ./track { Rest, Track, is_sound }
import ./turn { Turn, is_clear }

// How many of its pass's seconds the track doesn't both keep and have on target.
spec fn loss(mount: Mount, slot: Slot, track: Track) -> Int {
  range_list(track.lead_in, track.commands.size).count(at => not is_kept(mount, slot, track, at))
    + track.misses.count(miss => is_kept(mount, slot, track, miss.second - track.start))
}

spec fn is_kept(mount: Mount, slot: Slot, track: Track, at: Int) -> Bool {
  at >= track.lead_in
    and track.commands.get(at) is some(command)
    and can_visit(mount, slot, track.start + at, command)
}

proof fn count_outside(from: Int, to: Int, first: Int, end: Int) {
  require from <= first <= end <= to
  claim range_list(from, to).count(at => not first <= at < end) == to - from - (end - first)
  decreases to - from

  if from < to {
    count_outside(from, to - 1, min(first, to - 1), min(end, to - 1))
  }
}

// The seconds that give way, and those that are kept but off target.
fn seconds_lost(mount: Mount, slot: Slot, option: Track) -> Int {
  proved require is_on_mount(mount, slot) and is_within_limits(mount, option.commands)
  proved require 0 <= option.lead_in <= option.commands.size
  claim result == loss(mount, slot, option)

  kept = slot.kept_by(mount, option)
  proof count_outside(
    option.lead_in,
    option.commands.size,
    kept.first - option.start,
    kept.last + 1 - option.start,
  )
  gave_way = option.commands.size - option.lead_in - (kept.last + 1 - kept.first)
  gave_way + option.misses.count(miss => kept.has(miss.second))
}

spec fn is_best(mount: Mount, slot: Slot, chosen: Track, options: [Track]) -> Bool {
  is_followed = any option in options { follows_whole_pass(option) }
  not (is_followed and chosen.unwinds) and every option in options {
    is_followed and option.unwinds or loss(mount, slot, chosen) <= loss(mount, slot, option)
  }
}

// A pass run alone only tries the turns near `start`, since no other could win. Here one could: it
// may be nearer to the higher pass before, or leave more time to get to the one after.
fn other_origins(mount: Mount, start: Position, slot: Slot, stretch: Pass) -> List<Position> {
  from = slot.before?.position else start
  var origins: List<Position> = [start]
  if slot.after is some(after) {
    // Any longer is enough to cross the whole travel, and could overflow.
    seconds = min(after.second - stretch.end(), mount.azimuth.high - mount.azimuth.low)
    (goal, reach) = (after.position.azimuth, mount.azimuth.speed * seconds)
    origins.push_unique(Position {
      ..start,
      azimuth: from.azimuth.clamp(goal - reach, goal + reach),
    })
  }

  origins.filter(origin => origin.azimuth != from.azimuth)
}

// Returns a track for the whole stretch, as if it were run alone. Some of it may have to give way.
pub fn plan_stretch(mount: Mount, start: Position, slot: Slot, stretch: Pass) -> Track {
  proved require is_within_travel(mount, start) and is_on_mount(mount, slot)
  claim result.waited == Rest { position: slot.before?.position else start }
  claim is_sound(mount, stretch, result.waited, result)
  claim is_best(
    mount,
    slot,
    result,
    plan.options_for(mount, stretch, result.waited, other_origins(mount, start, slot, stretch)),
  )

  // This is about all the turns that there are, whether or not the dish has time to get to them.
  claim every turn: Turn, aims: [Position] {
    if is_clear(mount, stretch, turn, aims) { not result.unwinds }
  }

  // With no `since`, the dish has all the time that it needs, so no option is late.
  rest = Rest { position: slot.before?.position else start }
  options = plan.options_for(mount, stretch, rest, other_origins(mount, start, slot, stretch))
  options[choice.winner(options, options.map(option => seconds_lost(mount, slot, option)))]
}
