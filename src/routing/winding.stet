// Chooses how many whole turns to add to each second's bearing, so that the cable never runs out.

// A range of whole turns, which may be empty.
pub data Turns { fewest: Int, most: Int }

fn Turns.nearest(self, turns: Int) -> Int { min(max(turns, @fewest), @most) }

pub spec fn is_between(number: Int, one: Int, other: Int) -> Bool {
  min(one, other) <= number <= max(one, other)
}

spec fn has_cable(cable: Turns, turns: Int) -> Bool { cable.fewest <= turns <= cable.most }

// `cable` has the turns that each second allows, and `swings` has the turns that may be gained
// since the second before.
pub spec fn fits(cable: [Turns], swings: [Turns], turns: [Int]) -> Bool {
  turns.size == cable.size == swings.size
    and (every at in 0..turns.size { has_cable(cable[at], turns[at]) })
    and every at in 1..turns.size {
      swings[at].fewest <= turns[at] - turns[at - 1] <= swings[at].most
    }
}

// From the index `from`, `needs` leaves `preferred` no further than `other` does, and only makes a
// swing that's too wide where `other` is further off still.
spec fn asks_no_more(
  cable: [Turns],
  swings: [Turns],
  preferred: Int,
  needs: [Int],
  other: [Int],
  from: Int,
) -> Bool {
  needs.size == other.size == cable.size == swings.size and every at in 0..needs.size {
    at < from
      or has_cable(cable[at], needs[at])
        and is_between(needs[at], preferred, other[at])
        and (at == needs.size - 1
          or min(needs[at + 1] - swings[at + 1].most, other[at])
            <= needs[at]
            <= max(needs[at + 1] - swings[at + 1].fewest, other[at]))
  }
}

// For each second, the turn nearest to `preferred` that has cable for the rest of the pass.
fn look_ahead(cable: [Turns], swings: [Turns], preferred: Int) -> List<Int> {
  require cable.size == swings.size
  proved require every swing in swings { swing.fewest <= 0 <= swing.most }
  claim result.size == cable.size
  claim every other: [Int] {
    if fits(cable, swings, other) { asks_no_more(cable, swings, preferred, result, other, 0) }
  }

  var needs = List.filled(cable.size, preferred)
  for at in reverse 0..cable.size {
    invariant every other: [Int] {
      if fits(cable, swings, other) { asks_no_more(cable, swings, preferred, needs, other, at) }
    }

    var need = preferred
    if at + 1 < cable.size {
      need = needs[at + 1] - swings[at + 1].nearest(needs[at + 1] - preferred)
    }

    needs[at] = cable[at].nearest(need)
  }

  needs
}

pub fn fit(cable: [Turns], swings: [Turns], preferred: Int) -> List<Int> {
  require cable.size == swings.size > 0
  proved require every swing in swings { swing.fewest <= 0 <= swing.most }
  claim result.size == cable.size

  // If any choice fits, this one does, and it starts no further from `preferred`.
  claim every other: [Int] {
    if fits(cable, swings, other) {
      fits(cable, swings, result) and is_between(result[0], preferred, other[0])
    }
  }

  needs = look_ahead(cable, swings, preferred)
  var turns = List<Int>()
  for at, need in needs {
    invariant every done in 1..at {
      swings[done].fewest <= turns[done] - turns[done - 1] <= swings[done].most
    }

    invariant every other: [Int] {
      if fits(cable, swings, other) {
        every done in 0..at { is_between(turns[done], needs[done], other[done]) }
      }
    }

    before = turns.last() else need
    turns.push(before + swings[at].nearest(need - before))
  }

  turns
}
