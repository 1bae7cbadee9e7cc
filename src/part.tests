import ./fixtures { Crowd, crowd, mount_with, position, still, sweep }

// Each part's rank, and its first and last seconds.
fn outline(passes: [Pass]) -> List<(Int, Int, Int)> {
  parts = parts_of(mount_with(0, 360), position(180, 10), passes)
  parts.map(part => (part.rank, part.start, part.end()))
}

test "a lower pass may be cut at either end, be split, or keep nothing" {
  top = still(160, 100, 200)
  expect outline([top, still(100, 0, 150)]) == [(1, 0, 90), (0, 100, 200)]
  expect outline([top, still(100, 150, 300)]) == [(0, 100, 200), (1, 210, 300)]
  expect outline([top, still(100, 0, 300)]) == [(1, 0, 90), (0, 100, 200), (1, 210, 300)]
  expect outline([top, still(100, 91, 209)]) == [(0, 100, 200)]
  expect outline([top, top]) == [(0, 100, 200)]
}

test "a pass that's merely close gives way too, and may keep a single second" {
  passes = [still(160, 100, 200), still(100, 90, 99), still(100, 201, 210)]
  expect outline(passes) == [(1, 90, 90), (0, 100, 200), (2, 210, 210)]
}

test "a lower pass can have the seconds that a higher one gave up" {
  passes = [still(0, 0, 100), still(300, 50, 200), still(150, 50, 200)]
  expect outline(passes) == [(0, 0, 100), (2, 125, 125), (1, 150, 200)]
}

test "no unwinding is chosen for seconds that give way anyway, and their gap isn't the part's" {
  // The cable runs out at 1100, and the dish has to leave for the higher pass well before.
  slow = mount_with(0, 360, speeds: (6, 0.1))
  var high = still(300, 1301, 1310)
  for edit point in high.path { point.height = 35.0 }
  part = parts_of(slow, position(180, 10), [high, sweep(260, 560)])[0]
  expect not part.unwinds and part.end() == 1051 and part.misses.is_empty()
}

fn pointing(part: Track) -> (Int, Int, List<Position>) { (part.rank, part.start, part.commands) }

test "adding a lower pass leaves the others' parts as they were" (drawn: Crowd) {
  (mount, start, passes) = crowd(drawn)
  parts = parts_of(mount, start, passes)
  for count in 1..passes.size {
    expect parts.filter(part => part.rank < count).map(pointing)
      == parts_of(mount, start, passes[..count]).map(pointing)
  }
}
