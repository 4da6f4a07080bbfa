type Near = Int where 0 <= it <= one_patch

fn race_of(distances: [Near]) -> Race {
  var race = Race.new()
  for part, distance in distances { race.enter(part, distance) }
  race
}

test "a race keeps the three nearest, in whatever order they come" (distances: List<Near>) {
  race = race_of(distances)
  nearest = distances.sorted().map(distance => Int(distance)) + List.filled(3, out_of_reach)
  expect race.first == nearest[0] and race.second == nearest[1] and race.third == nearest[2]
  expect race.winner == distances.find_min_by(distance => distance)
}

test "a spot is channel where two patches nearly tie, and sooner where three do" {
  expect race_of([500_000, 500_000]).mark(80_000)?.owner() is none
  expect race_of([580_000, 500_000]).mark(80_000)?.owner() is none
  expect race_of([580_001, 500_000]).mark(80_000)?.owner() == 1
  expect race_of([600_000, 500_000, 600_000]).mark(80_000)?.owner() is none
  expect race_of([500_000]).mark(80_000)?.owner() == 0
}

test "a mix of two marks has the blend of their levels, for either's part" (
  one: Mark,
  other: Mark,
) {
  (from, to) = (Mark { ..one, part: 0 }, Mark { ..other, part: each(0, 1) })
  for tenths in 0..=10 {
    for part in [from.part, to.part] {
      blended = (10 - tenths) * from.level(part) + tenths * to.level(part)
      expect (10 * from.mix(to, F64(tenths) / 10.0).level(part) - blended).abs() <= 10
    }
  }
}
