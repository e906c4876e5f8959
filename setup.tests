const two_sizes: [u16; 2] = [20_000, drops.solid]

fn usual() -> Settings {
  Settings {
    width: 100,
    inks: 4,
    drop_volumes: two_sizes,
    ink_limit: 150_000,
    nozzles: 6,
    pitch: 4,
    overlap: 2,
    blocked: [],
  }
}

test "each setting is accepted at both ends of its range" {
  least = Settings { ..usual(), width: 1, inks: 1, nozzles: 1, pitch: 1, overlap: 1 }
  expect Settings { ..least, ink_limit: 20_000 }.problem() is none
  expect Settings { ..least, width: 16_777_216, inks: 16 }.problem() is none
  expect Settings { ..least, nozzles: 65_535, pitch: 65_535, overlap: 65_535 }.problem() is none
  expect Settings { ..least, ink_limit: Int.max_value() }.problem() is none
}

test "a setting that's out of range is named" {
  low = each(0, -1, Int.min_value())
  expect Settings { ..usual(), width: each(low, 16_777_217) }.problem() == :width
  expect Settings { ..usual(), inks: each(low, 17) }.problem() == :inks
  expect Settings { ..usual(), drop_volumes: [] }.problem() == :drop_volumes
  expect Settings { ..usual(), ink_limit: each(low, 19_999) }.problem() == :ink_limit
  expect Settings { ..usual(), nozzles: each(low, 65_536) }.problem() == :nozzles
  expect Settings { ..usual(), pitch: each(low, 65_536) }.problem() == :pitch
  expect Settings { ..usual(), overlap: each(low, 7) }.problem() == :overlap
}

test "a blocked nozzle has to be on the head" {
  (ink, number) = each((-1, 0), (4, 0), (0, -1), (0, 6))
  expect Settings { ..usual(), blocked: [Nozzle { ink, number }] }.problem() == :blocked
}

test "blocked nozzles may come in any order, and twice" {
  blocked = [(3, 5), (0, 1), (3, 0), (3, 5)].map(((ink, number)) => Nozzle { ink, number })
  expect Settings { ..usual(), blocked }.problem() is none
}

test "the largest of everything at once is refused" {
  huge = Settings { ..usual(), width: 16_777_216, inks: 16, nozzles: 65_535, pitch: 65_535 }
  expect huge.problem() == :too_large
}

test "the rest has to leave a nozzle" {
  for (nozzles, most) in [(1, 0), (2, 0), (7, 3), (8, 3), (65_535, 32_767)] {
    head = Settings { ..usual(), nozzles, overlap: 1 }
    expect head.rest == 0 and Settings { ..head, rest: most }.problem() is none
    for rest in [-1, most + 1, Int.min_value(), Int.max_value()] {
      expect Settings { ..head, rest }.problem() == :rest
    }
  }
}

test "any other reason comes before a bad rest" {
  bad = Settings { ..usual(), rest: -1 }
  expect Settings { ..bad, width: 0 }.problem() == :width
  expect Settings { ..bad, nozzles: 0 }.problem() == :nozzles
  expect Settings { ..bad, blocked: [Nozzle { ink: 4, number: 0 }] }.problem() == :blocked
  huge = Settings { ..bad, width: 16_777_216, inks: 16, nozzles: 65_535, pitch: 65_535 }
  expect huge.problem() == :too_large
}
