// Makes and draws heads, for the tests.
import random { Rng }
import ./drops { solid }
import ./setup { Nozzle, Settings }

const one_size: [u16; 1] = [solid]

// One ink and one drop size, a pitch of 1, and no nozzle that's blocked or rests.
pub fn head(width: Int, nozzles: Int, overlap: Int) -> Settings {
  Settings {
    width,
    inks: 1,
    drop_volumes: one_size,
    ink_limit: solid,
    nozzles,
    pitch: 1,
    overlap,
    blocked: [],
  }
}

// These nozzles of the first ink.
pub fn nozzles(numbers: [Int]) -> List<Nozzle> { numbers.map(number => Nozzle { ink: 0, number }) }

// Volumes that are usual, tiny, nearly solid or anything else.
pub fn draw_volumes(edit rng: Rng, sizes: Size) -> List<u16> {
  var smaller = Set<u16>()
  while smaller.size < sizes - 1 {
    tiny = 1 + rng.below(1 << rng.below(12))
    usual = [16_000, 36_000][rng.below(2)]
    smaller.add(u16([usual, tiny, solid - tiny, 1 + rng.below(solid - 1)][rng.below(4)]))
  }

  smaller.keys().sorted() + [solid]
}

// At least half of the heads rest no nozzle.
pub fn draw_rest(edit rng: Rng, nozzles: Int) -> Int { rng.below(2) * rng.below((nozzles + 1) / 2) }
