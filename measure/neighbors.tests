import random

const three_sizes: List<u16> = [16_000, 36_000, solid]

type Inks = Int where 1 <= it <= 4

test "any two colors that are a level apart print nearly alike" (seed: u32, inks: Inks) {
  set_time_limit(120s)
  var rng = random.new(seed)
  step = Neighbors.draw(edit rng, three_sizes, inks).step()
  expect step.total <= 4.0 and step.ink <= 3.0
}
