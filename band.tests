import random
import ./heads { head }
import ./paper { Paper }
import ./setup { Nozzle, Settings }

fn two_inks(nozzles: Int, pitch: Int, overlap: Int, blocked: [Nozzle]) -> Settings {
  Settings { ..head(9, nozzles, overlap), inks: 2, pitch, blocked }
}

fn plan_of(rows: Size, size: fn() -> Int) -> List<List<List<Int>>> {
  List.filled_by(rows, _ => List.filled_by(9, _ => [size(), size()]))
}

fn print(settings: Settings, plan: [List<List<Int>>]) -> Paper {
  weave = Weave(settings.nozzles, settings.pitch, settings.overlap)
  var band = Band(weave, settings.inks, settings.width, settings.blocked, 0), paper = Paper {}
  for row in plan {
    sizes = row.flat_map(pixel => pixel.map(size => DropSize(u8(size))))
    band.add_row(sizes, output => paper.receive(settings, output))
  }

  band.finish(output => paper.receive(settings, output))
  paper.expect_plan(plan)
  paper
}

test "the passes stop once the last row has left the head" {
  settings = two_inks(4, 2, 2, [])
  expect print(settings, []).advances == []
  expect print(settings, plan_of(1, () => 3)).advances == [0, 3, 1]
  expect print(settings, plan_of(3, () => 3)).advances == [0, 3, 1, 3, 1]
}

test "with one pass, a blocked nozzle's drops are reported" {
  paper = print(two_inks(3, 1, 1, [Nozzle { ink: 1, number: 1 }]), plan_of(6, () => 2))
  expect Set.of(paper.reported.keys().map(((y, _, ink)) => (y, ink))) == Set.of([(2, 1), (5, 1)])
}

test "with two passes, the other one prints them" {
  paper = print(two_inks(6, 2, 2, [Nozzle { ink: 1, number: 1 }]), plan_of(30, () => 2))
  expect paper.reported.is_empty()
}

test "a pass wets no two neighbors, nor two inks of a pixel" {
  paper = print(two_inks(12, each(1, 2, 3), each(2, 3, 4), []), plan_of(30, () => 3))
  for (y, x, ink), pass in paper.passes {
    for neighbor in [(y + 1, x, ink), (y, x + 1, ink), (y, x, ink + 1)] {
      expect paper.passes.get(neighbor) != pass
    }
  }
}

test "on any head, every drop is printed once or reported" (seed: u32) {
  var rng = random.new(seed)
  nozzles = 1 + rng.below(10)
  blocked = List.filled_by(rng.below(2 * nozzles), _ => {
    Nozzle { ink: rng.below(2), number: rng.below(nozzles) }
  })

  settings = two_inks(nozzles, 1 + rng.below(6), 1 + rng.below(nozzles), blocked)
  _ = print(settings, plan_of(rng.below(90), () => rng.below(4)))
}
