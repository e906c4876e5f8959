// A simulated printer for the tests. It knows nothing of the weave: it moves the paper by each
// advance, and notes where each drop lands.
import ./outlet { Output, Unprintable }
import ./setup { Nozzle, Settings }

// A row, a column and an ink.
pub type Spot = (Int, Int, Int)

pub data Paper {
  // The row under nozzle 0.
  position: Int = 0,
  advances: List<Int> = [],
  printed: Map<Spot, Int> = Map(),
  reported: Map<Spot, Int> = Map(),
  // The row, ink and count of each report, in order.
  reports: List<(Int, Int, Int)> = [],
  // Each row and ink that a working nozzle has passed over.
  reached: Set<(Int, Int)> = Set(),
  // The pass that printed each drop.
  passes: Map<Spot, Int> = Map(),
  // The nozzle that did.
  nozzles: Map<Spot, Int> = Map(),
}

// The columns and sizes of a line's drops, including any in its spare bits.
fn drops_in(line: [u8]) -> List<(Int, Int)> {
  List
    .filled_by(4 * line.size, x => (x, Int(line[x / 4]) / 4.pow(3 - x % 4) % 4))
    .filter(((_, size)) => size > 0)
}

pub fn Paper.receive(edit self, settings: Settings, output: Output) {
  match output {
    :unprintable(loss) => {
      expect @advances.is_empty() or @position < loss.row
      @give_up(settings, loss)
    }
    :pass(pass) => {
      expect if @advances.is_empty() { pass.advance == 0 } else { pass.advance >= 1 }
      @advances.push(pass.advance)
      @position += pass.advance
      expect pass.row == @position and pass.is_blank == pass.lines.all(byte => byte == 0)
      expect pass.bytes_per_line == (settings.width + 3) / 4
      expect pass.lines.size == settings.inks * settings.nozzles * pass.bytes_per_line

      for at, line in pass.lines.chunks(pass.bytes_per_line).list() {
        @fire(settings, Nozzle { ink: at / settings.nozzles, number: at % settings.nozzles }, line)
      }
    }
  }
}

// A change of the blocked nozzles sends no pass, and may report a row that's begun.
pub fn Paper.receive_from_change(edit self, settings: Settings, output: Output) {
  :unprintable(loss) = output else panic("a change sent a pass")
  @give_up(settings, loss)
}

fn Paper.give_up(edit self, settings: Settings, loss: Unprintable) {
  drops = drops_in(loss.line)
  expect loss.line.size == (settings.width + 3) / 4
  expect loss.drops == drops.size and loss.drops > 0
  for (x, size) in drops {
    expect not @reported.has((loss.row, x, loss.ink)) and not @printed.has((loss.row, x, loss.ink))
    @reported[(loss.row, x, loss.ink)] = size
  }

  @reports.push((loss.row, loss.ink, loss.drops))
}

fn Paper.fire(edit self, settings: Settings, nozzle: Nozzle, line: [u8]) {
  row = @position - nozzle.number * settings.pitch
  is_working = not settings.blocked.has(nozzle)
  if is_working { @reached.add((row, nozzle.ink)) }
  for (x, size) in drops_in(line) {
    expect is_working and not @printed.has((row, x, nozzle.ink))
    expect not @reported.has((row, x, nozzle.ink))
    @printed[(row, x, nozzle.ink)] = size
    @passes[(row, x, nozzle.ink)] = @advances.size
    @nozzles[(row, x, nozzle.ink)] = nozzle.number
  }
}

// How many drops of a row each nozzle fired, on a head that has this many.
pub fn Paper.drops_by_nozzle(self, row: Int, nozzles: Size) -> List<Int> {
  List.filled_by(nozzles, nozzle => @nozzles.count((spot, by) => spot.0 == row and by == nozzle))
}

// Expects each drop of the plan to be printed, or else reported because no working nozzle came by.
pub fn Paper.expect_plan(self, plan: [List<List<Int>>]) {
  var printable = Map<Spot, Int>(), unprintable = Map<Spot, Int>()
  for y, row in plan {
    for x, pixel in row {
      for ink, size in pixel {
        if size == 0 { continue }
        edit expected = if @reached.has((y, ink)) { printable } else { unprintable }
        expected[(y, x, ink)] = size
      }
    }
  }

  expect @printed == printable
  expect @reported == unprintable
}
