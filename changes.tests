// Changes the blocked nozzles in the middle of a banner of ten solid rows of 8 pixels.
import ./band { Cost }
import ./drops { solid }
import ./paper { Paper }
import ./press { Press }
import ./setup { Nozzle, Settings }

const one_size: [u16; 1] = [solid]

fn nozzles(numbers: [Int]) -> List<Nozzle> { numbers.map(number => Nozzle { ink: 0, number }) }

// With an overlap of 2, nozzles 0 and 2 pass over the even rows, and 1 and 3 over the odd ones.
fn head(overlap: Int = 2, blocked: [Nozzle] = []) -> Settings {
  Settings {
    width: 8,
    inks: 1,
    drop_volumes: one_size,
    ink_limit: solid,
    nozzles: 4,
    pitch: 1,
    overlap,
    blocked,
  }
}

fn solids(amounts: Size) -> List<u16> { List.filled(amounts, u16(solid)) }

fn after_rows(rows: Size, settings: Settings) -> Press {
  var press = Press(settings)
  press.push(solids(8 * rows))
  press
}

fn finished(take press: Press, amounts: Size) -> Paper {
  press.push(solids(amounts))
  press.finish()
  press.paper
}

fn unchanged(settings: Settings) -> Paper { finished(Press(settings), 80) }

// The nozzle that fired each column of a row, or -1.
fn fired_by(paper: Paper, row: Int) -> List<Int> {
  List.filled_by(8, x => paper.nozzles.get((row, x, 0)) else -1)
}

test "a nozzle's later rows go to the rest of its team, even if it blocks inside a row" {
  var press = after_rows(5, head()), later = after_rows(5, head())
  expect press.paper.advances.size == 3
  expect press.job.cost_of_change(nozzles([0])) == Cost { drops: 0, can_print_every_row: true }
  press.change(nozzles([0]))
  expect press.job.can_print_every_row()
  paper = finished(press, 40)
  expect fired_by(paper, 6) == [2; 8] and fired_by(paper, 8) == [2; 8]
  expect paper.printed.size == 80 and paper.reports == []

  later.push(solids(3))
  later.change(nozzles([0]))
  expect finished(later, 37) == paper
}

test "a change reports the drops that waited for a row's last nozzle" {
  var press = after_rows(5, head())
  expect press.job.cost_of_change(nozzles([2])) == Cost { drops: 4, can_print_every_row: true }
  press.change(nozzles([2]))
  expect press.paper.reported.keys() == [(4, 1, 0), (4, 3, 0), (4, 5, 0), (4, 7, 0)]
  paper = finished(press, 40)
  expect fired_by(paper, 6) == [0; 8] and fired_by(paper, 8) == [0; 8]
  expect paper.printed.size == 76 and paper.reports == [(4, 0, 4)]
}

test "a change's report is final, though the nozzle comes straight back" {
  var press = after_rows(5, head())
  press.change(nozzles([2]))
  press.change([])
  paper = finished(press, 40)
  expect paper.reports == [(4, 0, 4)]

  var usual = unchanged(head())
  usual.nozzles.retain((spot, _) => not paper.reported.has(spot))
  expect paper.nozzles == usual.nozzles and paper.advances == usual.advances
}

test "a row that was reported as it arrived stays empty when its nozzles come back" {
  blocked = nozzles([0, 2])
  var press = after_rows(5, head(blocked: blocked))
  expect press.paper.reports == [(0, 0, 8), (2, 0, 8), (4, 0, 8)]
  expect not press.job.can_print_every_row()
  press.change([])
  expect press.job.can_print_every_row()
  paper = finished(press, 40)
  expect fired_by(paper, 4) == [-1; 8]
  expect not fired_by(paper, 6).has(-1) and not fired_by(paper, 8).has(-1)
  expect paper.printed.size == 56 and paper.reports.size == 3
}

test "a change reports the rows that have arrived, and later ones are reported as they do" {
  var press = after_rows(6, head())
  expect press.job.cost_of_change(nozzles([3, 1, 3]))
    == Cost { drops: 12, can_print_every_row: false }
  press.change(nozzles([3, 1, 3]))
  expect press.paper.reports == [(3, 0, 4), (5, 0, 8)] and not press.job.can_print_every_row()
  press.push(solids(16))
  expect press.paper.reports[2..] == [(7, 0, 8)]
  paper = finished(press, 16)
  expect paper.printed.size == 52 and paper.reports[3..] == [(9, 0, 8)]
}

test "a begun row's drops are shared among the nozzles that are left" {
  var press = after_rows(5, head(4))
  expect [2, 3, 4].map(row => fired_by(press.paper, row).count(by => by == -1)) == [2, 4, 6]
  press.change(nozzles([3]))
  expect press.paper.reported.keys() == [(2, 3, 0), (2, 7, 0)]
  paper = finished(press, 40)
  expect fired_by(paper, 3).count(by => by == 2) == 4
  expect fired_by(paper, 4) == [0, 2, 1, 2, 0, 2, 1, 2]
  expect paper.printed.size == 78 and paper.reports == [(2, 0, 2)]
}

test "a nozzle that has just come back takes over a begun row" {
  blocked = nozzles([3])
  var press = after_rows(5, head(4, blocked))
  press.change(nozzles([1, 2]))
  paper = finished(press, 40)
  expect fired_by(paper, 4) == [3, 3, 0, 3, 3, 0, 3, 3] and paper.printed.size == 80
}

test "asking, and giving the same list again, change nothing" {
  blocked = nozzles([1])
  settings = head(each(2, 4), blocked)
  var press = Press(settings)
  for _ in 0..80 {
    press.push([solid])
    expect not press.job.cost_of_change(nozzles([0, 1, 2, 3])).can_print_every_row
    press.change(blocked)
  }

  paper = finished(press, 0)
  expect paper == unchanged(settings) and paper.reports == []
}

test "a list governs the passes that finishing sends" {
  var press = after_rows(10, head())
  press.change(nozzles([1]))
  expect fired_by(finished(press, 0), 9) == [3; 8]
}

test "a list with a nozzle that isn't on the head is refused, and changes nothing" {
  (ink, number) = each((0, 4), (1, 0), (0, -1), (-1, 0))
  blocked = [Nozzle { ink: 0, number: 2 }, Nozzle { ink, number }]
  var press = after_rows(5, head())
  expect press.job.cost_of_change(blocked) fails :blocked
  expect press.change(blocked) fails :blocked
  paper = finished(press, 40)
  expect paper == unchanged(head()) and paper.printed.size == 80
}

test "once the banner is finished, any list is refused for that reason" {
  blocked = each(nozzles([]), nozzles([4]))
  var press = after_rows(10, head())
  press.finish()
  expect press.job.cost_of_change(blocked) fails :finished
  expect press.change(blocked) fails :finished
}
