// Changes the blocked nozzles in the middle of a banner of ten solid rows of 8 pixels.
import ./band { Cost }
import ./heads { head, nozzles }
import ./paper { Paper }
import ./press { after_rows, solid_banner }
import ./setup { Nozzle, Settings }

// Nozzles 0 and 2 pass over the even rows, and 1 and 3 over the odd ones.
const two_passes = head(width: 8, nozzles: 4, overlap: 2)

// Every nozzle passes over every row.
const four_passes = head(width: 8, nozzles: 4, overlap: 4)

// The nozzle that fired each column of a row, or -1.
fn fired_by(paper: Paper, row: Int) -> List<Int> {
  List.filled_by(8, x => paper.nozzles.get((row, x, 0)) else -1)
}

test "a nozzle's later rows go to the rest of its team, even if it blocks inside a row" {
  var press = after_rows(5, two_passes), later = after_rows(5, two_passes)
  expect press.paper.advances.size == 3
  expect press.job.cost_of_change(nozzles([0])) == Cost { drops: 0, can_print_every_row: true }
  press.change(nozzles([0]))
  expect press.job.can_print_every_row()
  paper = press.run_out()
  expect fired_by(paper, 6) == [2; 8] and fired_by(paper, 8) == [2; 8]
  expect paper.printed.size == 80 and paper.reports == []

  later.push(3)
  later.change(nozzles([0]))
  expect later.run_out() == paper
}

test "a change reports the drops that waited for a row's last nozzle" {
  var press = after_rows(5, two_passes)
  expect press.job.cost_of_change(nozzles([2])) == Cost { drops: 4, can_print_every_row: true }
  press.change(nozzles([2]))
  expect press.paper.reported.keys() == [(4, 1, 0), (4, 3, 0), (4, 5, 0), (4, 7, 0)]
  paper = press.run_out()
  expect fired_by(paper, 6) == [0; 8] and fired_by(paper, 8) == [0; 8]
  expect paper.printed.size == 76 and paper.reports == [(4, 0, 4)]
}

test "a change's report is final, though the nozzle comes straight back" {
  var press = after_rows(5, two_passes)
  press.change(nozzles([2]))
  press.change([])
  paper = press.run_out()
  expect paper.reports == [(4, 0, 4)]

  var usual = solid_banner(two_passes)
  usual.nozzles.retain((spot, _) => not paper.reported.has(spot))
  expect paper.nozzles == usual.nozzles and paper.advances == usual.advances
}

test "a row that was reported as it arrived stays empty when its nozzles come back" {
  blocked = nozzles([0, 2])
  var press = after_rows(5, Settings { ..two_passes, blocked })
  expect press.paper.reports == [(0, 0, 8), (2, 0, 8), (4, 0, 8)]
  expect not press.job.can_print_every_row()
  press.change([])
  expect press.job.can_print_every_row()
  paper = press.run_out()
  expect fired_by(paper, 4) == [-1; 8]
  expect not fired_by(paper, 6).has(-1) and not fired_by(paper, 8).has(-1)
  expect paper.printed.size == 56 and paper.reports.size == 3
}

test "a change reports the rows that have arrived, and later ones are reported as they do" {
  var press = after_rows(6, two_passes)
  expect press.job.cost_of_change(nozzles([3, 1, 3]))
    == Cost { drops: 12, can_print_every_row: false }
  press.change(nozzles([3, 1, 3]))
  expect press.paper.reports == [(3, 0, 4), (5, 0, 8)] and not press.job.can_print_every_row()
  press.push_rows(2)
  expect press.paper.reports[2..] == [(7, 0, 8)]
  paper = press.run_out()
  expect paper.printed.size == 52 and paper.reports[3..] == [(9, 0, 8)]
}

test "a begun row's drops are shared among the nozzles that are left" {
  var press = after_rows(5, four_passes)
  expect [2, 3, 4].map(row => fired_by(press.paper, row).count(by => by == -1)) == [2, 4, 6]
  press.change(nozzles([3]))
  expect press.paper.reported.keys() == [(2, 3, 0), (2, 7, 0)]
  paper = press.run_out()
  expect fired_by(paper, 3).count(by => by == 2) == 4
  expect fired_by(paper, 4) == [0, 2, 1, 2, 0, 2, 1, 2]
  expect paper.printed.size == 78 and paper.reports == [(2, 0, 2)]
}

test "a nozzle that has just come back takes over a begun row" {
  blocked = nozzles([3])
  var press = after_rows(5, Settings { ..four_passes, blocked })
  press.change(nozzles([1, 2]))
  paper = press.run_out()
  expect fired_by(paper, 4) == [3, 3, 0, 3, 3, 0, 3, 3] and paper.printed.size == 80
}

test "asking, and giving the same list again, change nothing" {
  blocked = nozzles([1])
  settings = Settings { ..each(two_passes, four_passes), blocked }
  var press = after_rows(0, settings)
  for _ in 0..80 {
    press.push(1)
    expect not press.job.cost_of_change(nozzles([0, 1, 2, 3])).can_print_every_row
    press.change(blocked)
  }

  paper = press.run_out()
  expect paper == solid_banner(settings) and paper.reports == []
}

test "a list governs the passes that finishing sends" {
  var press = after_rows(10, two_passes)
  press.change(nozzles([1]))
  expect fired_by(press.run_out(), 9) == [3; 8]
}

test "a list with a nozzle that isn't on the head is refused, and changes nothing" {
  (ink, number) = each((0, 4), (1, 0), (0, -1), (-1, 0))
  blocked = [Nozzle { ink: 0, number: 2 }, Nozzle { ink, number }]
  var press = after_rows(5, two_passes)
  expect press.job.cost_of_change(blocked) fails :blocked
  expect press.change(blocked) fails :blocked
  paper = press.run_out()
  expect paper == solid_banner(two_passes) and paper.printed.size == 80
}

test "once the banner is finished, any list is refused for that reason" {
  blocked = each(nozzles([]), nozzles([4]))
  var press = after_rows(10, two_passes)
  press.finish()
  expect press.job.cost_of_change(blocked) fails :finished
  expect press.change(blocked) fails :finished
}
