// Rests the nozzles at the ends of the head, on a banner of ten solid rows of 12 pixels.
import random
import ./band { Cost }
import ./drops { solid }
import ./halftoner { Job }
import ./heads { head, nozzles }
import ./measure/colors { percent, usual_drops }
import ./paper { Paper }
import ./press { Press, after_rows, solid_banner }
import ./setup { BadSettings, Nozzle, Settings }

// The even nozzles pass over the even rows, and the odd nozzles over the odd ones.
fn resting(rest: Int, blocked: [Nozzle] = []) -> Settings {
  Settings { ..head(width: 12, nozzles: 8, overlap: 4), blocked, rest }
}

fn shares(paper: Paper, row: Int) -> List<Int> { paper.drops_by_nozzle(row, 8) }

fn expect_shares(paper: Paper, even: [Int], odd: [Int]) {
  for row in 0..10 {
    expect shares(paper, row) == if row % 2 == 0 { even } else { odd }
  }

  expect paper.reports == []
}

fn are_neighbors_apart(paper: Paper) -> Bool {
  paper.passes.all((spot, pass) => paper.passes.get((spot.0, spot.1 + 1, 0)) != pass)
}

test "the other nozzles share a resting one's drops evenly, and the paper moves as before" {
  paper = solid_banner(resting(1))
  expect_shares(paper, [0, 0, 4, 0, 4, 0, 4, 0], [0, 4, 0, 4, 0, 4, 0, 0])
  expect are_neighbors_apart(paper)
  expect paper.advances == [0, 2, 2, 2, 2, 2, 2, 2, 2]
  expect paper.advances == solid_banner(resting(0)).advances
}

test "two nozzles that are left take a row's pixels in turn" {
  paper = solid_banner(resting(2))
  expect_shares(paper, [0, 0, 6, 0, 6, 0, 0, 0], [0, 0, 0, 6, 0, 6, 0, 0])
  expect are_neighbors_apart(paper)
}

test "one nozzle that's left fires the whole row" {
  expect_shares(solid_banner(resting(3)), [0, 0, 0, 0, 12, 0, 0, 0], [0, 0, 0, 12, 0, 0, 0, 0])
  middle = [0, 0, 0, 12, 0, 0, 0, 0]
  expect_shares(solid_banner(Settings { ..resting(3), nozzles: 7, overlap: 7 }), middle, middle)
}

test "a resting nozzle may be listed as blocked, beside others" {
  paper = solid_banner(resting(1, nozzles([4, 7])))
  expect_shares(paper, [0, 0, 6, 0, 0, 0, 6, 0], [0, 4, 0, 4, 0, 4, 0, 0])
}

test "leaving a nozzle off a new list doesn't end its rest" {
  blocked = each(nozzles([2]), nozzles([0, 2, 7]))
  var press = after_rows(7, resting(1, blocked))
  press.change([])
  paper = press.run_out()
  for row in [0, 2, 4] { expect shares(paper, row) == [0, 0, 0, 0, 6, 0, 6, 0] }
  for row in [6, 8] { expect shares(paper, row) == [0, 0, 4, 0, 4, 0, 4, 0] }
  for row in 1..10 by 2 { expect shares(paper, row) == [0, 4, 0, 4, 0, 4, 0, 0] }
}

test "a change costs the drops that waited for a row's last nozzle, with others at rest" {
  var press = after_rows(7, resting(1))
  expect press.job.cost_of_change(nozzles([6])) == Cost { drops: 4, can_print_every_row: true }
  press.change(nozzles([6]))
  expect press.paper.reports == [(2, 0, 4)]
  paper = press.run_out()
  expect shares(paper, 4) == [0, 0, 4, 0, 8, 0, 0, 0]
  expect paper.printed.size == 116 and paper.reports.size == 1
}

test "on a real head, the paper gets the same drops and advances without the resting nozzles" {
  settings = Settings {
    ..resting(5),
    width: 5,
    inks: 4,
    drop_volumes: usual_drops,
    ink_limit: percent(260),
    nozzles: 180,
    pitch: 4,
  }

  var rng = random.new(7)
  amounts = List.filled_by(800 * 5 * 4, _ => u16([0, solid, rng.below(solid)][rng.below(3)]))
  paper = Press(settings, amounts).run_out()
  plain = Press(Settings { ..settings, rest: 0 }, amounts).run_out()
  expect Set.of(paper.nozzles.values()) == Set.of(List.filled_by(170, at => 5 + at))
  expect paper.printed == plain.printed and paper.advances == plain.advances
  expect paper.reports == []
}

test "a rest that's negative or leaves no nozzle is refused" {
  settings = resting(each(-1, 4))
  expect Job.new(settings) fails :rest
  expect Job.new(Settings { ..settings, width: 0 }) fails :width
  expect BadSettings.rest.explain() == "the rest has to be from 0 to less than half of the nozzles"
}

test "a resting nozzle fires a row whose other nozzles are all blocked" {
  blocked = nozzles([2, 4, 6])
  expect Job.new(resting(1, blocked)).can_print_every_row()
  expect_shares(
    solid_banner(resting(1, blocked)),
    [12, 0, 0, 0, 0, 0, 0, 0],
    [0, 4, 0, 4, 0, 4, 0, 0],
  )
}

test "two resting nozzles share such a row" {
  paper = solid_banner(resting(2, nozzles([3, 5])))
  expect_shares(paper, [0, 0, 6, 0, 6, 0, 0, 0], [0, 6, 0, 0, 0, 0, 0, 6])
  expect are_neighbors_apart(paper)
}

test "with no overlap, resting loses no row, since it changes nothing" {
  settings = Settings { ..resting(3), overlap: 1 }
  expect solid_banner(settings) == solid_banner(Settings { ..settings, rest: 0 })
}

test "a row is still lost if its resting nozzle is blocked too" {
  blocked = nozzles([0, 2, 4, 6])
  expect not Job.new(resting(1, blocked)).can_print_every_row()
  expect solid_banner(resting(1, blocked)).reports == List.filled_by(5, at => (2 * at, 0, 12))
}

test "a resting nozzle takes just the drops that a change would strand" {
  var press = after_rows(7, resting(1))
  expect press.job.cost_of_change(nozzles([5])) == Cost { drops: 0, can_print_every_row: true }
  press.change(nozzles([5]))
  paper = press.run_out()
  expect shares(paper, 1) == [0, 4, 0, 4, 0, 4, 0, 0]
  expect shares(paper, 3) == [0, 4, 0, 4, 0, 0, 0, 4]
  expect shares(paper, 5) == [0, 4, 0, 8, 0, 0, 0, 0]
  expect paper.printed.size == 120
}

test "it goes back to rest if another nozzle comes back in time" {
  var press = after_rows(7, resting(1))
  press.change(nozzles([5]))
  press.change([])
  paper = press.run_out()
  expect shares(paper, 3) == [0, 4, 0, 4, 0, 4, 0, 0]
  expect not paper.nozzles.values().has(7) and paper.printed.size == 120
}

test "with none blocked, a row keeps a nozzle for each `nozzles / overlap` that don't rest" {
  for count in 1..=9 {
    for overlap in 1..=count {
      for rest in 0..(count + 1) / 2 {
        paper = solid_banner(Settings { ..resting(rest), nozzles: count, overlap })
        kept = (count - 2 * rest) / (count / overlap)
        expect paper.nozzles.all((_, by) => rest <= by < count - rest) == (kept >= 1)
        if kept >= 2 { expect are_neighbors_apart(paper) }
      }
    }
  }
}
