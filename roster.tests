import ./heads { nozzles }

// Six nozzles in two teams: the even ones pass over row 0, and the odd ones over row 1.
fn roster_without(blocked: [Int], rest: Size = 0) -> Roster {
  Roster(Weave(6, 1, 3), rest, 0, nozzles(blocked))
}

fn deal_among(period: u16) -> Deal { Deal { period, stagger: 0 } }

test "a team's nozzles take the pixels in turn" {
  roster = roster_without([])
  expect roster.working_from(0) == 3
  for turn, nozzle in [0, 2, 4] {
    expect roster.share(0, nozzle, deal_among(3)) == Share { first: turn, period: 3 }
  }

  expect roster.share(0, 4, Deal { period: 3, stagger: 1 }) == Share { first: 0, period: 3 }
}

test "a blocked nozzle's pixels go to its own team" {
  roster = roster_without([2])
  expect roster.working_from(0) == 2 and roster.working_from(1) == 3
  expect roster.share(0, 2, deal_among(2)) is none
  expect roster.share(0, 0, deal_among(2)) == Share { first: 0, period: 2 }
  expect roster.share(0, 4, deal_among(2)) == Share { first: 1, period: 2 }
  expect roster.share(1, 3, deal_among(3)) == Share { first: 1, period: 3 }
  expect roster.can_print_every_row()
}

test "a row is lost only when its whole team is blocked" {
  roster = roster_without([1, 3, 5, 0, 2])
  expect roster.can_print(0) and not roster.can_print(1) and not roster.can_print_every_row()
}

test "whichever nozzles are blocked, each pixel has one nozzle or its row can't be printed" {
  for overlap in 1..=7 {
    weave = Weave(7, 2, overlap)
    for pattern in 0..1 << 7 {
      is_blocked = List.filled_by(7, nozzle => ((pattern >> nozzle) & 1) == 1)
      roster = Roster(weave, 0, 0, nozzles(List.filled_by(7, n => n).filter(n => is_blocked[n])))
      for row in 0..14 {
        team = List
          .filled_by(7, nozzle => nozzle)
          .filter(nozzle => weave.team_of_nozzle(nozzle) == weave.team_of_row(row))
        expect roster.can_print(row) == team.any(nozzle => not is_blocked[nozzle])

        deal = Deal { period: roster.working_from(weave.team_of_row(row)), stagger: row }
        shares = team.filter_map(nozzle => roster.share(row, nozzle, deal))
        for column in 0..8 {
          expect shares.count(share => column % share.period == share.first)
            == Int(roster.can_print(row))
        }
      }
    }
  }
}

test "a roster blocks its own ink's nozzles, in any order, and twice" {
  blocked = [(3, 5), (0, 1), (3, 0), (3, 5)].map(((ink, number)) => Nozzle { ink, number })
  roster = Roster(Weave(6, 4, 2), 0, 3, blocked)
  expect List.filled_by(6, nozzle => roster.works(nozzle)) == [false, true, true, true, true, false]
}

test "a roster counts the working nozzles that a row has yet to meet" {
  roster = roster_without([2, 5])
  expect List.filled_by(8, nozzle => roster.working_from(nozzle)) == [2, 2, 1, 1, 1, 0, 0, 0]
}

test "a new list replaces the old one" {
  var roster = roster_without([0, 3, 4])
  roster.set_blocked(0, nozzles([1, 4]), 0)
  expect roster == roster_without([1, 4])
}

test "the nozzles at the ends of the head aren't on duty while they rest" {
  roster = roster_without([3])
  expect List.filled_by(8, nozzle => roster.on_duty_from(nozzle, 1)) == [2, 1, 2, 0, 1, 0, 0, 0]
  expect List.filled_by(8, nozzle => roster.on_duty_from(nozzle, 2)) == [1, 0, 1, 0, 0, 0, 0, 0]
}

test "a resting nozzle's pixels go to its own team" {
  roster = roster_without([], rest: 1)
  expect roster.share(0, 0, deal_among(2)) is none and roster.share(1, 5, deal_among(2)) is none
  for turn, nozzle in [2, 4] {
    expect roster.share(0, nozzle, deal_among(2)) == Share { first: turn, period: 2 }
  }
}

test "no nozzle can rest for a row that would have none on duty" {
  var roster = roster_without([], rest: 1)
  for next, resting in [0, 1, 0, 1, 0, 0] {
    // The list comes just as this nozzle is the next to pass over the row.
    row = next % 2
    roster.set_blocked(0, nozzles([2, 4]), row + next)
    expect roster.resting_for(row) == resting
  }
}
