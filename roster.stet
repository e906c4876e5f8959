// Shares the pixels of each row among the working nozzles that pass over it.
//
// Those nozzles take the row's pixels in turn. A blocked one gets no turn, so its work is spread
// evenly over the rest. While two or more work, drops that are side by side land in different
// passes, so the first has time to dry.
import ./weave { Weave }

// The pixels of a row whose columns leave `first` when they're divided by `period`.
pub data Share { first: Size, period: Size } where first < period

pub fn Share.has(self, column: Size) -> Bool { column % @period == @first }

// The nozzles of one ink.
pub type Roster {
  weave: Weave,
  // Each nozzle's place among the working nozzles of its team, or none if it's blocked.
  turns: List<Size?>,
  // How many nozzles work in each team.
  working: List<Size>,
}

pub fn Roster.new(weave: Weave, is_blocked: [Bool]) -> Roster {
  require is_blocked.size == weave.nozzles

  var turns = List<Size?>(), working = List<Size>.filled(weave.teams, 0)
  for nozzle in 0..weave.nozzles {
    if is_blocked[nozzle] {
      turns.push(none)
    } else {
      team = weave.team_of_nozzle(nozzle)
      turns.push(working[team])
      working[team] += 1
    }
  }

  Roster { weave, turns, working }
}

// The pixels that a nozzle prints of its row, or none if it's blocked. `stagger` rotates the turns,
// and has to be the same for all the nozzles that print one row.
pub fn Roster.share(self, nozzle: Size, stagger: Size) -> Share? {
  turn = try @turns[nozzle]
  period = @working[@weave.team_of_nozzle(nozzle)]
  Share { first: (turn + stagger) % period, period }
}

pub fn Roster.can_print(self, row: Size) -> Bool { @working[@weave.team_of_row(row)] > 0 }

pub fn Roster.can_print_every_row(self) -> Bool { @working.all(count => count > 0) }
