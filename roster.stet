// Shares the pixels of each row among the working nozzles that pass over it.
//
// Those nozzles take the row's pixels in turn. A blocked one gets no turn, so its work is spread
// evenly over the rest. While two or more work, drops that are side by side land in different
// passes, so the first has time to dry.
import ./weave { Weave }

// The pixels of a row whose columns leave `first` when they're divided by `period`.
pub data Share { first: Size, period: Size } where first < period

pub spec fn Share.has(self, column: Int) -> Bool { column % @period == @first }

// It has room for a few Sizes added up.
pub type Stagger = Int where 0 <= it <= 1 << 58

// The nozzles of one ink.
pub type Roster {
  pub readonly weave: Weave,
  // Each nozzle's place among the working nozzles of its team, or none if it's blocked.
  turns: List<Size?>,
  // How many nozzles work in each team.
  working: List<Size>,
}
  claim @turns.size == @weave.nozzles and @working.size == @weave.teams
  claim are_in_turn(@weave, @turns, @working)

// Each team's working nozzles have the turns from 0 up, with none missing or repeated.
spec fn are_in_turn(weave: Weave, turns: [Size?], working: [Size]) -> Bool {
  (every nozzle in 0..turns.size {
    if turns[nozzle] is some(turn) { turn < working[nozzle % weave.teams] }
  })
    and (every a in 0..turns.size {
      every b in 0..a {
        if turns[a] is not none and a % weave.teams == b % weave.teams { turns[a] != turns[b] }
      }
    })
    and every team in 0..working.size {
      every turn in 0..working[team] {
        any nozzle in 0..turns.size { nozzle % weave.teams == team and turns[nozzle] == turn }
      }
    }
}

pub spec fn Roster.works(self, nozzle: Size) -> Bool { @turns[nozzle] is not none }

pub fn Roster.new(weave: Weave, is_blocked: [Bool]) -> Roster {
  require is_blocked.size == weave.nozzles
  claim result.weave == weave
  claim every nozzle in 0..weave.nozzles { result.works(nozzle) == not is_blocked[nozzle] }

  var turns = List<Size?>(), working = List<Size>.filled(weave.teams, 0)
  for nozzle in 0..weave.nozzles {
    if is_blocked[nozzle] {
      turns.push(none)
    } else {
      team = weave.team_of_nozzle(nozzle)
      turns.push(working[team])
      working[team] += 1
    }
  }

  Roster { weave, turns, working }
}

// The pixels that a nozzle prints of its row, or none if it's blocked. `stagger` rotates the turns,
// and has to be the same for all the nozzles that print one row.
pub fn Roster.share(self, nozzle: Size, stagger: Stagger) -> Share? {
  proved require nozzle < @weave.nozzles

  // A blocked nozzle is never given a drop.
  claim (result is not none) == @works(nozzle)
  claim every column: Int {
    @prints(nozzle, column, stagger) == (result is some(share) and share.has(column))
  }

  turn = try @turns[nozzle]
  period = @working[@weave.team_of_nozzle(nozzle)]
  Share { first: (turn + stagger) % period, period }
}

pub fn Roster.can_print(self, row: Size) -> Bool {
  // A row is only given up when all of its team is blocked.
  claim result == any nozzle in 0..@weave.nozzles {
    @works(nozzle) and @weave.team_of_nozzle(nozzle) == @weave.team_of_row(row)
  }

  @working[@weave.team_of_row(row)] > 0
}

pub fn Roster.can_print_every_row(self) -> Bool { @working.all(count => count > 0) }

pub spec fn Roster.prints(self, nozzle: Size, column: Int, stagger: Int) -> Bool {
  @turns[nozzle] is some(turn)
    and (turn + stagger) % @working[nozzle % @weave.teams]
      == column % @working[nozzle % @weave.teams]
}

// No two nozzles of a team print the same pixel.
pub proof fn no_pixel_is_shared(roster: Roster, a: Size, b: Size, column: Int, stagger: Int) {
  require a < b < roster.weave.nozzles
  require roster.weave.team_of_nozzle(a) == roster.weave.team_of_nozzle(b)
  claim not (roster.prints(a, column, stagger) and roster.prints(b, column, stagger))
}

// In a row that can be printed, some nozzle of its team prints each pixel.
pub proof fn no_pixel_is_missed(roster: Roster, row: Size, column: Int, stagger: Int) {
  require roster.can_print(row), 0 <= column, 0 <= stagger
  claim any nozzle in 0..roster.weave.nozzles {
    roster.weave.team_of_nozzle(nozzle) == roster.weave.team_of_row(row)
      and roster.prints(nozzle, column, stagger)
  }

  period = roster.working[roster.weave.team_of_row(row)]
  turn = (column - stagger).floor_mod(period)
  prove (turn + stagger) % period == column % period
  prove any nozzle in 0..roster.turns.size {
    nozzle % roster.weave.teams == roster.weave.team_of_row(row) and roster.turns[nozzle] == turn
  }
}

// A nozzle only prints two pixels that are side by side if it's the last of its team that works.
pub proof fn neighbors_are_apart(
  roster: Roster,
  nozzle: Size,
  other: Size,
  column: Int,
  stagger: Int,
) {
  require nozzle < roster.weave.nozzles, other < roster.weave.nozzles, other != nozzle, 0 <= column
  require roster.weave.team_of_nozzle(nozzle) == roster.weave.team_of_nozzle(other),
    roster.works(other)
  claim not (roster.prints(nozzle, column, stagger) and roster.prints(nozzle, column + 1, stagger))
}
