// Shares the pixels of each row among the working nozzles that pass over it.
//
// Those nozzles take the row's pixels in turn. A blocked one gets no turn, so its work is spread
// evenly over the rest. While two or more work, drops that are side by side land in different
// passes, so the first has time to dry.
import ./setup { Nozzle }
import ./weave { Weave }

// The pixels of a row whose columns leave `first` when they're divided by `period`.
pub data Share { first: Size, period: Size } where first < period

pub spec fn Share.has(self, column: Int) -> Bool { column % @period == @first }

// It has room for a few Sizes added up.
pub type Stagger = Int where 0 <= it <= 1 << 58

// How one line is shared among `period` working nozzles. Their turns count down to 1, so a nozzle's
// turn is how many are left when it comes. `stagger` rotates the turns.
pub data Deal { period: Size, stagger: Stagger }

pub fn Deal.turn_of(self, column: Size) -> Size {
  proved require @period > 0

  @period - (column - @stagger).floor_mod(@period)
}

pub fn Deal.share(self, turn: Size) -> Share {
  proved require 1 <= turn <= @period

  Share { first: (@period - turn + @stagger) % @period, period: @period }
}

// The nozzles of one ink.
pub type Roster {
  pub readonly weave: Weave,
  // For each nozzle, how many of its team work from it on.
  counts: List<u16>,
}
  claim @counts.size == @weave.nozzles

pub fn Roster.new(weave: Weave, ink: Size, blocked: [Nozzle]) -> Roster {
  proved require every nozzle in blocked { 0 <= nozzle.number < weave.nozzles }
  claim result.weave == weave

  var roster = Roster { weave, counts: List.filled(weave.nozzles, 0) }
  roster.set_blocked(ink, blocked)
  roster
}

// Blocks just this ink's nozzles in the list, without allocating.
pub fn Roster.set_blocked(edit self, ink: Size, blocked: [Nozzle]) {
  proved require every nozzle in blocked { 0 <= nozzle.number < @weave.nozzles }
  claim @weave == old @weave

  @counts.fill(1)
  for nozzle in blocked {
    if nozzle.ink == ink { @counts[nozzle.number] = 0 }
  }

  for nozzle in reverse @weave.teams..@weave.nozzles {
    @counts[nozzle - @weave.teams] += @counts[nozzle]
  }
}

// How many working nozzles have yet to pass over a row, when this one is the next to.
pub fn Roster.left(self, nozzle: Size) -> u16 {
  if nozzle < @weave.nozzles { @counts[nozzle] } else { 0 }
}

pub fn Roster.works(self, nozzle: Size) -> Bool {
  proved require nozzle < @weave.nozzles

  @left(nozzle) > @left(nozzle + @weave.teams)
}

// The pixels that a nozzle prints of its row, or none if it's blocked.
pub fn Roster.share(self, nozzle: Size, deal: Deal) -> Share? {
  proved require nozzle < @weave.nozzles

  // A blocked nozzle is never given a drop.
  claim (result is not none) == @works(nozzle)
  claim every column: Int {
    @prints(nozzle, column, deal.stagger) == (result is some(share) and share.has(column))
  }

  if @works(nozzle) { deal.share(@left(nozzle)) } else { none }
}

pub fn Roster.can_print(self, row: Size) -> Bool {
  // A row is only given up when all of its team is blocked.
  claim result == any nozzle in 0..@weave.nozzles {
    @works(nozzle) and @weave.team_of_nozzle(nozzle) == @weave.team_of_row(row)
  }

  @left(@weave.team_of_row(row)) > 0
}

pub fn Roster.can_print_every_row(self) -> Bool { @counts[..@weave.teams].all(count => count > 0) }

pub spec fn Roster.prints(self, nozzle: Size, column: Int, stagger: Int) -> Bool {
  period = @left(nozzle % @weave.teams)
  @works(nozzle) and (period - @left(nozzle) + stagger) % period == column % period
}

// No two nozzles of a team print the same pixel.
pub proof fn no_pixel_is_shared(roster: Roster, a: Size, b: Size, column: Int, stagger: Int) {
  require a < b < roster.weave.nozzles
  require roster.weave.team_of_nozzle(a) == roster.weave.team_of_nozzle(b)
  claim not (roster.prints(a, column, stagger) and roster.prints(b, column, stagger))
}

// In a row that can be printed, some nozzle of its team prints each pixel.
pub proof fn no_pixel_is_missed(roster: Roster, row: Size, column: Int, stagger: Int) {
  require roster.can_print(row), 0 <= column, 0 <= stagger
  claim any nozzle in 0..roster.weave.nozzles {
    roster.weave.team_of_nozzle(nozzle) == roster.weave.team_of_row(row)
      and roster.prints(nozzle, column, stagger)
  }
}

// A nozzle only prints two pixels that are side by side if it's the last of its team that works.
pub proof fn neighbors_are_apart(
  roster: Roster,
  nozzle: Size,
  other: Size,
  column: Int,
  stagger: Int,
) {
  require nozzle < roster.weave.nozzles, other < roster.weave.nozzles, other != nozzle, 0 <= column
  require roster.weave.team_of_nozzle(nozzle) == roster.weave.team_of_nozzle(other),
    roster.works(other)
  claim not (roster.prints(nozzle, column, stagger) and roster.prints(nozzle, column + 1, stagger))
}
