// Shares the pixels of each row among the nozzles that pass over it.
//
// A nozzle is *working* unless it's blocked, and *on duty* for a row if it's working and doesn't
// rest for it. Those on duty take the row's pixels in turn, so the work of the others is spread
// evenly over them. While there are two or more, drops that are side by side land in different
// passes, so the first has time to dry.
//
// `rest` is always the job's setting. `resting` is how many nozzles do rest at each end of the head
// for one row, which is that many if the row can spare them, and otherwise none.
import ./setup { Nozzle }
import ./weave { Weave }

// The pixels of a row whose columns leave `first` when they're divided by `period`.
pub data Share { first: Size, period: Size } where first < period

pub spec fn Share.has(self, column: Int) -> Bool { column % @period == @first }

// It has room for a few Sizes added up.
pub type Stagger = Int where 0 <= it <= 1 << 58

// How one line is shared among `period` nozzles on duty. Their turns count down to 1, so a nozzle's
// turn is how many are left when it comes. `stagger` rotates the turns.
pub data Deal { period: u16, stagger: Stagger }

pub spec fn turn_at(period: Int, stagger: Int, column: Int) -> Int {
  opaque

  claim if period > 0 { 1 <= result <= period } else { result == 0 }

  if period > 0 { period - (column - stagger).floor_mod(period) } else { 0 }
}

// The column's turn is among the last `left`.
pub spec fn Deal.is_waiting(self, column: Int, left: Int) -> Bool {
  1 <= turn_at(@period, @stagger, column) <= left
}

pub fn Deal.turn_of(self, column: Size) -> Size {
  proved require @period > 0
  claim result == turn_at(@period, @stagger, column)

  @period - (column - @stagger).floor_mod(@period)
}

pub fn Deal.share(self, turn: Size) -> Share {
  proved require 1 <= turn <= @period
  claim every column: Size {
    result.has(column) == (turn_at(@period, @stagger, column) == turn)
  }

  Share { first: (@period - turn + @stagger) % @period, period: @period }
}

// The nozzles of one ink, by one list of blocked nozzles.
pub type Roster {
  pub readonly weave: Weave,
  pub readonly rest: Size,
  // How many rows had arrived when the list was given.
  pub readonly listed_at: Size = 0,
  // For each nozzle, how many of its team work from it on.
  counts: List<u16>,
}
  claim @counts.size == @weave.nozzles and counts_fall(@weave, @counts)
  claim 2 * @rest < @weave.nozzles

spec fn counts_fall(weave: Weave, counts: [u16]) -> Bool {
  opaque

  every nozzle in weave.teams..counts.size { counts[nozzle] <= counts[nozzle - weave.teams] }
}

pub spec fn Roster.is_of(self, crew: Crew) -> Bool {
  @weave == crew.weave
    and every nozzle in 0..@counts.size { @counts[nozzle] == crew.on_duty_from(nozzle) }
}

pub fn Roster.new(weave: Weave, rest: Size, ink: Size, blocked: [Nozzle]) -> Roster {
  proved require 2 * rest < weave.nozzles
  proved require every nozzle in blocked { 0 <= nozzle.number < weave.nozzles }
  claim result.is_of(Crew { weave, ink, blocked }) and result.rest == rest and result.listed_at == 0

  var roster = Roster { weave, rest, counts: List.filled(weave.nozzles, 0) }
  roster.set_blocked(ink, blocked, 0)
  roster
}

// Blocks just this ink's nozzles in a list that's given after this many rows, without allocating.
pub fn Roster.set_blocked(edit self, ink: Size, blocked: [Nozzle], rows: Size) {
  spec crew = Crew { weave: old @weave, ink, blocked }

  proved require every nozzle in blocked { 0 <= nozzle.number < @weave.nozzles }
  claim @is_of(crew) and @listed_at == rows

  @listed_at = rows
  @counts.fill(1)
  for nozzle in blocked {
    if nozzle.ink == ink { @counts[nozzle.number] = 0 }
  }

  for nozzle in reverse @weave.teams..@weave.nozzles {
    invariant every number in 0..@counts.size {
      @counts[number]
        == if number + @weave.teams >= nozzle {
          crew.on_duty_from(number)
        } else {
          Int(crew.is_on_duty(number))
        }
    }

    @counts[nozzle - @weave.teams] += @counts[nozzle]
  }
}

// How many working nozzles have yet to pass over a row, when this one is the next to.
pub fn Roster.working_from(self, nozzle: Int) -> u16 {
  proved require nozzle >= 0

  if nozzle < @weave.nozzles { @counts[nozzle] } else { 0 }
}

pub fn Roster.works(self, nozzle: Size) -> Bool {
  proved require nozzle < @weave.nozzles

  @working_from(nozzle) > @working_from(nozzle + @weave.teams)
}

// How many of a nozzle's team are on duty from it on, while this many rest at each end of the head.
pub fn Roster.on_duty_from(self, nozzle: Int, resting: Size) -> u16 {
  proved require nozzle >= 0 and 2 * resting < @weave.nozzles

  (first, end) =
    (@weave.first_from(nozzle, resting), @weave.first_from(nozzle, @weave.nozzles - resting))
  proof count_falls(self, first, end)
  @working_from(first) - @working_from(end)
}

// How many rest for a row. A drop is never given up while a working nozzle could fire it, so none
// do if that would have left none on duty when the list was given.
pub fn Roster.resting_for(self, row: Size) -> Size {
  if @on_duty_from(@weave.next_nozzle(row, @listed_at), @rest) > 0 { @rest } else { 0 }
}

// How many nozzles on duty have yet to pass over a row, when this one is the next to.
pub inline fn Roster.on_duty_for(self, row: Size, next: Int) -> u16 {
  proved require @weave.leads_to(@weave.next_nozzle(row, @listed_at), next)
  claim result == @on_duty_from(next, @resting_for(row))

  proof middle_falls(self, @weave.next_nozzle(row, @listed_at), next)
  proof middle_is_within(self, next, @rest)
  proof middle_is_within(self, next, 0)

  // This runs for every line, and `resting_for` takes several divisions, so that's asked last.
  working = @working_from(next)
  if @rest == 0 or working == 0 { return working }
  in_middle = @on_duty_from(next, @rest)
  if in_middle > 0 or @resting_for(row) > 0 { in_middle } else { working }
}

// The pixels that a nozzle prints of a row, or none if it's blocked or resting.
pub fn Roster.share(self, row: Size, nozzle: Size, deal: Deal) -> Share? {
  spec resting = @resting_for(row)
  spec is_on_duty = @on_duty_from(nozzle, resting) > @on_duty_from(nozzle + @weave.teams, resting)

  proved require nozzle < @weave.nozzles
    and @weave.leads_to(@weave.next_nozzle(row, @listed_at), nozzle)
  proved require @on_duty_from(nozzle, resting) <= deal.period

  // A nozzle that's blocked or resting is never given a drop.
  claim (result is not none) == (@works(nozzle) and resting <= nozzle < @weave.nozzles - resting)
  claim every column: Size {
    (result is some(share) and share.has(column))
      == (is_on_duty
        and turn_at(deal.period, deal.stagger, column) == @on_duty_from(nozzle, resting))
  }

  turn = @on_duty_for(row, nozzle)
  if turn > @on_duty_for(row, nozzle + @weave.teams) { deal.share(turn) } else { none }
}

pub fn Roster.can_print(self, row: Size) -> Bool { @working_from(@weave.team_of_row(row)) > 0 }

pub fn Roster.can_print_every_row(self) -> Bool {
  claim result == every team in 0..@weave.teams { @working_from(team) > 0 }

  @counts[..@weave.teams].all(count => count > 0)
}

// The nozzles of one ink that are on duty, in claims. A roster stands for a crew with none resting.
pub spec data Crew { weave: Weave, ink: Int, blocked: List<Nozzle>, resting: Size = 0 }

pub spec fn is_listed(blocked: [Nozzle], ink: Int, number: Int) -> Bool {
  any nozzle in blocked { nozzle.ink == ink and nozzle.number == number }
}

pub spec fn Crew.is_on_duty(self, nozzle: Int) -> Bool {
  @resting <= nozzle < @weave.nozzles - @resting and not is_listed(@blocked, @ink, nozzle)
}

// How many of a nozzle's team are on duty from it on.
pub spec fn Crew.on_duty_from(self, nozzle: Int) -> Int {
  decreases @weave.nozzles - nozzle
  claim 0 <= result <= max(0, @weave.nozzles - nozzle)

  if nozzle < @weave.nozzles {
    Int(@is_on_duty(nozzle)) + @on_duty_from(nozzle + @weave.teams)
  } else {
    0
  }
}

// The nozzle on duty that has this turn, among `next` and the rest of its team.
pub spec fn Crew.nozzle_with(self, turn: Int, next: Int) -> Int {
  decreases @weave.nozzles - next
  claim result >= next
  claim if 0 <= next and 1 <= turn <= @on_duty_from(next) {
    @weave.leads_to(next, result) and @is_on_duty(result) and @on_duty_from(result) == turn
  }

  if next >= @weave.nozzles or @on_duty_from(next + @weave.teams) < turn { return next }
  @nozzle_with(turn, next + @weave.teams)
}

// Each of a team's nozzles on duty has a lower turn than those before it.
pub proof fn on_duty_falls(crew: Crew, nozzle: Int, later: Int) {
  require crew.weave.leads_to(nozzle, later)
  decreases later - nozzle
  claim crew.on_duty_from(later) + Int(nozzle < later and crew.is_on_duty(nozzle))
    <= crew.on_duty_from(nozzle)
  claim if crew.is_on_duty(later) { crew.on_duty_from(later) > 0 }

  if nozzle < later { on_duty_falls(crew, nozzle + crew.weave.teams, later) }
}

proof fn count_falls(roster: Roster, nozzle: Int, later: Int) {
  require roster.weave.leads_to(nozzle, later)
  decreases later - nozzle
  claim roster.working_from(later) <= roster.working_from(nozzle)

  if nozzle < later { count_falls(roster, nozzle + roster.weave.teams, later) }
}

// Later in a team, no more of those that needn't rest are left.
proof fn middle_falls(roster: Roster, nozzle: Int, later: Int) {
  require roster.weave.leads_to(nozzle, later)
  decreases later - nozzle
  claim roster.on_duty_from(later, roster.rest) <= roster.on_duty_from(nozzle, roster.rest)

  if nozzle < later {
    count_falls(roster, nozzle, nozzle + roster.weave.teams)
    middle_falls(roster, nozzle + roster.weave.teams, later)
  }
}

// Those on duty are among those that work, and are all of them if none rests.
proof fn middle_is_within(roster: Roster, nozzle: Int, resting: Size) {
  require 0 <= nozzle, 2 * resting < roster.weave.nozzles
  claim roster.on_duty_from(nozzle, resting) <= roster.working_from(nozzle)
  claim if resting == 0 {
    roster.on_duty_from(nozzle, resting) == roster.working_from(nozzle)
  }

  count_falls(roster, nozzle, roster.weave.first_from(nozzle, resting))
}

// A roster's counts also tell how many are on duty, however many rest.
pub proof fn counts_on_duty(roster: Roster, crew: Crew, nozzle: Int) {
  require roster.is_of(Crew { ..crew, resting: 0 }),
    0 <= nozzle,
    2 * crew.resting < crew.weave.nozzles
  decreases crew.weave.nozzles - nozzle
  claim roster.on_duty_from(nozzle, crew.resting) == crew.on_duty_from(nozzle)

  if nozzle < crew.weave.nozzles { counts_on_duty(roster, crew, nozzle + crew.weave.teams) }
}

// Resting only takes nozzles away.
pub proof fn rest_adds_none(crew: Crew, nozzle: Int) {
  decreases crew.weave.nozzles - nozzle
  claim crew.on_duty_from(nozzle) <= Crew { ..crew, resting: 0 }.on_duty_from(nozzle)

  if nozzle < crew.weave.nozzles { rest_adds_none(crew, nozzle + crew.weave.teams) }
}

pub proof fn turns_differ(period: Int, stagger: Int, column: Int) {
  require period > 1
  claim turn_at(period, stagger, column) != turn_at(period, stagger, column + 1)
}

// The turns repeat every `period` bytes of a line.
pub proof fn turns_repeat(period: Int, stagger: Int, column: Int) {
  require period > 0, column >= 0
  claim turn_at(period, stagger, column)
    == turn_at(period, stagger, 4 * (column / 4 % period) + column % 4)

  (cycles, first) = (4 * (column / 4 / period), 4 * (column / 4 % period) + column % 4)
  cycles_change_no_turn(period, first - stagger, cycles)
}

proof fn cycles_change_no_turn(period: Int, at: Int, cycles: Int) {
  require period > 0
  claim (at + cycles * period).floor_mod(period) == at.floor_mod(period)
}
