// Says where the head is in each pass, so that its widely spaced nozzles cover every row.
//
// The paper reaches nozzle 0 first, so that one is over the newest row, and each later nozzle is
// `pitch` rows further back. Successive passes shift by one row to fill the gaps between nozzles.
// After `pitch` passes, a row is under the head again, `teams` nozzles further on.
//
// So the nozzles whose numbers differ by multiples of `teams` pass over the same rows. They form a
// team, and can stand in for each other.

// Far more than any head has, in nozzles or in rows between two of them.
export const max_nozzles = 65_535
export const max_pitch = 65_535

// Beyond any row that a Size can count, and still far from overflowing.
pub const furthest = 1 << 60

pub type NozzleCount = Int where 1 <= it <= max_nozzles
pub type Pitch = Int where 1 <= it <= max_pitch

pub type Weave {
  pub readonly nozzles: NozzleCount,
  pub readonly pitch: Pitch,
  pub readonly teams: NozzleCount,
} where teams <= nozzles

// Each team has at least `overlap` nozzles. Those that are left over join a team too.
pub fn Weave.new(nozzles: NozzleCount, pitch: Pitch, overlap: NozzleCount) -> Weave {
  require overlap <= nozzles
  claim result.nozzles == nozzles and result.pitch == pitch and result.teams * overlap <= nozzles

  Weave { nozzles, pitch, teams: nozzles / overlap }
}

// How many rows the head spans, from its first nozzle to its last.
pub fn Weave.span(self) -> Size { (@nozzles - 1) * @pitch + 1 }

// The row that's under nozzle 0 in a pass, however long the banner is.
pub spec fn Weave.position(self, pass: Int) -> Int {
  opaque

  (pass / @pitch * @teams + pass % @pitch * @teams / @pitch) * @pitch + pass % @pitch
}

pub spec fn Weave.row_at(self, pass: Int, nozzle: Int) -> Int { @position(pass) - nozzle * @pitch }

// The row that's under a nozzle in a pass. It's negative while the banner's top hasn't got there.
pub fn Weave.row_under(self, pass: Size, nozzle: Size) -> Int {
  proved require @position(pass) <= furthest and nozzle < @nozzles
  claim result == @row_at(pass, nozzle)

  phase = pass % @pitch
  (pass / @pitch * @teams + @head_start(phase) - nozzle) * @pitch + phase
}

// Spreads the paper's movement evenly over a cycle of `pitch` passes.
fn Weave.head_start(self, phase: Size) -> Int {
  proved require phase < @pitch

  phase * @teams / @pitch
}

// How many rows the paper moves just before a pass.
pub fn Weave.advance(self, pass: Size) -> Int {
  proved require @position(pass) <= furthest

  // The paper always moves forward between passes.
  claim if pass == 0 { result == 0 } else { result >= 1 }
  claim if pass > 0 { result == @position(pass) - @position(pass - 1) }

  proof if pass > 0 { moves_on(self, pass - 1) }
  if pass == 0 { 0 } else { @row_under(pass, 0) - @row_under(pass - 1, 0) }
}

// Just this many passes have been sent once that many rows have arrived.
pub spec fn Weave.has_sent(self, passes: Int, rows: Int) -> Bool {
  0 <= passes and rows <= @position(passes) and (passes == 0 or @position(passes - 1) < rows)
}

// A team is counted on past the head's last nozzle.
pub spec fn Weave.team_of(self, nozzle: Int) -> Int { nozzle % @teams }

// They're in the same team, and the second isn't the earlier.
pub spec fn Weave.leads_to(self, nozzle: Int, later: Int) -> Bool {
  0 <= nozzle <= later and @team_of(nozzle) == @team_of(later)
}

pub fn Weave.team_of_nozzle(self, nozzle: Size) -> Size { nozzle % @teams }

pub fn Weave.team_of_row(self, row: Size) -> Size {
  (@head_start(row % @pitch) - row / @pitch).floor_mod(@teams)
}

// The first of a nozzle's team, from it on, that's no earlier than `start`. It may be beyond the
// head.
pub fn Weave.first_from(self, nozzle: Int, start: Size) -> Int {
  proved require nozzle >= 0
  claim @leads_to(nozzle, result)
  claim if nozzle >= start { result == nozzle } else { start <= result < start + @teams }

  if nozzle >= start { nozzle } else { start + (nozzle - start).floor_mod(@teams) }
}

// The first nozzle of a row's team that has yet to pass over it, once `rows` rows have arrived and
// their passes have been sent. It's beyond the head if there's none.
pub fn Weave.next_nozzle(self, row: Size, rows: Size) -> Int {
  claim 0 <= result and @team_of(result) == @team_of_row(row)
  claim if rows <= row { result == @team_of_row(row) }

  reached = max(0, rows - row).ceil_div(@pitch)
  reached + (@team_of_row(row) - reached).floor_mod(@teams)
}

// The cycle of `pitch` passes in which a row first comes under the head.
pub fn Weave.first_cycle(self, row: Size) -> Size {
  (row / @pitch - @head_start(row % @pitch)).ceil_div(@teams)
}

// The pass in which a nozzle of the row's team is over that row.
pub spec fn Weave.pass_over(self, row: Size, nozzle: Int) -> Int {
  (@first_cycle(row) + nozzle / @teams) * @pitch + row % @pitch
}

// A nozzle passes over only the rows of its team, and over each of those in just one pass.
pub proof fn passes_over_once(weave: Weave, pass: Int, nozzle: Size, row: Size) {
  require 0 <= pass, nozzle < weave.nozzles
  claim (weave.row_at(pass, nozzle) == row)
    == (weave.team_of_nozzle(nozzle) == weave.team_of_row(row)
      and pass == weave.pass_over(row, nozzle))

  (cycle, phase) = (pass / weave.pitch, pass % weave.pitch)
  start = weave.head_start(phase)
  if weave.row_at(pass, nozzle) == row {
    division_is_unique(row, weave.pitch, cycle * weave.teams + start - nozzle, phase)
    floor_is_unique(
      start - row / weave.pitch,
      weave.teams,
      nozzle / weave.teams - cycle,
      nozzle % weave.teams,
    )
  }

  if weave.team_of_nozzle(nozzle) == weave.team_of_row(row)
      and pass == weave.pass_over(row, nozzle) {
    division_is_unique(
      pass,
      weave.pitch,
      weave.first_cycle(row) + nozzle / weave.teams,
      row % weave.pitch,
    )
    multiply_both_sides(cycle * weave.teams + start - nozzle, row / weave.pitch, weave.pitch)
  }
}

pub proof fn next_in_team(weave: Weave, nozzle: Int, later: Int) {
  require weave.leads_to(nozzle, later), nozzle < later
  claim weave.leads_to(nozzle + weave.teams, later)
}

// A nozzle has yet to pass over a row if its pass needs a row that hasn't arrived.
pub proof fn is_still_to_come(weave: Weave, row: Size, rows: Size, nozzle: Int) {
  require 0 <= nozzle, weave.team_of(nozzle) == weave.team_of_row(row)
  claim (nozzle >= weave.next_nozzle(row, rows)) == (row + nozzle * weave.pitch >= rows)

  // The head has reached this far, and `next_nozzle` rounds that up to the row's team.
  reached = max(0, rows - row).ceil_div(weave.pitch)
  prove (nozzle >= reached) == (row + nozzle * weave.pitch >= rows)
  if nozzle < weave.next_nozzle(row, rows) {
    next_in_team(weave, nozzle, weave.next_nozzle(row, rows))
  }
}

proof fn floor_is_unique(n: Int, divisor: Int, quotient: Int, remainder: Int) {
  require 0 <= remainder < divisor, n == quotient * divisor + remainder
  claim n.floor_mod(divisor) == remainder and (-n).ceil_div(divisor) == -quotient
}

// The paper starts with its first row under nozzle 0, and never goes back or stands still.
pub proof fn moves_forward(weave: Weave, earlier: Int, later: Int) {
  require 0 <= earlier <= later
  decreases later
  claim weave.position(0) == 0
  claim weave.position(later) - weave.position(earlier) >= later - earlier

  // Each pass is at least a row further on than the last.
  if earlier < later {
    moves_forward(weave, earlier, later - 1)
    moves_on(weave, later - 1)
  }
}

// The passes that have been sent are just those whose rows have arrived.
pub proof fn is_sent_with_its_row(weave: Weave, passes: Int, rows: Int, pass: Int) {
  require weave.has_sent(passes, rows), 0 <= pass
  claim (pass < passes) == (weave.position(pass) < rows)

  // Either way, it's because the paper only moves forward.
  if pass < passes {
    moves_forward(weave, pass, passes - 1)
  } else {
    moves_forward(weave, passes, pass)
  }
}

pub proof fn moves_on(weave: Weave, pass: Int) {
  require 0 <= pass
  claim 0 < weave.position(pass + 1) - weave.position(pass) <= weave.teams * weave.pitch + 1
}
