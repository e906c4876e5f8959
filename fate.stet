// Says which nozzle fires each drop, given every list of blocked nozzles so far. Only claims use
// this.
part proofs/fate

import ./roster { Crew, on_duty_falls, turn_at, turns_differ }
import ./setup { Nozzle }
import ./weave { Weave, is_still_to_come, moves_forward }

// A list of blocked nozzles, with how many rows had arrived and passes been sent when it was given.
pub spec data Listing { blocked: List<Nozzle>, rows: Size, passes: Int }

// The first list is the one that the job began with.
pub spec fn are_in_order(weave: Weave, lists: [Listing]) -> Bool {
  lists.size > 0
    and lists[0].rows == 0
    and (every list in lists { weave.has_sent(list.passes, list.rows) })
    and every b in 0..lists.size {
      every a in 0..b { lists[a].rows <= lists[b].rows }
    }
}

// A drop is fired by a nozzle, or given up under a list. Both count from 0.
pub spec type Fate = fired_by(Int) | given_up(Int)

// One ink of one row, on the paper.
pub spec data Lane { weave: Weave, rest: Size, row: Size, ink: Int }

// Every nozzle of its ink that works with the list, even if it rests.
pub spec fn Lane.working(self, list: Listing) -> Crew {
  Crew { weave: @weave, ink: @ink, blocked: list.blocked }
}

// The ends of the head rest, unless that would leave none to pass over it.
pub spec fn Lane.crew(self, list: Listing) -> Crew {
  rested = Crew { ..@working(list), resting: @rest }
  Crew { ..rested, resting: if rested.on_duty_from(@next(list)) > 0 { @rest } else { 0 } }
}

// The first nozzle that had yet to pass over it when the list was given.
pub spec fn Lane.next(self, list: Listing) -> Int { @weave.next_nozzle(@row, list.rows) }

// How many of those are on duty with that list.
pub spec fn Lane.on_duty(self, list: Listing) -> Int { @crew(list).on_duty_from(@next(list)) }

pub spec fn Lane.stagger(self) -> Int { @weave.first_cycle(@row) + @row / @weave.pitch + @ink }

// What becomes of a drop in this column, if no other list comes.
pub spec fn Lane.fate(self, lists: [Listing], column: Int) -> Fate {
  opaque

  decreases lists.size

  if lists.size == 0 { return :given_up(0) }
  (list, earlier) = (lists[lists.size - 1], lists[..lists.size - 1])
  (crew, next, left) = (@crew(list), @next(list), @on_duty(list))
  if earlier.size > 0 and @row < list.rows {
    // What has been fired or reported is final.
    fate = @fate(earlier, column)
    :fired_by(nozzle) = fate else return fate
    if nozzle < next { return fate }

    // While as many nozzles are left, the drop keeps its turn.
    before = @crew(earlier[earlier.size - 1])
    if before.on_duty_from(next) == left {
      return :fired_by(crew.nozzle_with(before.on_duty_from(nozzle), next))
    }
  }

  if left == 0 { return :given_up(earlier.size) }
  :fired_by(crew.nozzle_with(turn_at(left, @stagger(), column), next))
}

// The drop is for this nozzle or a later one.
pub spec fn Fate.waits_for(self, next: Int) -> Bool { self is :fired_by(nozzle) and nozzle >= next }
