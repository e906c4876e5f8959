// Lemmas about what a new list does to a drop's fate.
part of fate

pub proof fn next_moves_on(lane: Lane, earlier: Listing, later: Listing) {
  require earlier.rows <= later.rows
  claim lane.weave.leads_to(lane.next(earlier), lane.next(later))
}

// A drop only waits for a nozzle of its row's team that's on duty.
pub proof fn fate_is_sound(lane: Lane, lists: [Listing], column: Int) {
  spec list = lists[lists.size - 1]

  require are_in_order(lane.weave, lists)
  decreases lists.size

  claim if lane.fate(lists, column) is :fired_by(nozzle) {
    0 <= nozzle < lane.weave.nozzles
      and lane.weave.team_of(nozzle) == lane.weave.team_of_row(lane.row)
      and (nozzle < lane.next(list) or lane.crew(list).is_on_duty(nozzle))
  }

  claim if lane.fate(lists, column) is :given_up(at) {
    0 <= at < lists.size and lane.on_duty(lists[at]) == 0
  }

  if lists.size > 1 {
    earlier = lists[..lists.size - 1]
    last = earlier[earlier.size - 1]
    fate_is_sound(lane, earlier, column)
    next_moves_on(lane, last, list)
    if lane.fate(earlier, column) is :fired_by(nozzle) and nozzle >= lane.next(list) {
      on_duty_falls(lane.crew(last), lane.next(list), nozzle)
    }
  }
}

// A later list changes nothing about the nozzles that have passed, or about what was given up.
pub proof fn past_is_final(lane: Lane, lists: [Listing], count: Int, column: Int) {
  spec (then, now) = (lane.fate(lists[..count], column), lane.fate(lists, column))

  require are_in_order(lane.weave, lists), 0 < count < lists.size
  decreases lists.size

  claim if then is :fired_by(nozzle) and nozzle < lane.next(lists[count]) { now == then }
  claim if now is :fired_by(nozzle) and nozzle < lane.next(lists[count]) { now == then }
  claim if then is :given_up(_) and lane.row < lists[count].rows { now == then }
  claim if now is :given_up(at) and at < count { now == then }

  earlier = lists[..lists.size - 1]

  // The last list spares the past, and by induction so do those before it.
  last_list_spares_the_past(lane, lists, column)
  if count < earlier.size {
    past_is_final(lane, earlier, count, column)
    next_moves_on(lane, lists[count], lists[lists.size - 1])
  }
}

proof fn last_list_spares_the_past(lane: Lane, lists: [Listing], column: Int) {
  spec (list, earlier) = (lists[lists.size - 1], lists[..lists.size - 1])
  spec (then, now) = (lane.fate(earlier, column), lane.fate(lists, column))

  require are_in_order(lane.weave, lists), lists.size > 1

  claim if then is :fired_by(nozzle) and nozzle < lane.next(list) { now == then }
  claim if now is :fired_by(nozzle) and nozzle < lane.next(list) { now == then }
  claim if then is :given_up(_) and lane.row < list.rows { now == then }
  claim if now is :given_up(at) and at < earlier.size { now == then }
}

// Two drops that are side by side only wait for the same nozzle if it's the only one left.
pub proof fn neighbors_are_apart(lane: Lane, lists: [Listing], column: Int) {
  spec list = lists[lists.size - 1]

  require are_in_order(lane.weave, lists)
  require lane.fate(lists, column) == lane.fate(lists, column + 1)
  require lane.fate(lists, column).waits_for(lane.next(list))
  decreases lists.size

  claim lane.on_duty(list) == 1

  if lane.on_duty(list) > 1 { turns_differ(lane.on_duty(list), lane.stagger(), column) }
  if lists.size > 1 and lane.row < list.rows {
    earlier = lists[..lists.size - 1]
    (last, next) = (earlier[earlier.size - 1], lane.next(list))
    fate_is_sound(lane, earlier, column)
    fate_is_sound(lane, earlier, column + 1)
    next_moves_on(lane, last, list)
    on_duty_falls(lane.crew(last), lane.next(last), next)
    if lane.fate(earlier, column) is :fired_by(a)
        and lane.fate(earlier, column + 1) is :fired_by(b)
        and a >= next
        and b >= next {
      on_duty_falls(lane.crew(last), next, a)
      on_duty_falls(lane.crew(last), next, b)
      on_duty_falls(lane.crew(last), min(a, b), max(a, b))
      if a == b { neighbors_are_apart(lane, earlier, column) }
    }
  }
}
