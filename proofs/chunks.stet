// Lemmas about two jobs that were given the same amounts and lists.
part of halftoner

proof fn as_many_passes(weave: Weave, passes: Int, other_passes: Int, rows: Int) {
  require weave.has_sent(passes, rows), weave.has_sent(other_passes, rows)
  claim passes == other_passes

  is_sent_with_its_row(weave, passes, rows, other_passes)
  is_sent_with_its_row(weave, other_passes, rows, passes)
}

proof fn same_plan(one: Job, other: Job) {
  require had_the_same_calls(one, other)
  claim one.band.plan == other.band.plan

  only_the_picture_decides_the_drops(one, other)
  prove every at, list in one.lists() { list == other.lists()[at] } by {
    as_many_passes(one.band.plan.weave, list.passes, other.lists()[at].passes, list.rows)
  }
}

// Two lists of reports that are both right begin with the same losses.
proof fn same_losses(plan: Plan, ones: [SentReport], others: [SentReport], count: Int) {
  require plan.are_right_reports(ones, plan.rows.size, 0)
  require plan.are_right_reports(others, plan.rows.size, 0)
  require 0 <= count <= max(ones.size, others.size)
  decreases count
  claim count <= ones.size and count <= others.size
  claim every at in 0..count { loss_in(ones[at]) == loss_in(others[at]) }

  if count > 0 {
    same_losses(plan, ones, others, count - 1)
    if count <= ones.size { next_loss_is_no_later(plan, ones, others, count - 1) }
    if count <= others.size { next_loss_is_no_later(plan, others, ones, count - 1) }
  }
}

proof fn next_loss_is_no_later(plan: Plan, ones: [SentReport], others: [SentReport], next: Int) {
  require plan.are_right_reports(ones, plan.rows.size, 0)
  require plan.are_right_reports(others, plan.rows.size, 0)
  require 0 <= next < ones.size, next <= others.size
  require every at in 0..next { loss_in(ones[at]) == loss_in(others[at]) }
  claim next < others.size and not loss_in(ones[next]).comes_before(loss_in(others[next]))

  unfold plan.are_right_reports(others, plan.rows.size, 0)
}

proof fn no_more_passes(one: Job, other: Job) {
  require one.band.plan.weave == other.band.plan.weave, one.band.rows == other.band.rows
  require one.is_finished == other.is_finished
  claim one.passes().size <= other.passes().size

  if one.passes().size > other.passes().size {
    moves_forward(one.band.plan.weave, other.passes().size, one.passes().size - 1)
  }
}
