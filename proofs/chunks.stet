// Lemmas about two jobs that were pushed the same amounts.
part of halftoner

proof fn no_more_passes(one: Job, other: Job) {
  require one.band.plan == other.band.plan, one.is_finished == other.is_finished
  claim one.passes().size <= other.passes().size

  if one.passes().size > other.passes().size {
    moves_forward(one.band.plan.weave, other.passes().size, one.passes().size - 1)
  }
}
