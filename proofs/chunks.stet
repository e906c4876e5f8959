// Lemmas about two jobs that were pushed the same amounts.
part of halftoner

proof fn plans_agree(one: Job, other: Job) {
  require one.settings == other.settings, one.band.plan.rows == other.band.plan.rows
  claim one.band.plan == other.band.plan

  prove one.band.plan.weave == other.band.plan.weave
  prove every ink in 0..one.settings.inks {
    one.band.plan.rosters[ink] == other.band.plan.rosters[ink]
  }
}

proof fn no_more_passes(one: Job, other: Job) {
  require one.band.plan == other.band.plan, one.is_finished == other.is_finished
  claim one.passes().size <= other.passes().size

  if one.passes().size > other.passes().size {
    moves_forward(one.band.plan.weave, other.passes().size, one.passes().size - 1)
  }
}
