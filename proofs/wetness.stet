// Lemmas about how much ink a job's pixels get.
part of halftoner

proof fn planned_pixel_is_safe(job: Job, row: Int, column: Int) {
  spec (inks, row_size) = (job.settings.inks, job.amounts.size)

  require 0 <= row < job.band.rows, 0 <= column < job.settings.width

  claim row * row_size + row_size <= job.picture.size
  claim is_safe(
    job.dither.drops,
    job.picture[row * row_size..row * row_size + row_size],
    job.band.plan.rows[row],
    column * inks,
    inks,
  )

  run = Run { dither: job.dither, sizes: job.sizes, rows: job.band.plan.rows }
  runs_safely(first_dither(job.settings), job.picture, run, row, column)
}

proof fn planned_drop_is_needed(job: Job, spot: Spot) {
  spec size = job.planned(spot)
  spec at = (spot.row * job.settings.width + spot.column) * job.settings.inks + spot.ink

  require 0 <= spot.row < job.band.rows,
    0 <= spot.column < job.settings.width,
    0 <= spot.ink < job.settings.inks

  claim size == job.band.plan.rows[spot.row][spot.column * job.settings.inks + spot.ink]
  claim size <= job.settings.drop_volumes.size
    and job.dither.drops.volume(u8(size)) == job.volume(size)
  claim 0 <= at < job.picture.size and (size == 0 or job.volume(size - 1) < job.picture[at])

  planned_pixel_is_safe(job, spot.row, spot.column)
}

proof fn planned_pixel_is_within_limit(job: Job, row: Int, column: Int) {
  spec inks = job.settings.inks

  claim range_list(0, inks).sum(ink => job.volume(job.planned(Spot { row, column, ink })))
    <= job.settings.ink_limit

  if 0 <= row < job.band.rows and 0 <= column < job.settings.width {
    planned_pixel_is_safe(job, row, column)
    pixel = job.band.plan.rows[row][column * inks..column * inks + inks]
    prove every ink in 0..inks {
      job.volume(job.planned(Spot { row, column, ink })) == job.dither.drops.volume(pixel[ink])
    }
  }
}

proof fn at_most_one_counts(end: Int, most: Int, term: fn(Int) -> Int) {
  require 0 <= end, 0 <= most, every at in 0..end { term(at) <= most }
  require every b in 0..end {
    every a in 0..b { term(a) == 0 or term(b) == 0 }
  }

  decreases end
  claim range_list(0, end).sum(term) <= most
  claim range_list(0, end).sum(term) == 0 or any at in 0..end { term(at) != 0 }

  if end > 0 { at_most_one_counts(end - 1, most, term) }
}

proof fn no_wetter_in_a_pass(job: Job, pass: Int, spot: Spot) {
  spec nozzles = job.settings.nozzles

  claim job.wetness_from(pass, spot) <= job.volume(job.planned(spot))
  claim job.wetness_from(pass, spot) == 0
    or any nozzle in 0..nozzles { job.fired(pass, nozzle, spot) != 0 }

  prove every nozzle in 0..nozzles {
    if job.fired(pass, nozzle, spot) != 0 { job.fired(pass, nozzle, spot) == job.planned(spot) }
  } by {
    only_planned_drops_are_fired(job, pass, nozzle, spot)
  }

  // At most one nozzle fires at the spot, so the sum has one term.
  prove every b in 0..nozzles {
    every a in 0..b {
      job.fired(pass, a, spot) == 0 or job.fired(pass, b, spot) == 0
    }
  } by {
    no_drop_is_fired_twice(job, pass, a, pass, b, spot)
  }
}

proof fn one_pass_wets(job: Job, pass: Int, other: Int, spot: Spot) {
  require pass != other
  claim job.wetness_from(pass, spot) == 0 or job.wetness_from(other, spot) == 0

  prove every a in 0..job.settings.nozzles {
    every b in 0..job.settings.nozzles {
      job.fired(pass, a, spot) == 0 or job.fired(other, b, spot) == 0
    }
  } by {
    no_drop_is_fired_twice(job, pass, a, other, b, spot)
  }
}

proof fn no_wetter_than_planned(job: Job, spot: Spot) {
  spec (passes, most) = (job.passes().size, job.volume(job.planned(spot)))

  claim job.wetness(spot) <= most

  prove every pass in 0..passes { job.wetness_from(pass, spot) <= most } by {
    no_wetter_in_a_pass(job, pass, spot)
  }

  prove every b in 0..passes {
    every a in 0..b {
      job.wetness_from(a, spot) == 0 or job.wetness_from(b, spot) == 0
    }
  } by {
    one_pass_wets(job, a, b, spot)
  }

  at_most_one_counts(passes, most, pass => job.wetness_from(pass, spot))
}
