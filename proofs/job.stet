// What ties a Job's parts to its settings.
part of halftoner

// The passes are planned for the head that the settings describe.
spec fn is_head_of(settings: Settings, plan: Plan) -> Bool {
  plan.weave.nozzles == settings.nozzles
    and plan.weave.pitch == settings.pitch
    and plan.weave.teams == settings.nozzles / max(1, settings.overlap)
    and plan.rest == settings.rest
    and plan.bytes_per_line == settings.width.ceil_div(4)
    and plan.inks == settings.inks
}

spec fn is_dither_of(settings: Settings, dither: Dither) -> Bool {
  settings.problem() is none
    and dither.width == settings.width
    and dither.inks == settings.inks
    and dither.drops == Drops(settings.drop_volumes, settings.ink_limit)
}

spec fn first_dither(settings: Settings) -> Dither {
  require settings.problem() is none

  Dither(Drops(settings.drop_volumes, settings.ink_limit), settings.width, settings.inks)
}

spec fn run_of(settings: Settings, picture: [u16]) -> Run? {
  require settings.problem() is none

  first_dither(settings).run(picture)
}

proof fn one_more_row(settings: Settings, picture: [u16], amounts: [u16], before: Run) {
  require settings.problem() is none, amounts.size == settings.width * settings.inks
  require run_of(settings, picture) == before
  claim run_of(settings, picture + amounts) == before.then(amounts)
}
