// Draws heads, pictures and lists, and works out what each change has to do from the passes of a
// job with nothing blocked or resting.
import random { Rng }
import ./drops { solid }
import ./halftoner { Job }
import ./heads { draw_rest }
import ./measure/colors { usual_drops }
import ./paper { Paper, Spot }
import ./press { Press }
import ./setup { Nozzle, Settings }

data Banner { settings: Settings, amounts: List<u16>, unblocked: Paper }

// A list, and how many amounts come before it.
data Change { at: Size, blocked: List<Nozzle> }

fn draw_banner(edit rng: Rng) -> Banner {
  (width, inks, nozzles) = (1 + rng.below(21), 1 + rng.below(3), 1 + rng.below(9))
  settings = Settings {
    width,
    inks,
    drop_volumes: usual_drops,
    ink_limit: 2 * solid,
    nozzles,
    pitch: 1 + rng.below(3),
    overlap: 1 + rng.below(nozzles),
    blocked: [],
    rest: draw_rest(edit rng, nozzles),
  }

  amounts = List.filled_by(rng.below(30) * width * inks, _ => {
    u16([0, solid, rng.below(solid)][rng.below(3)])
  })

  Banner {
    settings,
    amounts,
    unblocked: Press(Settings { ..settings, rest: 0 }, amounts).run_out(),
  }
}

// A new list, or the last one with a nozzle more or fewer.
fn draw_list(edit rng: Rng, settings: Settings, last: [Nozzle]) -> List<Nozzle> {
  drawn = List.filled_by(1 + rng.below(2 * settings.inks * settings.nozzles), _ => {
    Nozzle { ink: rng.below(settings.inks), number: rng.below(settings.nozzles) }
  })

  match rng.below(3) {
    0 => drawn[1..]
    1 => copy last + [drawn[0]]
    else => last.filter(nozzle => nozzle != drawn[0])
  }
}

fn draw_changes(edit rng: Rng, banner: Banner, first: [Nozzle]) -> List<Change> {
  var changes = List<Change>(), at = 0
  for _ in 0..1 + rng.below(6) {
    at += rng.below(1 + (banner.amounts.size - at) / (1 << rng.below(6)))
    last = if changes.last() is some(change) { change.blocked } else { copy first }
    changes.push(Change { at, blocked: draw_list(edit rng, banner.settings, last) })
  }

  changes
}

// The nozzles that pass over a row in this pass or a later one.
fn Banner.nozzles_over(self, row: Int, from: Size) -> List<Int> {
  var position = 0, found = List<Int>()
  for pass, advance in @unblocked.advances {
    position += advance
    number = (position - row) / @settings.pitch
    is_over = number * @settings.pitch == position - row and 0 <= number < @settings.nozzles
    if is_over and pass >= from { found.push(number) }
  }

  found
}

fn Banner.working_over(self, press: Press, blocked: [Nozzle], row: Int, ink: Int) -> List<Int> {
  @nozzles_over(row, press.paper.advances.size)
    .filter(number => { not blocked.has(Nozzle { ink, number }) })
}

// Those of them that don't rest, or else all of them.
fn Banner.on_duty(self, press: Press, row: Int, ink: Int) -> List<Int> {
  working = @working_over(press, press.blocked, row, ink)
  others = working.filter(number => min(number, @settings.nozzles - 1 - number) >= @settings.rest)
  if others == [] { working } else { others }
}

fn Banner.rows_in(self, amounts: Size) -> Int { amounts / (@settings.width * @settings.inks) }

fn Banner.waiting(self, paper: Paper, row: Int, ink: Int) -> List<Spot> {
  List.filled_by(@settings.width, x => (row, x, ink)).filter(spot => {
    @unblocked.printed.has(spot) and not paper.printed.has(spot) and not paper.reported.has(spot)
  })
}

// The reports that these rows are due with this list, in order.
fn Banner.losses(
  self,
  press: Press,
  blocked: [Nozzle],
  from: Int,
  to: Int,
) -> List<(Int, Int, Int)> {
  var losses = List<(Int, Int, Int)>()
  for row in from..to {
    for ink in 0..@settings.inks {
      drops = @waiting(press.paper, row, ink).size
      if drops > 0 and @working_over(press, blocked, row, ink) == [] {
        losses.push((row, ink, drops))
      }
    }
  }

  losses
}

fn Banner.push_to(self, edit press: Press, end: Size, next_chunk: fn() -> Int) {
  losses = @losses(press, press.blocked, @rows_in(press.pushed), @rows_in(end))
  reports = press.paper.reports + losses
  while press.pushed < end { press.push(min(end - press.pushed, next_chunk())) }
  expect press.paper.reports == reports
}

// Makes the changes, and expects each report when it's due. It can ask about lists too.
fn Banner.print(self, first: [Nozzle], changes: [Change], asks: Bool, chunk: fn() -> Int) -> Paper {
  var press = Press(Settings { ..@settings, blocked: first }, @amounts)
  for change in changes {
    @push_to(edit press, change.at, chunk)
    losses = @losses(press, change.blocked, 0, @rows_in(change.at))
    can_print = Job.new(Settings { ..@settings, blocked: change.blocked }).can_print_every_row()
    if asks {
      cost = press.job.cost_of_change(change.blocked)
      expect cost.drops == losses.sum(loss => loss.2) and cost.can_print_every_row == can_print
      _ = press.job.cost_of_change(first)
    }

    reports = press.paper.reports + losses
    press.change(change.blocked)
    expect press.paper.reports == reports and press.job.can_print_every_row() == can_print
    if asks { _ = press.job.cost_of_change(first) }
  }

  @push_to(edit press, @amounts.size, chunk)
  press.finish()
  press.paper
}

test "however the list changes, each drop is fired or reported once, and asking says how many" (
  seed: u32,
) {
  set_time_limit(120s)
  var rng = random.new(seed)
  banner = draw_banner(edit rng)
  first = draw_list(edit rng, banner.settings, [])
  changes = draw_changes(edit rng, banner, first)
  paper = banner.print(first, changes, true, () => banner.amounts.size)

  // The paper itself refuses a drop that comes twice, or from a blocked nozzle.
  var drops = copy paper.printed
  for spot, size in paper.reported { drops[spot] = size }
  expect drops == banner.unblocked.printed and paper.advances == banner.unblocked.advances

  // Neither the chunks nor the questions made any difference.
  longest = [1, 5, 100][rng.below(3)]
  expect banner.print(first, changes, false, () => rng.below(longest + 1)) == paper
}

// Expects what a change has to do to each line, by running the banner out with and without it.
fn Banner.expect_fair_change(self, before: Press, after: Press) {
  (usual, changed) = (before.run_out(), after.run_out())
  fresh = Press(Settings { ..@settings, blocked: after.blocked }, @amounts).run_out()
  for row in 0..@rows_in(@amounts.size) {
    is_unreached = @nozzles_over(row, 0) == @nozzles_over(row, before.paper.advances.size)
    for ink in 0..@settings.inks {
      left = @working_over(after, after.blocked, row, ink)
      is_unchanged = left == @working_over(before, before.blocked, row, ink)
      waiting = @waiting(before.paper, row, ink)
      on_duty = @on_duty(after, row, ink)
      for spot in waiting {
        if is_unreached { expect changed.nozzles.get(spot) == fresh.nozzles.get(spot) }
        if is_unchanged { expect changed.nozzles.get(spot) == usual.nozzles.get(spot) }
        if changed.nozzles.get(spot) is some(number) { expect on_duty.has(number) }
        next = (row, spot.1 + 1, ink)
        if on_duty.size >= 2 and waiting.has(next) {
          expect changed.passes.get(spot) != changed.passes.get(next)
        }
      }
    }
  }
}

test "a change keeps neighbors apart, and only moves the drops of the teams that it touches" (
  seed: u32,
) {
  set_time_limit(120s)
  var rng = random.new(seed)
  banner = draw_banner(edit rng)
  first = draw_list(edit rng, banner.settings, [])
  var press = Press(Settings { ..banner.settings, blocked: first }, banner.amounts)
  for change in draw_changes(edit rng, banner, first) {
    press.push(change.at - press.pushed)
    before = copy press
    press.change(change.blocked)
    banner.expect_fair_change(before, press)
  }
}

test "the nozzles on duty take a solid row's pixels in turn, and no other fires" (seed: u32) {
  var rng = random.new(seed)
  drawn = draw_banner(edit rng)
  settings = Settings {
    ..drawn.settings,
    ink_limit: 3 * solid,
    blocked: draw_list(edit rng, drawn.settings, []),
    rest: rng.below((drawn.settings.nozzles + 1) / 2),
  }

  banner = Banner { ..drawn, settings }
  press = Press(settings, drawn.amounts.map(_ => u16(solid)))
  paper = press.run_out()
  for row in 0..banner.rows_in(banner.amounts.size) {
    for ink in 0..settings.inks {
      on_duty = banner.on_duty(press, row, ink)
      by = List.filled_by(settings.width, x => x).filter_map(x => paper.nozzles.get((row, x, ink)))
      expect by.size == if on_duty == [] { 0 } else { settings.width }
      for x, number in by {
        expect on_duty.has(number) and not by[..x].last_items(on_duty.size - 1).has(number)
      }
    }
  }
}
