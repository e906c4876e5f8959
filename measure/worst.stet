// Searches for the flat colors that come out worst, and for the steepest steps between two of them.
// It draws many, and then nudges the worst ones for as long as they get worse.
//
//     stet build measure/worst.stet -o tmp/worst && tmp/worst INKS TRIES
//
// With a head's drop volumes after TRIES, it searches for that head's steps instead. It doesn't
// search for stripes, or print a color inside a shadow.
import random { Rng }
import ../drops { are_valid_volumes, max_inks, solid }
import ./neighbors { Neighbors }
import ./patch { Patch }

fn main() -> u8 {
  numbers = Env.args().filter_map(arg => arg.to_int())
  if numbers.size < 2 or not 1 <= numbers[0] <= max_inks or numbers[1] < 1 { return usage() }

  (inks, tries) = (numbers[0], numbers[1])
  var rng = random.new(inks)
  if numbers.size == 2 {
    search_colors(inks, tries, edit rng)
  } else {
    volumes = numbers[2..].filter_map(number => u16.of(number))
    if volumes.size != numbers.size - 2 or not are_valid_volumes(volumes) { return usage() }
    search_steps(volumes, inks, tries, edit rng)
  }

  0
}

fn usage() -> u8 {
  Log.line("usage: worst INKS TRIES [VOLUME...]")
  2
}

fn search_colors(inks: Size, tries: Size, edit rng: Rng) {
  drawn = List.filled_by(tries, _ => Patch.draw(edit rng, inks))
  Console.print("shortfall, in percent of the due:")
  report(drawn, patch => nudge(patch, edit rng), patch => patch.score().shortfall)
  Console.print("hue error, in points:")
  report(drawn, patch => nudge(patch, edit rng), patch => patch.score().hue_error)
}

fn search_steps(volumes: [u16], inks: Size, tries: Size, edit rng: Rng) {
  drawn = List.filled_by(tries, _ => Neighbors.draw(edit rng, volumes, inks))
  Console.print("step in the total, in points:")
  report(drawn, pair => nudge_pair(pair, edit rng), pair => pair.step().total)
  Console.print("step in one ink, in points:")
  report(drawn, pair => nudge_pair(pair, edit rng), pair => pair.step().ink)
}

fn report<T: Owned + Copy + Shown>(drawn: [T], vary: fn(T) -> T?, badness: fn(T) -> F64) {
  scored = drawn.map(start => (start, badness(start)))
  for (start, score) in scored.sorted_by(((_, score)) => -score).first_items(4) {
    var worst = start, most = score
    for _ in 0..drawn.size / 4 {
      nudged = vary(worst) else continue
      bad = badness(nudged)
      if bad > most { (worst, most) = (nudged, bad) }
    }

    Console.print("  {most.to_fixed(2)} for {worst}")
  }
}

// The head stays as it is, and the limit stays at 100% or more.
fn nudge_pair(pair: Neighbors, edit rng: Rng) -> Neighbors? {
  patch = try nudge(pair.patch, edit rng)
  is_valid = patch.volumes == pair.patch.volumes and patch.limit >= solid
  if is_valid { Neighbors { ..pair, patch } } else { none }
}

// Changes the limit, a volume or an amount, unless that makes a patch that can't be measured.
fn nudge(patch: Patch, edit rng: Rng) -> Patch? {
  var nudged = patch
  (ink, size) = (rng.below(patch.color.size), rng.below(patch.volumes.size))
  match rng.below(4) {
    0 => nudged.limit = near(patch.limit, edit rng)
    1 => nudged.volumes[size] = try u16.of(near(patch.volumes[size], edit rng))
    else => nudged.color[ink] = u16(min(near(patch.color[ink], edit rng), solid))
  }

  is_valid = are_valid_volumes(nudged.volumes) and nudged.limit >= nudged.volumes[0]
  if is_valid and nudged.has_enough_drops() { nudged } else { none }
}

fn near(number: Int, edit rng: Rng) -> Int {
  most = 1 + (number >> rng.below(8))
  max(0, number + rng.between(-most, most))
}
