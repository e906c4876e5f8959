// Searches for the flat colors that come out worst. It draws many, and then nudges the worst ones
// for as long as they get worse.
//
//     stet build measure/worst.stet -o tmp/worst && tmp/worst INKS TRIES
import random { Rng }
import ../drops { are_valid_volumes, max_inks, solid }
import ./patch { Patch, Score }

fn main() -> u8 {
  numbers = Env.args().filter_map(arg => arg.to_int())
  if numbers.size != 2 or not 1 <= numbers[0] <= max_inks or numbers[1] < 1 {
    Log.line("usage: worst INKS TRIES")
    return 2
  }

  (inks, tries) = (numbers[0], numbers[1])
  var rng = random.new(inks)
  drawn = List.filled_by(tries, _ => Patch.draw(edit rng, inks)).map(each => (each, each.score()))
  report("shortfall, in percent of the due", drawn, edit rng, score => score.shortfall)
  report("hue error, in points", drawn, edit rng, score => score.hue_error)
  0
}

fn report(title: Str, drawn: [(Patch, Score)], edit rng: Rng, badness: fn(Score) -> F64) {
  Console.print("{title}:")
  for (start, score) in drawn.sorted_by(((_, score)) => -badness(score)).first_items(4) {
    var worst = start, most = badness(score)
    for _ in 0..drawn.size / 4 {
      nudged = nudge(worst, edit rng) else continue
      bad = badness(nudged.score())
      if bad > most { (worst, most) = (nudged, bad) }
    }

    Console.print("  {most.to_fixed(2)} for {worst}")
  }
}

// Changes the limit, a volume or an amount, unless that makes a patch that can't be measured.
fn nudge(patch: Patch, edit rng: Rng) -> Patch? {
  var nudged = patch
  (ink, size) = (rng.below(patch.color.size), rng.below(patch.volumes.size))
  match rng.below(4) {
    0 => nudged.limit = near(patch.limit, edit rng)
    1 => nudged.volumes[size] = try u16.of(near(patch.volumes[size], edit rng))
    else => nudged.color[ink] = u16(min(near(patch.color[ink], edit rng), solid))
  }

  is_valid = are_valid_volumes(nudged.volumes) and nudged.limit >= nudged.volumes[0]
  if is_valid and nudged.has_enough_drops() { nudged } else { none }
}

fn near(number: Int, edit rng: Rng) -> Int {
  most = 1 + (number >> rng.below(8))
  max(0, number + rng.between(-most, most))
}
