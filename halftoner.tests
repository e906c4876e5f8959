import random { Rng }
import ./drops { max_drop_sizes, max_inks, solid }
import ./heads { draw_rest, draw_volumes }
import ./measure/colors { usual_drops }
import ./paper { Paper }
import ./plain
import ./setup { Nozzle }

fn small_printer() -> Settings {
  Settings {
    width: 5,
    inks: 2,
    drop_volumes: usual_drops,
    ink_limit: 2 * solid,
    nozzles: 4,
    pitch: 2,
    overlap: 2,
    blocked: [],
  }
}

// Pushes the amounts in chunks whose sizes `next_chunk` chooses.
fn print(settings: Settings, amounts: [u16], next_chunk: fn() -> Int) -> Paper {
  var job = Job.new(settings), paper = Paper {}, at = 0
  while at < amounts.size {
    end = min(amounts.size, at + next_chunk())
    job.push(amounts[at..end], output => paper.receive(settings, output))
    at = end
  }

  job.finish(output => paper.receive(settings, output))
  expect paper.reported.is_empty() or not job.can_print_every_row()
  paper
}

test "bad settings are refused" {
  expect Job.new(Settings { ..small_printer(), overlap: 5 }) fails :overlap
  expect BadSettings.overlap.explain() == "the overlap has to be from 1 to the number of nozzles"
}

test "a job knows beforehand whether blocked nozzles can cost it drops" {
  (number, is_covered) = each((1, true), (2, false))
  blocked = [Nozzle { ink: 1, number: 0 }, Nozzle { ink: 1, number }]
  expect Job.new(Settings { ..small_printer(), blocked }).can_print_every_row() == is_covered
}

test "a job says that it can print every row just when a long solid banner loses nothing" (
  seed: u32,
) {
  var rng = random.new(seed)
  (nozzles, pitch) = (1 + rng.below(9), 1 + rng.below(4))
  blocked = List.filled_by(rng.below(2 * nozzles), _ => {
    Nozzle { ink: rng.below(2), number: rng.below(nozzles) }
  })

  overlap = 1 + rng.below(nozzles)
  rest = draw_rest(edit rng, nozzles)
  settings = Settings { ..small_printer(), width: 1, nozzles, pitch, overlap, blocked, rest }
  paper = print(settings, List.filled(2 * nozzles * pitch, u16(solid)), () => 2)
  expect Job.new(settings).can_print_every_row() == paper.reported.is_empty()
}

test "a pass is emitted as soon as its last row is complete" {
  var job = Job.new(small_printer()), passes = 0
  job.push([solid; 9], _ => { passes += 1 })
  expect passes == 0
  job.push([solid], _ => { passes += 1 })
  expect passes == 1
}

test "a banner can't end inside a row, but can go on after trying to" {
  settings = small_printer()
  var job = Job.new(settings), paper = Paper {}
  job.push([solid; 13], output => paper.receive(settings, output))
  expect job.finish(output => paper.receive(settings, output)) fails :partial_row
  job.push([solid; 7], output => paper.receive(settings, output))
  job.finish(output => paper.receive(settings, output))
  expect paper == print(settings, [solid; 20], () => 20) and paper.printed.size == 20
}

test "a finished job takes nothing more" {
  var job = Job.new(small_printer()), outputs = 0
  job.finish(_ => { outputs += 1 })
  expect job.push([solid; 10], _ => { outputs += 1 }) fails :finished
  expect job.finish(_ => { outputs += 1 }) fails :finished
  expect outputs == 0 and Refusal.finished.explain() == "the banner is already finished"
}

// A picture is indexed by row, column and ink.
fn draw_picture(edit rng: Rng, settings: Settings, rows: Size) -> List<List<List<Int>>> {
  List.filled_by(rows, _ => List.filled_by(settings.width, _ => {
    is_white = rng.below(4) == 0
    List.filled_by(settings.inks, _ => {
      drop = Int(settings.drop_volumes[rng.below(settings.drop_volumes.size)])
      if is_white {
        0
      } else {
        [solid, rng.below(solid), drop, rng.below(drop)][rng.below(4)]
      }
    })
  }))
}

fn amounts_of(picture: [List<List<Int>>]) -> List<u16> {
  picture.flat_map(row => row.flat_map(pixel => pixel.map(amount => u16(amount))))
}

// Prints the picture from one chunk, and expects the plain version's drops, none of them on white
// or over the limit.
fn print_by_the_rules(settings: Settings, picture: [List<List<Int>>]) -> Paper {
  amounts = amounts_of(picture)
  paper = print(settings, amounts, () => amounts.size)
  volumes = settings.drop_volumes.map(volume => Int(volume))
  paper.expect_plan(plain.plan(picture, volumes, settings.ink_limit))

  var wet = Map<(Int, Int), Int>()
  for (y, x, ink), size in paper.printed {
    expect picture[y][x][ink] > 0
    wet.get_or_insert((y, x), 0) += volumes[size - 1]
  }

  expect wet.values().all(total => total <= settings.ink_limit)
  paper
}

type Inks = Int where 1 <= it <= max_inks

test "any banner on any printer keeps the rules, however it's cut into chunks" (
  seed: u32,
  inks: Inks,
) {
  set_time_limit(120s)
  var rng = random.new(seed)
  (width, nozzles) = (1 + rng.below(13), 1 + rng.below(9))
  drop_volumes = draw_volumes(edit rng, 1 + rng.below(max_drop_sizes))
  blocked = List.filled_by(rng.below(inks * nozzles), _ => {
    Nozzle { ink: rng.below(inks), number: rng.below(nozzles) }
  })

  settings = Settings {
    width,
    inks,
    drop_volumes,
    ink_limit: drop_volumes[0] + rng.below(inks * solid),
    nozzles,
    pitch: 1 + rng.below(4),
    overlap: 1 + rng.below(nozzles),
    blocked,
    rest: draw_rest(edit rng, nozzles),
  }

  picture = draw_picture(edit rng, settings, rng.below(40))
  paper = print_by_the_rules(settings, picture)
  longest = [1, inks + 1, 3 * width * inks][rng.below(3)]
  expect print(settings, amounts_of(picture), () => rng.below(longest + 1)) == paper
}

test "with each number of inks and of sizes, every ink keeps the limit and reports its losses" {
  (inks, sizes) = (each(1..=max_inks), each(1..=max_drop_sizes))
  var rng = random.new(inks * 4 + sizes)
  drop_volumes = draw_volumes(edit rng, sizes)

  // Each ink has a team with one nozzle left, and a team with none.
  blocked = List.filled_by(3 * inks, at => Nozzle { ink: at / 3, number: (at / 3 + at % 3) % 4 })
  ink_limit = max(solid, inks * solid / 2)
  settings = Settings { ..small_printer(), inks, drop_volumes, ink_limit, blocked }
  paper = print_by_the_rules(settings, draw_picture(edit rng, settings, 24))
  for spots in [paper.printed.keys(), paper.reported.keys()] {
    expect Set.of(spots.map(((_, _, ink)) => ink)).size == inks
  }
}

test "a banner of more rows than 16 bits can count has the plain version's drops" {
  set_time_limit(120s)
  var rng = random.new(1)
  settings = Settings { ..small_printer(), width: 1, inks: 1 }
  _ = print_by_the_rules(settings, draw_picture(edit rng, settings, 66_000))
}

test "the largest limit is the same as none" {
  amounts = List.filled_by(200, at => u16(at * 7_919 % solid))
  unlimited = print(Settings { ..small_printer(), ink_limit: Int.max_value() }, amounts, () => 200)
  expect unlimited
    == print(Settings { ..small_printer(), ink_limit: 9 * solid }, amounts, () => 200)
}
