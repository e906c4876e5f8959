// Prints a few whole banners whose passes, reports and drops are known.
import codec
import ./drops { solid }
import ./halftoner { Job }
import ./heads { head, nozzles }
import ./measure/colors { from_levels, percent, usual_drops }
import ./measure/sheet { points }
import ./outlet { Output }
import ./press { Press, solid_banner }
import ./setup { Settings }

test "ten rows of four inks take six passes, and lose nothing to a blocked nozzle" {
  blocked = nozzles([5])
  settings = Settings {
    ..head(width: 2, nozzles: 8, overlap: 2),
    inks: 4,
    drop_volumes: usual_drops,
    ink_limit: percent(250),
    pitch: 2,
    blocked,
  }

  row: List<u16> = [30_000, 0, solid, 0, 0, 0, 0, 0]

  // The paper itself expects a pass to have a byte for each of the 32 nozzles.
  paper = Press(settings, List.filled_by(10 * row.size, at => row[at % row.size])).run_out()
  expect paper.advances == [0, 5, 3, 5, 3, 5] and paper.reports == []
}

test "enough white rows bring out every drop, so that finishing only sends blank passes" {
  settings = Settings { ..head(width: 8, nozzles: 4, overlap: 2), pitch: 2 }
  var press = Press(settings, List.filled(10 * 8, u16(solid)) + List.filled(6 * 8, u16(0)))
  press.push_rows(10)
  expect press.paper.printed.size == 56
  for _ in 0..5 { press.push_rows(1) }
  expect press.paper.printed.size == 76
  press.push_rows(1)
  expect press.paper.printed.size == 80

  // The paper itself expects a pass with no drops to be marked blank.
  paper = press.run_out()
  expect paper.advances[press.paper.advances.size..] == [1, 3, 1] and paper.printed.size == 80
}

test "with every nozzle blocked, the passes are blank and a lone drop is reported among them" {
  blocked = nozzles([0, 1, 2, 3])
  var job = Job.new(Settings { ..head(width: 8, nozzles: 4, overlap: 2), blocked })
  var amounts = List.filled(10 * 8, u16(0)), sent = List<Text>()
  amounts[3 * 8 + 5] = solid
  job.push(amounts, output => sent.push(describe(output)))
  job.finish(output => sent.push(describe(output)))
  expect sent[2] == "row 3 loses 1: 0010"
  expect sent[..2] + sent[3..] == List.filled(7, Text("blank"))
}

fn describe(output: Output) -> Text {
  match output {
    :pass(pass) => if pass.is_blank { "blank" } else { "pass" }
    :unprintable(loss) => "row {loss.row} loses {loss.drops}: {codec.hex(loss.line)}"
  }
}

test "if the overlap doesn't divide the nozzles, some rows are shared among more of them" {
  paper = solid_banner(head(width: 12, nozzles: 7, overlap: 3))
  for row in 0..10 {
    expect paper.drops_by_nozzle(row, 7)
      == if row % 2 == 0 { [3, 0, 3, 0, 3, 0, 3] } else { [0, 4, 0, 4, 0, 4, 0] }
  }
}

test "a limit below the largest drop gives every solid pixel the largest that fits" {
  (ink_limit, size) = each((16_000, 1), (35_999, 1), (36_000, 2), (65_534, 2))
  settings = Settings {
    ..head(width: 256, nozzles: 1, overlap: 1),
    drop_volumes: usual_drops,
    ink_limit,
  }

  paper = Press(settings, List.filled(256 * 256, u16(solid))).run_out()
  expect paper.printed.values() == List.filled(256 * 256, size)
}

test "two shadows in small squares get a known amount of each ink" {
  settings = Settings {
    ..head(width: 256, nozzles: 1, overlap: 1),
    inks: 4,
    drop_volumes: usual_drops,
    ink_limit: 2 * solid,
  }

  colors = [from_levels([255, 0, 255, 173]), from_levels([143, 255, 105, 156])]
  var amounts = List<u16>(), laid = [0; 4]
  for y in 0..256 {
    for x in 0..256 { amounts.extend(colors[(x / 2 + y / 2) % 2]) }
  }

  for (_, _, ink), size in Press(settings, amounts).run_out().printed {
    laid[ink] += usual_drops[size - 1]
  }

  expect laid.map(volume => (points(volume) / F64(256 * 256)).to_fixed(1))
    == ["59.3", "36.6", "53.7", "45.1"]
}
