test "a head of 180 nozzles that covers each row four times advances 45 rows" {
  weave = Weave(180, 4, 4)
  expect List.filled_by(6, pass => weave.advance(pass)) == [0, 45, 45, 45, 45, 45]
  expect weave.row_under(2, 0) == 90 and weave.row_under(2, 1) == 86
}

test "the advance varies where a steady one would miss rows" {
  weave = Weave(180, 4, 2)
  expect List.filled_by(6, pass => weave.advance(pass)) == [0, 89, 93, 89, 89, 89]
}

test "in every small head, each row is passed once by each nozzle of its team, and by no other" {
  rows = 80
  for nozzles in 1..=12 {
    for pitch in 1..=6 {
      for overlap in 1..=nozzles {
        weave = Weave(nozzles, pitch, overlap)
        var visitors = List.filled(rows, List<Int>()), position = 0
        for pass in 0..rows + weave.span() {
          expect pass == 0 or weave.advance(pass) >= 1
          position += weave.advance(pass)
          for nozzle in 0..nozzles {
            row = position - nozzle * pitch
            expect weave.row_under(pass, nozzle) == row
            if 0 <= row < rows { visitors[row].push(nozzle) }
          }
        }

        all_nozzles = List.filled_by(nozzles, nozzle => nozzle)
        for row, seen in visitors {
          team = weave.team_of_row(row)
          expect seen == all_nozzles.filter(nozzle => weave.team_of_nozzle(nozzle) == team)
          expect seen.size >= overlap
        }
      }
    }
  }
}

test "a row's next nozzle is the first that a later pass puts over it" {
  pitch = each(1..=4)
  for nozzles in 1..=7 {
    for overlap in 1..=nozzles {
      weave = Weave(nozzles, pitch, overlap)
      for pass in 0..30 {
        for nozzle in 0..nozzles {
          row = weave.row_under(pass, nozzle)
          if row < 0 { continue }

          // A pass is sent when the row under its nozzle 0 arrives.
          newest = weave.row_under(pass, 0)
          expect weave.next_nozzle(row, newest) == nozzle
          expect weave.next_nozzle(row, newest + 1) == nozzle + weave.teams
        }
      }
    }
  }
}
