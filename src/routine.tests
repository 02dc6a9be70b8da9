import ./samples { office_of, saved_of }

// Ann and Bo are in team 0, and Cy is in team 1.
fn sample_office() -> Office {
  office_of("A,1,,\nB,1,,", "Ann,A,lamp\nBo,A,\nCy,B,", "x1 y1 z1\nlamp: x1")
}

fn routine_of(rows: Str) -> Routine { Routine.of(sample_office(), saved_of(rows)) }

test "lost days go by people, in the teams that they're in now" {
  routine = routine_of("Ann,A,x1,x1,,,\nBo,B,y1,,gone1,,\nCy,A,z1,,,,\nDi,A,,,,x1,")
  expect routine.lost_by(0, [true, false, false, false, false]) == 2
  expect routine.lost_by(0, [false, false, false, true, false]) == 4
  expect routine.lost_by(1, [true, false, false, false, false]) == 0
  expect not routine.is_blank() and routine_of("Ann,A,,,,,\nDi,A,x1,,,,").is_blank()
}

test "someone whose desk is gone, or lacks what they need, has to move" {
  monday = routine_of("Ann,A,y1,,,,\nBo,A,gone1,,,,\nCy,B,Z1,,,,").days[0]
  expect monday.forced_moves([0, 1]) == 2 and monday.forced_moves([1]) == 0
  expect monday.seats_for(sample_office(), [0, 1]) == [Seat { person: 2, desk: 2 }]
  expect monday.is_move(Seat { person: 1, desk: 1 })
  expect not monday.is_move(Seat { person: 2, desk: 2 })
}

test "a day is repeated only by its saved people, in their teams, at desks that still do" {
  (rows, is_repeated) = each(
    ("ann,a,X1,,,,\nBo,A,z1,,,,\nDi,A,,x1,,,", true),
    ("Ann,A,x1,,,,", false),
    ("Ann,A,x1,,,,\nBo,A,z1,,,,\nCy,B,y1,,,,", false),
    ("Ann,A,x1,,,,\nBo,A,z1,,,,\nDi,A,y1,,,,", false),
    ("Ann,A,x1,,,,\nBo,B,z1,,,,", false),
    ("Ann,A,x1,,,,\nBo,A,gone1,,,,", false),
    ("Ann,A,y1,,,,\nBo,A,z1,,,,", false),
  )

  expect routine_of(rows).days[0].is_repeated_by(sample_office(), [0]) == is_repeated
}
