import ./floor_file
import ./samples { monday_score, office_of, plain_office, saved_of, stale_plan }
import ./small_floor

fn score_keeping(office: Office, rows: Str, seed: Int) -> (Int, Int) {
  var rng = random.new(seed)
  monday_score(office, saved_of(rows), day => seat(day, 0, 20_000_000, edit rng).seating)
}

// The first `count` of a team's people, in a row from desk `from` on.
fn rows_for(team: Int, count: Size, from: Int) -> Text {
  List.filled_by(count, member => "P{team}-{member},T{team},d{from + member},,,,\n").join("")
}

test "each team that's between a new hire and the free desk gives up one desk" {
  rows = rows_for(0, 3, 0) + rows_for(1, 4, 3) + rows_for(2, 4, 7) + rows_for(3, 4, 11)
  expect score_keeping(plain_office([4, 4, 4, 4], 1, 16), rows, each(0..5)) == (0, 3)
}

test "a new hire who needs someone's desk gets it" {
  map = List.filled_by(14, desk => "d{desk}").join(" ")
  office = office_of("A,1,,", "Ann,A,\nBo,A,\nCy,A,lamp", "{map}\nlamp: d4")
  expect score_keeping(office, "Ann,A,d4,,,,\nBo,A,d5,,,,", each(0..5)) == (0, 1)
}

// These seeds are fixed, because nothing makes the search certain to find the best.
test "the search does as well as trying every seating, on floors that allow both" {
  set_time_limit(120s)
  seed = u32(each(0..25))
  var rng = random.new(seed)
  var office = plain_office(List.filled_by(3, _ => rng.between(2, 4)), 5, 1)
  office.floor = floor_file.read("a1 a2 a3 . a4 a5\nb1 b2 . b3 b4 b5\n. c1 ~ c2 . .")
  saved = stale_plan(office, seed)
  expect monday_score(office, saved, day => seat(day, 0, 10_000_000, edit rng).seating)
    == monday_score(office, saved, day => small_floor.seat(day).seating)
}
