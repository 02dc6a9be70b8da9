import ./samples { monday_score, office_with_rooms, saved_of }

// It starts with everyone at their saved desks. Each of `rows` has a team, a first desk and how
// many sat from there on.
fn score_by_room(office: Office, rows: [(Int, Int, Int)], seed: Int) -> (Int, Int) {
  var text = "", counts = List.filled(office.teams.size, 0)
  for (team, first, count) in rows {
    for desk in first..first + count {
      text.add("P{team}-{counts[team]},T{team},{office.floor.desks[desk].name},,,,\n")
      counts[team] += 1
    }
  }

  var rng = random.new(seed)
  monday_score(office, saved_of(text), day => {
    grown = growing.seat(day, edit rng, day.saved_seats())
    improve(day, desk_annealing.assess(day, grown), rng).seating
  })
}

test "teams that share a room stay there, while two others trade theirs" {
  office = office_with_rooms([7, 6, 3, 2], [6, 7, 5, 2], depth: 1)
  expect score_by_room(office, [(0, 0, 6), (1, 6, 6), (2, 13, 3), (3, 16, 2)], each(0..5))
    == (0, 12)
}

test "a team at both ends of a long room is joined at the end that has more of them" {
  office = office_with_rooms([41], [150], depth: 1)
  expect score_by_room(office, [(0, 0, 15), (0, 125, 25)], each(0..5)) == (0, 15)
}

test "nobody moves if some team can't have a room of its own" {
  office = office_with_rooms([7, 7], [6, 8], depth: 1)
  expect score_by_room(office, [(0, 0, 6), (1, 6, 7)], 1) == (1, 0)
}
