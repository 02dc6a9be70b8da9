import ./growing
import ./routine { SavedDay }
import ./samples { can_seat, fewest_splits, office_of, patch_counts, small_office }

fn expect_fewest_splits(seed: u32) {
  office = small_office(seed)
  teams: List<Size> = [0, 1]
  if not can_seat(office, teams) { return }
  distances = Distances(office.floor)
  day = Workday { office, distances, teams, saved: SavedDay {} }
  var rng = random.new(seed)
  grown = growing.seat(day, edit rng)
  Seating { seats, scatter } = improve(day, grown, 1_000_000, edit rng)

  counts = patch_counts(office, seats)
  expect scatter.splits == counts.count(count => count > 1)
  expect scatter.extra_patches == counts.sum(count => max(count - 1, 0))
  expect scatter.splits == fewest_splits(office, seats.map(seat => seat.person), [])
}

test "it counts splits correctly, and leaves as few as any seating does" (seed: u32) {
  expect_fewest_splits(seed)
}

test "two teams trade their equipped desks, though that splits both for a while" {
  expect_fewest_splits(492342717)
}

test "a team stretches out to join two distant pieces of equipment" (seed: u8) {
  roster = "a,A,lamp\nb,A,arm\nc,A,\nd,A,\ne,A,\nf,B,\ng,B,\nh,B,\ni,B,\nj,B,"
  office = office_of("A,1,,\nB,1,,", roster, "a1 b1 c1 d1 e1\nf1 g1 h1 i1 j1\nlamp: a1\narm: e1")
  seats = [0, 4, 1, 5, 6, 2, 3, 7, 8, 9].map(desk => Size(desk))
  start = List.filled_by(10, person => Seat { person, desk: seats[person] })
  var rng = random.new(seed)
  day = Workday { office, distances: Distances(office.floor), teams: [0, 1], saved: SavedDay {} }
  best = improve(day, start, 1_000_000, edit rng)
  expect best.seats[..5].map(seat => seat.desk).sorted() == [0, 1, 2, 3, 4]
}
