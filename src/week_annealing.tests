import ./capacity
import ./office { Office }
import ./samples { plain_office }

fn attendance(office: Office, seed: Int) -> [Int; 5]? {
  var rng = random.new(seed)
  blank = Draft(office, capacity.basic_limits(office), office.overlaps)
  improve(blank, 200_000, edit rng).map(best => best.loads[0])
}

test "200 people on three days each fill 120 desks exactly" {
  sizes = [22, 18, 14, 13, 7, 10, 11, 9, 24, 20, 12, 10, 5, 8, 6, 11]
  expect attendance(plain_office(sizes, 3, 120), each(0..3)) == [120; 5]
}

test "with desks to spare, the days are equally busy" {
  expect attendance(plain_office([4, 4, 3, 1, 2, 2, 4], 1, 20), 0) == [4; 5]
}

test "it returns no week that overfills a day" {
  expect attendance(plain_office([2, 2], 3, 3), 0) is none
}
