import ./samples { office_of, plain_office, small_office }

fn split_count(plan: Plan) -> Int { Weekday.all.sum(day => plan.splits_on(day).size) }

// `make` would panic if its seats broke a rule.
test "every week that's chosen gets its seats" (seed: u32) {
  set_time_limit(120s)
  office = small_office(seed)
  var rng = random.new(seed)
  chosen = schedule.choose(office, edit rng) catch _ { return }
  expect make(office, seed).plan.week.size == chosen.week.size
}

test "teams fill a row from its ends, so that none is split" (seed: u8) {
  expect split_count(make(plain_office([3, 4, 2, 5], 5, 14), seed).plan) == 0
}

test "equipment comes before sitting together" {
  plan = make(office_of("A,1,Mon,", "Ann,A,lamp\nBo,A,arm", "x y z\nlamp: x\narm: z"), 0).plan
  expect plan.seating[0].map(seat => (seat.person, seat.desk)) == [(0, 0), (1, 2)]
  expect split_count(plan) == 1
}

test "a desk that suits two people goes to the one who has no other" (seed: u8) {
  office = office_of("A,1,Mon,\nB,1,Mon,", "Ann,A,lamp\nBo,B,lamp;arm", "x y\nlamp: x y\narm: x")
  expect make(office, seed).plan.seating[0].map(seat => seat.desk) == [1, 0]
}
