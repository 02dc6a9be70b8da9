import random
import ./plan { Plan }
import ./samples { can_seat, office_of, planted_plan, saved_of, small_office, stale_plan }
import ./saved
import ./sheets

fn routine_of(plan: Plan) -> Routine {
  Routine.of(plan.office, sheets.read_saved(saved.text_of(plan)))
}

test "a saved week that still fits is kept, however hard it would be to find" (seed: u32) {
  set_time_limit(120s)
  planted = planted_plan(seed, 30)
  var rng = random.new(seed)
  expect choose(planted.office, routine_of(planted), edit rng)
    == planted.week.map(days => days.sorted_by(day => Int(day)))
}

test "the team with the fewest people gives way, and goes where it gains an overlap" {
  office = office_of("A,1,,\nB,1,,C\nC,1,,", "a1,A,\na2,A,\na3,A,\nb1,B,\nc1,C,\nc2,C,", "x1 x2 x3")

  rows = "a1,A,x1,,,,\na2,A,x2,,,,\nb1,B,x3,,,,\nc1,C,,,,x1,\nc2,C,,,,x2,"
  var rng = random.new(each(0..3))
  expect choose(office, Routine.of(office, saved_of(rows)), edit rng)
    == [[:monday], [:thursday], [:thursday]]
}

test "two people who now need one desk for different reasons aren't left on one day" {
  office = office_of("A,1,,\nB,1,,", "Ann,A,lamp\nAl,A,\nBo,B,arm", "x1 y1 z1\nlamp: x1\narm: x1")
  routine = Routine.of(office, saved_of("Ann,A,x1,,,,\nAl,A,y1,,,,\nBo,B,z1,,,,"))
  var rng = random.new(1)
  week = choose(office, routine, edit rng)
  expect week[0] == [:monday] and week[1] != [:monday]
}

test "however soon it gives up, it finds a week if there's one without a saved plan" (seed: u32) {
  set_time_limit(120s)
  office = small_office(seed)
  routine = Routine.of(office, stale_plan(office, seed))
  max_effort = each(0, 50_000)
  var rng = random.new(seed), usual_rng = random.new(seed)
  week = choose(office, routine, edit rng, max_effort) catch _ {
    expect schedule.choose(office, edit usual_rng) fails Shortage(_)
    return
  }

  expect Weekday.all.all(day => can_seat(office, schedule.teams_in(week, day)))
}
