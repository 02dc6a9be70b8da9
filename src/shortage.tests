import ./capacity
import ./samples { office_of }

fn shortage_in(teams: Str, roster: Str) -> Shortage? {
  office = office_of(teams, roster, "x1 y1\nlamp: x1")
  find(office, capacity.basic_limits(office))
}

test "each simple shortage is found" {
  expect shortage_in("A,1,,", "a,A,\nb,A,lamp;arm") == :no_desk_suits(1)
  expect shortage_in("A,1,,", "a,A,lamp\nb,A,lamp") is some(:team_too_large(0, _))
  expect shortage_in("A,1,Tue,\nB,5,,", "a,A,\nb,A,\nc,B,")
    is some(:day_overbooked(:tuesday, [0, 1], _))
  expect shortage_in("A,3,,\nB,3,,", "a,A,lamp\nb,B,lamp") is some(:week_overbooked(6, _))
}

test "a team that never comes in is short of nothing" {
  expect shortage_in("A,0,,", "a,A,\nb,A,arm\nc,A,") is none
}

fn obstacle_for(teams: Str) -> Obstacle? {
  office = office_of(teams, "a,A,\nb,B,\nc,C,", "x1 y1")
  obstacle(office, Overlap { first: 0, second: 1 }, together => together.size <= 2)
}

expect obstacle_for("A,1,Mon,\nB,1,Tue,\nC,0,,") == :no_common_day
expect obstacle_for("A,5,,\nB,0,,\nC,0,,") == :no_common_day
expect obstacle_for("A,1,Mon,\nB,1,,\nC,1,Mon,") == :too_few_desks
expect obstacle_for("A,2,Mon,\nB,1,,\nC,1,Mon,") is none
