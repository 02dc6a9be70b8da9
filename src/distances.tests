import ./floor_file

test "distance goes around walls, and is greatest where there's no way around" {
  distances = Distances(floor_file.read("a1 . b1 . c1\nd1 ~ e1 . ."))
  expect [0, 1, 2, 3, 4].map(desk => distances.between(0, desk)) == [0, 3, 7, 1, 2]
}
