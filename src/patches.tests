import ./floor_file

// Desks 0 to 2 are on the first row, and 3 to 5 on the second.
fn patches_among(desks: [Size]) -> List<List<Size>> {
  find(floor_file.read("a1 b1 . c1\nd1 e1 ~ f1"), desks).map(patch => patch.sorted())
}

expect patches_among([]).is_empty()
expect patches_among([0, 2, 5, 4, 3]) == [[0, 2, 3, 4, 5]]
expect patches_among([0, 4]) == [[0], [4]]
expect patches_among([0, 2, 1]) == [[0, 1], [2]]
