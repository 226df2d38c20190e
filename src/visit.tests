test "plates that differ in any letter or digit are different cars" {
  (one, other) = each(("O", "0"), ("I", "1"), ("A", "Ä"), ("", "0"), ("AB", "BA"), ("東", "京"))
  rest = "X".repeat(each(1, 8, 300))
  expect read_plate("{rest}{one}") != read_plate("{rest}{other}")
  expect read_plate("{one}{rest}") != read_plate("{other}{rest}")
}
