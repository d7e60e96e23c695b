test "equal keys get the same id, in the order that they first come" {
  expect number_by([(7, 0), (3, 1), (7, 2), (5, 3)], pair => pair.0)
    == Numbering { distinct: [7, 3, 5], ids: [0, 1, 0, 2] }
}
