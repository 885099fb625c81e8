fn listed(d: Discriminant) -> List<(Int, Int, Int)> {
  reduced_forms(d).map(f => (Int(f.a), Int(f.b), Int(f.c)))
}

expect listed(-3) == [(1, 1, 1)]
expect listed(-4) == [(1, 0, 1)]
expect listed(-12) == [(1, 0, 3), (2, 2, 2)]
expect listed(-15) == [(1, 1, 4), (2, 1, 2)]
expect listed(-23) == [(1, 1, 6), (2, -1, 3), (2, 1, 3)]

test "the largest discriminants have all their classes" {
  expect reduced_forms(-100_000_000).size == 4688
  expect reduced_forms(-99_999_999).size == 10_464
}

expect Discriminant.of(each(-5, -2, 0, 1, 5, -100_000_003, -100_000_004, Int.min_value())) is none
