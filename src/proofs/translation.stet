// Why a translated point stays small, and apart from the others.
part of forms

spec fn max_value() -> Int { 3 * max_coefficient * max_coordinate * max_coordinate }

proof fn values_are_bounded(form: Form, point: Point) {
  claim value(form.exact(), point.x, point.y) <= max_value()
}

proof fn reduced_coordinates_are_small(f: ExactForm, x: Int, y: Int) {
  require is_reduced(f), value(f, x, y) <= max_value()
  claim x.abs() <= max_reduced_coordinate and y.abs() <= max_reduced_coordinate

  cross = (x * y).abs()
  prove f.b * (x * y) >= -f.a * cross
  prove 2 * cross <= x * x + y * y

  // So a reduced form is at least half the square of the distance from the origin.
  prove x * x + y * y <= 2 * max_value()
}

proof fn only_origin_goes_to_origin(m: Matrix, x: Int, y: Int) {
  require m.p * m.s - m.q * m.r == 1
  claim if m.p * x + m.q * y == 0 and m.r * x + m.s * y == 0 { x == 0 and y == 0 }
}
