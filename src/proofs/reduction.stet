// Why each step of a reduction is right, and why its numbers stay small.
part of forms

spec fn is_shear(f: ExactForm, k: Int, next: ExactForm) -> Bool {
  next.a == f.a and next.b == f.b + 2 * f.a * k and next.c == f.c + k * (f.b + f.a * k)
}

// The discriminant stays the same, so c can't grow when b shrinks.
proof fn shear_keeps_form(f: ExactForm, k: Int, next: ExactForm) {
  require is_definite(f), is_shear(f, k, next), -f.a < next.b <= f.a
  claim is_definite(next) and 0 < next.c <= f.c
}

proof fn shear_keeps_way_back(f: ExactForm, k: Int, next: ExactForm, m: Matrix, first: ExactForm) {
  require is_shear(f, k, next), turns_into(f, m, first)
  claim turns_into(next, Matrix { p: m.p - k * m.r, q: m.q - k * m.s, r: m.r, s: m.s }, first)
}

proof fn completing_the_square(f: ExactForm, x: Int, y: Int) {
  claim 4 * f.a * value(f, x, y)
    == (2 * f.a * x + f.b * y) * (2 * f.a * x + f.b * y) - discriminant(f) * y * y
  claim 4 * f.c * value(f, x, y)
    == (2 * f.c * y + f.b * x) * (2 * f.c * y + f.b * x) - discriminant(f) * x * x
}

// A form only takes small values near the origin. A substitution's columns are such points.
proof fn coordinates_are_small(f: ExactForm, x: Int, y: Int) {
  require is_definite(f), 0 < f.c <= max_coefficient, value(f, x, y) <= max_coefficient
  claim -2 * max_coefficient <= x <= 2 * max_coefficient

  completing_the_square(f, x, y)
}
