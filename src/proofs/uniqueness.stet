// Gauss's theorem, that each class has just one reduced form. A reduced form's a and c can be told
// from the values that it takes, which the whole class shares, and the discriminant then gives b.
part of forms

spec fn inverse(m: Matrix) -> Matrix { Matrix { p: m.s, q: -m.q, r: -m.r, s: m.p } }

spec fn product(m: Matrix, n: Matrix) -> Matrix {
  Matrix {
    p: m.p * n.p + m.q * n.r,
    q: m.p * n.q + m.q * n.s,
    r: m.r * n.p + m.s * n.r,
    s: m.r * n.q + m.s * n.s,
  }
}

spec fn is_reduced(f: ExactForm) -> Bool { -f.a < f.b <= f.a <= f.c and (f.a < f.c or f.b >= 0) }

proof fn turns_back(f: ExactForm, m: Matrix, g: ExactForm) {
  require turns_into(f, m, g)
  claim turns_into(g, inverse(m), f)
}

proof fn turns_twice(f: ExactForm, m: Matrix, g: ExactForm, n: Matrix, h: ExactForm) {
  require turns_into(f, m, g), turns_into(g, n, h)
  claim turns_into(f, product(m, n), h)
}

// A reduced form is at least a away from the origin, and at least c away from the x axis.
proof fn least_values(f: ExactForm, x: Int, y: Int) {
  require is_reduced(f)
  claim if x != 0 or y != 0 { value(f, x, y) >= f.a }
  claim if y != 0 { value(f, x, y) >= f.c }

  cross = (x * y).abs()
  prove f.b * (x * y) >= -f.a * cross
  prove if x != 0 or y != 0 { x * x - cross + y * y >= 1 }

  // With |b| ≤ a ≤ c, both claims can be read off this bound.
  prove value(f, x, y) >= f.a * (x * x - cross + y * y) + (f.c - f.a) * (y * y)
}

proof fn reduced_is_least(f: ExactForm, m: Matrix, g: ExactForm) {
  require is_reduced(f), turns_into(f, m, g), g.a <= g.c
  claim f.a <= g.a and f.c <= g.c

  // g.a and g.c are f's values at m's columns, and one of those is off the x axis.
  least_values(f, m.p, m.r)
  least_values(f, m.q, m.s)
}

proof fn reduced_is_unique(f: ExactForm, m: Matrix, g: ExactForm) {
  require is_reduced(f), is_reduced(g), turns_into(f, m, g)
  claim f == g

  turns_back(f, m, g)
  reduced_is_least(f, m, g)
  reduced_is_least(g, inverse(m), f)

  // The two now share a and c, and a substitution keeps the discriminant.
  prove f.b * f.b == g.b * g.b

  // If a = c, neither b is negative. Otherwise m is a shear, which moves b by a multiple of 2a.
  if f.a < f.c {
    least_values(f, m.p, m.r)
    prove m.r == 0
    prove g.b == f.b + 2 * f.a * (m.p * m.q)
    prove m.p * m.q == 0
  }
}

proof fn matching_forms_are_equivalent(first: Reduction, second: Reduction) {
  require first.reduced == second.reduced
  claim are_equivalent(first.form, second.form)

  (f, reduced, g) = (first.form.exact(), first.reduced.exact(), second.form.exact())
  (to_f, to_g) = (first.substitution.exact(), second.substitution.exact())
  turns_back(reduced, to_f, f)
  turns_twice(f, inverse(to_f), reduced, to_g, g)
}

proof fn equivalent_forms_match(first: Reduction, m: Matrix, second: Reduction) {
  require turns_into(first.form.exact(), m, second.form.exact())
  claim first.reduced == second.reduced

  (f, g) = (first.form.exact(), second.form.exact())
  (to_f, to_g) = (first.substitution.exact(), second.substitution.exact())
  turns_twice(first.reduced.exact(), to_f, f, m, g)
  turns_back(second.reduced.exact(), to_g, g)
  reduced_is_unique(
    first.reduced.exact(),
    product(product(to_f, m), inverse(to_g)),
    second.reduced.exact(),
  )
}
