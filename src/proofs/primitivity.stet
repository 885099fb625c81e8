// Why reducing, inverting and composing primitive forms gives primitive ones.
part of class_group

proof fn multiple_is_not_primitive(f: ExactForm, m: Multiple) {
  require m.factor > 1, f == scaled(m.factor, m.of)
  claim not is_primitive(f)
}

proof fn gcd_decides_primitivity(f: ReducedForm) {
  claim is_primitive(f.exact()) == (f.a.gcd(f.b).gcd(f.c) == 1)

  pair = f.a.gcd(f.b)
  all = pair.gcd(f.c)
  if all > 1 {
    of = ExactForm { a: pair / all * (f.a / pair), b: pair / all * (f.b / pair), c: f.c / all }
    multiple_is_not_primitive(f.exact(), Multiple { factor: all, of })
  } else {
    prove every m: Multiple {
      if m.factor > 1 { f.exact() != scaled(m.factor, m.of) }
    } by {
      if f.exact() == scaled(m.factor, m.of) {
        prove f.a % m.factor == 0 and f.b % m.factor == 0 and f.c % m.factor == 0
      }
    }
  }
}

proof fn mirror_is_primitive(f: ExactForm) {
  require is_primitive(f)
  claim is_primitive(ExactForm { ..f, b: -f.b })

  prove every m: Multiple {
    if m.factor > 1 { ExactForm { ..f, b: -f.b } != scaled(m.factor, m.of) }
  } by {
    if ExactForm { ..f, b: -f.b } == scaled(m.factor, m.of) {
      multiple_is_not_primitive(f, Multiple {
        factor: m.factor,
        of: ExactForm { ..m.of, b: -m.of.b },
      })
    }
  }
}

proof fn substitution_keeps_primitivity(f: ExactForm, by_matrix: Matrix, g: ExactForm) {
  require forms.turns_into(f, by_matrix, g), is_primitive(g)
  claim is_primitive(f) and discriminant(f) == discriminant(g)

  Matrix { p, q, r, s } = by_matrix
  prove every m: Multiple {
    if m.factor > 1 { f != scaled(m.factor, m.of) }
  } by {
    if f == scaled(m.factor, m.of) {
      b = 2 * m.of.a * p * q + m.of.b * (p * s + q * r) + 2 * m.of.c * r * s
      of = ExactForm { a: value(m.of, p, r), b, c: value(m.of, q, s) }
      multiple_is_not_primitive(g, Multiple { factor: m.factor, of })
    }
  }
}

// Whole numbers to multiply a form's values at (1, 0), (0, 1) and (1, 1) by.
spec data Weights { across: Int, up: Int, diagonal: Int }

spec fn Weights.of(self, f: ExactForm) -> Int {
  @across * value(f, 1, 0) + @up * value(f, 0, 1) + @diagonal * value(f, 1, 1)
}

// A primitive form's values can be combined to make 1.
spec fn unit_weights(f: ReducedForm) -> Weights {
  pair = bezout(f.a, f.b)
  all = bezout(pair.gcd, f.c)
  diagonal = all.u * pair.v
  Weights { across: all.u * pair.u - diagonal, up: all.v - diagonal, diagonal }
}

proof fn weights_make_one(f: ReducedForm) {
  require is_primitive(f.exact())
  claim unit_weights(f).of(f.exact()) == 1

  pair = bezout(f.a, f.b)
  all = bezout(pair.gcd, f.c)
  of = ExactForm { a: all.a_part * pair.a_part, b: all.a_part * pair.b_part, c: all.b_part }
  if all.gcd > 1 {
    multiple_is_not_primitive(f.exact(), Multiple { factor: all.gcd, of })
  }
}

// What's left of f's value at (x1, y1) without the factor, if h is the factor times `rest`.
spec fn value_left(
  rest: ExactForm,
  x: Matrix,
  y: Matrix,
  weights: Weights,
  x1: Int,
  y1: Int,
) -> Int {
  across = Points { x1, y1, x2: 1, y2: 0 }
  up = Points { x1, y1, x2: 0, y2: 1 }
  diagonal = Points { x1, y1, x2: 1, y2: 1 }
  weights.across * value(rest, bilinear(x, across), bilinear(y, across))
    + weights.up * value(rest, bilinear(x, up), bilinear(y, up))
    + weights.diagonal * value(rest, bilinear(x, diagonal), bilinear(y, diagonal))
}

proof fn factor_divides_value(
  f: ExactForm,
  g: ExactForm,
  m: Multiple,
  x: Matrix,
  y: Matrix,
  weights: Weights,
  x1: Int,
  y1: Int,
) {
  require composes_by(f, g, scaled(m.factor, m.of), x, y), weights.of(g) == 1
  claim value(f, x1, y1) == m.factor * value_left(m.of, x, y, weights, x1, y1)

  // One for each of the values of g that the weights combine.
  product_has_factor(f, g, m, x, y, Points { x1, y1, x2: 1, y2: 0 })
  product_has_factor(f, g, m, x, y, Points { x1, y1, x2: 0, y2: 1 })
  product_has_factor(f, g, m, x, y, Points { x1, y1, x2: 1, y2: 1 })
}

proof fn product_has_factor(
  f: ExactForm,
  g: ExactForm,
  m: Multiple,
  x: Matrix,
  y: Matrix,
  at: Points,
) {
  require composes_by(f, g, scaled(m.factor, m.of), x, y)
  claim value(f, at.x1, at.y1) * value(g, at.x2, at.y2)
    == m.factor * value(m.of, bilinear(x, at), bilinear(y, at))
}

// A factor of h would divide each product of a value of f and one of g, and so each value of f.
proof fn composite_is_primitive(f: ReducedForm, g: ReducedForm, h: Form) {
  require is_primitive(f.exact()), is_primitive(g.exact()), is_composite(f, g, h)
  claim is_primitive(h.exact())

  weights_make_one(g)
  prove every x: Matrix {
    every y: Matrix {
      if composes_by(f.exact(), g.exact(), h.exact(), x, y) { is_primitive(h.exact()) }
    }
  } by {
    composing_keeps_primitivity(f.exact(), g.exact(), h.exact(), x, y, unit_weights(g))
  }
}

proof fn composing_keeps_primitivity(
  f: ExactForm,
  g: ExactForm,
  h: ExactForm,
  x: Matrix,
  y: Matrix,
  weights: Weights,
) {
  require is_primitive(f), weights.of(g) == 1, composes_by(f, g, h, x, y)
  claim is_primitive(h)

  prove every m: Multiple {
    if m.factor > 1 { h != scaled(m.factor, m.of) }
  } by {
    if h == scaled(m.factor, m.of) {
      factor_divides_value(f, g, m, x, y, weights, 1, 0)
      factor_divides_value(f, g, m, x, y, weights, 0, 1)
      factor_divides_value(f, g, m, x, y, weights, 1, 1)
      (a, c) = (value_left(m.of, x, y, weights, 1, 0), value_left(m.of, x, y, weights, 0, 1))
      of = ExactForm { a, b: value_left(m.of, x, y, weights, 1, 1) - a - c, c }
      multiple_is_not_primitive(f, Multiple { factor: m.factor, of })
    }
  }
}
