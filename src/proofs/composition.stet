// Why `composite` gives a Gauss composite. Its numbers are the corners of one of Bhargava's cubes,
// and all that's claimed of it is then an identity between polynomials in those.
part of class_group

// The eighth corner is 0. u, v and w show that alpha, beta and sigma have no common factor.
spec data Cube {
  e: Int,
  alpha: Int,
  beta: Int,
  sigma: Int,
  k: Int,
  l: Int,
  m: Int,
  u: Int,
  v: Int,
  w: Int,
}

spec fn Cube.first(self) -> ExactForm {
  ExactForm {
    a: @e * @alpha,
    b: @e * @sigma - @alpha * @l + @beta * @k,
    c: @beta * @m - @sigma * @l,
  }
}

spec fn Cube.second(self) -> ExactForm {
  ExactForm {
    a: @e * @beta,
    b: @e * @sigma + @alpha * @l - @beta * @k,
    c: @alpha * @m - @sigma * @k,
  }
}

spec fn Cube.third(self) -> ExactForm {
  ExactForm { a: @alpha * @beta, b: @e * @sigma + @alpha * @l + @beta * @k, c: @k * @l + @e * @m }
}

spec fn Cube.is_sound(self) -> Bool { @e > 0 and @u * @alpha + @v * @beta + @w * @sigma == 1 }

spec fn Cube.yields(self, f: ExactForm, g: ExactForm, h: ExactForm) -> Bool {
  @is_sound() and @first() == f and @second() == g and @third() == h
}

// No reduced form in range has a larger a.
const max_a = 5773

proof fn coefficients_are_small(f: ReducedForm) {
  require f.discriminant() >= least_discriminant
  claim f.discriminant() < 0
  claim 1 <= f.a <= max_a and 1 <= f.c <= f.a * f.c <= -least_discriminant / 3
}

proof fn product_is_bounded(x: Int, most_x: Int, y: Int, most_y: Int) {
  require x.abs() <= most_x, y.abs() <= most_y
  claim (x * y).abs() <= most_x * most_y
}

proof fn middle_coefficients_agree(f: ReducedForm, g: ReducedForm) {
  require f.discriminant() == g.discriminant()
  claim (g.b + f.b) % 2 == 0 and (g.b - f.b) % 2 == 0
}

proof fn cube_is_found(f: ExactForm, g: ExactForm, n: Int, t: Int, cube: Cube) {
  require cube.is_sound(), discriminant(f) == discriminant(g)
  require f.a == cube.e * cube.alpha, g.a == cube.e * cube.beta
  require f.b == cube.e * cube.sigma - n, g.b == cube.e * cube.sigma + n
  require cube.k == -cube.v * n - cube.w * g.c - t * cube.alpha
  require cube.l == cube.u * n - cube.w * f.c - t * cube.beta
  require cube.m == cube.v * f.c + cube.u * g.c - t * cube.sigma
  claim cube.first() == f and cube.second() == g
}

spec fn Cube.x(self) -> Matrix { Matrix { p: @e, q: -@k, r: -@l, s: -@m } }
spec fn Cube.y(self) -> Matrix { Matrix { p: 0, q: @alpha, r: @beta, s: @sigma } }

proof fn cube_multiplies_values(cube: Cube, at: Points) {
  claim value(cube.first(), at.x1, at.y1) * value(cube.second(), at.x2, at.y2)
    == value(cube.third(), bilinear(cube.x(), at), bilinear(cube.y(), at))

  // With the first point fixed, what's left is a substitution for the second.
  (p, q) = (cube.e * at.x1 - cube.l * at.y1, -cube.k * at.x1 - cube.m * at.y1)
  (r, s) = (cube.beta * at.y1, cube.alpha * at.x1 + cube.sigma * at.y1)
  (factor, g, h) = (value(cube.first(), at.x1, at.y1), cube.second(), cube.third())
  prove bilinear(cube.x(), at) == p * at.x2 + q * at.y2
  prove bilinear(cube.y(), at) == r * at.x2 + s * at.y2
  substitution_scales_values(h, Matrix { p, q, r, s }, factor, g, at.x2, at.y2)
}

proof fn substitution_scales_values(
  h: ExactForm,
  m: Matrix,
  factor: Int,
  g: ExactForm,
  x: Int,
  y: Int,
) {
  require value(h, m.p, m.r) == factor * g.a, value(h, m.q, m.s) == factor * g.c
  require 2 * h.a * m.p * m.q + h.b * (m.p * m.s + m.q * m.r) + 2 * h.c * m.r * m.s == factor * g.b
  claim value(h, m.p * x + m.q * y, m.r * x + m.s * y) == factor * value(g, x, y)
}

proof fn cube_composes(cube: Cube) {
  claim discriminant(cube.third()) == discriminant(cube.first())
  claim composes_by(cube.first(), cube.second(), cube.third(), cube.x(), cube.y())

  prove every at: Points {
    value(cube.first(), at.x1, at.y1) * value(cube.second(), at.x2, at.y2)
      == value(cube.third(), bilinear(cube.x(), at), bilinear(cube.y(), at))
  } by {
    cube_multiplies_values(cube, at)
  }
}

proof fn third_from_second(g: ExactForm, cube: Cube) {
  require cube.second() == g
  claim cube.third().b == g.b + 2 * cube.beta * cube.k
  claim cube.e * g.c + cube.k * (g.b + cube.beta * cube.k) == cube.alpha * cube.third().c
}

proof fn third_is_small(g: ReducedForm, cube: Cube) {
  require g.discriminant() >= least_discriminant, cube.second() == g.exact()
  require discriminant(cube.third()) == g.discriminant()
  require cube.e > 0, 0 <= cube.k < cube.alpha <= max_a, 0 < cube.beta <= max_a
  claim cube.third().b == g.b + 2 * cube.beta * cube.k
  claim cube.third().c == (cube.e * g.c + cube.k * (g.b + cube.beta * cube.k)) / cube.alpha
  claim 0 < cube.third().c <= max_coefficient

  coefficients_are_small(g)
  third_from_second(g.exact(), cube)
  quotient_is_small(cube.e * g.c, cube.k, g.b + cube.beta * cube.k, cube.alpha, cube.third().c)
}

proof fn quotient_is_small(base: Int, k: Int, step: Int, divisor: Int, quotient: Int) {
  require base >= 0, 0 <= k < divisor, quotient > 0, base + k * step == divisor * quotient
  claim quotient == (base + k * step) / divisor and quotient <= base + step.abs()
}

proof fn composition_is_commutative(first: Class, second: Class) {
  require first.reduced.discriminant() == second.reduced.discriminant()
  claim compose(first, second) == compose(second, first)

  (f, g) = (first.reduced, second.reduced)
  (h, other) = (composite(f, g), composite(g, f))
  prove every one: Cube {
    if one.yields(f.exact(), g.exact(), h.exact()) { forms.are_equivalent(h, other) }
  } by {
    prove every two: Cube {
      if two.yields(g.exact(), f.exact(), other.exact()) { forms.are_equivalent(h, other) }
    } by {
      swapped_cubes_agree(f.exact(), g.exact(), one, h, two, other)
    }
  }

  forms.reduction_decides_equivalence(h, other)
}

// The two composites have the same a, and their b's differ by a multiple of 2a.
proof fn swapped_cubes_agree(
  f: ExactForm,
  g: ExactForm,
  one: Cube,
  h: Form,
  two: Cube,
  other: Form,
) {
  require one.yields(f, g, h.exact()), two.yields(g, f, other.exact())
  claim forms.are_equivalent(h, other)

  Cube { e, alpha, beta, sigma, u, v, w, .. } = one

  // Each cube's e divides the other's.
  prove two.e == e * (two.u * beta + two.v * alpha + two.w * sigma)
  prove e == two.e * (u * two.beta + v * two.alpha + w * two.sigma)
  prove two.e == e
  prove two.alpha == beta and two.beta == alpha and two.sigma == sigma

  (dk, dl, dm) = (two.l - one.k, two.k - one.l, two.m - one.m)
  t = u * dk + v * dl + w * dm

  // So their k, l and m differ by t times alpha, beta and sigma.
  prove dk == t * alpha
  prove forms.turns_into(h.exact(), Matrix { p: 1, q: t, r: 0, s: 1 }, other.exact())
}
