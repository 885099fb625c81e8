// The primitive classes of a discriminant, which are a group under Gauss composition.
import ./classes { Discriminant, least_discriminant }
import ./forms { ExactForm, Form, Matrix, ReducedForm, discriminant, max_coefficient, value }

part proofs/composition, proofs/primitivity

// A class that's primitive and in range.
pub type Class { pub readonly reduced: ReducedForm }
  claim is_primitive(@reduced.exact()) and @reduced.discriminant() >= least_discriminant

pub fn Class.of(reduced: ReducedForm) -> Class? {
  claim (result is not none)
    == (is_primitive(reduced.exact()) and reduced.discriminant() >= least_discriminant)
  claim if result is some(class) { class.reduced == reduced }
  claim never panics

  proof gcd_decides_primitivity(reduced)
  is_coprime = reduced.a.gcd(reduced.b).gcd(reduced.c) == 1
  if is_coprime and reduced.discriminant() >= least_discriminant { Class { reduced } } else { none }
}

fn class_of(form: Form) -> Class {
  proved require is_primitive(form.exact()), discriminant(form.exact()) >= least_discriminant
  claim result.reduced == forms.reduce(form).reduced
  claim result.reduced.discriminant() == discriminant(form.exact())
  claim never panics

  reduction = forms.reduce(form)
  proof substitution_keeps_primitivity(
    reduction.reduced.exact(),
    reduction.substitution.exact(),
    form.exact(),
  )

  Class { reduced: reduction.reduced }
}

pub fn Class.inverse(self) -> Class {
  claim never panics

  proof mirror_is_primitive(@reduced.exact())
  class_of(Form { a: @reduced.a, b: -@reduced.b, c: @reduced.c })
}

// ## What the claims mean

spec data Multiple { factor: Int, of: ExactForm }

spec fn scaled(factor: Int, f: ExactForm) -> ExactForm {
  ExactForm { a: factor * f.a, b: factor * f.b, c: factor * f.c }
}

// Whether the coefficients have no common factor.
spec fn is_primitive(f: ExactForm) -> Bool {
  opaque
  every m: Multiple {
    if m.factor > 1 { f != scaled(m.factor, m.of) }
  }
}

spec data Points { x1: Int, y1: Int, x2: Int, y2: Int }

spec fn bilinear(m: Matrix, at: Points) -> Int {
  m.p * at.x1 * at.x2 + m.q * at.x1 * at.y2 + m.r * at.y1 * at.x2 + m.s * at.y1 * at.y2
}

// Gauss's definition, as in §3 of Cox's Primes of the Form x² + ny². Any value of f times any value
// of g is h's value at the point that x and y give. The two signs tell h from the composites of
// f's and g's inverses.
spec fn composes_by(f: ExactForm, g: ExactForm, h: ExactForm, x: Matrix, y: Matrix) -> Bool {
  x.p * y.q - x.q * y.p == f.a and x.p * y.r - x.r * y.p == g.a and every at: Points {
    value(f, at.x1, at.y1) * value(g, at.x2, at.y2) == value(h, bilinear(x, at), bilinear(y, at))
  }
}

spec fn is_composite(f: ReducedForm, g: ReducedForm, h: Form) -> Bool {
  any x: Matrix {
    any y: Matrix { composes_by(f.exact(), g.exact(), h.exact(), x, y) }
  }
}

// It makes no difference how two classes are written, or in which order they're given.
pub proof fn composition_only_depends_on_classes(f: Form, f2: Form, g: Form, g2: Form) {
  require forms.are_equivalent(f, f2), forms.are_equivalent(g, g2)
  claim if Class.of(forms.reduce(f).reduced) is some(x)
      and Class.of(forms.reduce(g).reduced) is some(y)
      and x.reduced.discriminant() == y.reduced.discriminant() {
    Class.of(forms.reduce(f2).reduced) is some(x2)
      and Class.of(forms.reduce(g2).reduced) is some(y2)
      and compose(x2, y2) == compose(x, y)
      and compose(y2, x2) == compose(x, y)
  }

  forms.reduction_decides_equivalence(f, f2)
  forms.reduction_decides_equivalence(g, g2)
  if Class.of(forms.reduce(f).reduced) is some(x)
      and Class.of(forms.reduce(g).reduced) is some(y)
      and x.reduced.discriminant() == y.reduced.discriminant() {
    composition_is_commutative(x, y)
  }
}

// ## Composition

pub fn compose(first: Class, second: Class) -> Class {
  require first.reduced.discriminant() == second.reduced.discriminant()
  claim result.reduced.discriminant() == first.reduced.discriminant()
  claim any h: Form {
    is_composite(first.reduced, second.reduced, h) and result.reduced == forms.reduce(h).reduced
  }

  claim never panics
  claim terminates

  h = composite(first.reduced, second.reduced)
  proof composite_is_primitive(first.reduced, second.reduced, h)
  class_of(h)
}

// Algorithm 5.4.7 of Cohen's A Course in Computational Algebraic Number Theory, before it reduces.
fn composite(f: ReducedForm, g: ReducedForm) -> Form {
  proved require f.discriminant() == g.discriminant() >= least_discriminant
  claim discriminant(result.exact()) == f.discriminant() and is_composite(f, g, result)
  claim any cube: Cube { cube.yields(f.exact(), g.exact(), result.exact()) }
  claim never panics

  proof coefficients_are_small(f)
  proof coefficients_are_small(g)
  proof middle_coefficients_agree(f, g)
  (s, n) = ((g.b + f.b) / 2, (g.b - f.b) / 2)
  pair = bezout(f.a, g.a)
  triple = bezout(pair.gcd, s)

  // e is the greatest common divisor of f.a, g.a and s, and is u f.a + v g.a + w s for some u.
  proof product_is_bounded(triple.u, max_a, pair.v, max_a)
  (e, v, w) = (triple.gcd, triple.u * pair.v, triple.v)
  (alpha, beta) = (triple.a_part * pair.a_part, triple.a_part * pair.b_part)
  prove 1 <= alpha <= f.a and 1 <= beta <= g.a

  proof product_is_bounded(v, max_a * max_a, n, max_a)
  proof product_is_bounded(w, max_a, g.c, max_coefficient)
  k = (-v * n - w * g.c).floor_mod(alpha)

  spec (u, sigma, t) = (triple.u * pair.u, triple.b_part, (-v * n - w * g.c).floor_div(alpha))
  spec (l, m) = (u * n - w * f.c - t * beta, v * f.c + u * g.c - t * sigma)
  spec cube = Cube { e, alpha, beta, sigma, k, l, m, u, v, w }
  proof cube_is_found(f.exact(), g.exact(), n, t, cube)
  proof cube_composes(cube)
  proof third_is_small(g, cube)

  h = Form { a: alpha * beta, b: g.b + 2 * beta * k, c: (e * g.c + k * (g.b + beta * k)) / alpha }
  prove cube.yields(f.exact(), g.exact(), h.exact())
  h
}

data Bezout { gcd: Int, a_part: Int, b_part: Int, u: Int, v: Int }

// Euclid's algorithm. It also finds what's left of a and b, and a u and a v with ua + vb = gcd.
fn bezout(a: Int, b: Int) -> Bezout {
  proved require 1 <= a <= max_coefficient, b.abs() <= max_coefficient
  claim 1 <= result.gcd <= a and a == result.gcd * result.a_part and b == result.gcd * result.b_part
  claim result.u * result.a_part + result.v * result.b_part == 1
  claim 1 <= result.a_part <= a and result.b_part.abs() <= b.abs()
  claim result.u.abs() <= max(b.abs(), 1) and result.v.abs() <= a
  claim never panics
  claim terminates

  // Each remainder is ±(ua - v|b|), and the sign alternates.
  var gcd = a, u = 1, v = 0, sign = 1
  var rest = b.abs(), next_u = 0, next_v = 1
  while rest > 0 {
    invariant 1 <= gcd <= max_coefficient and 0 <= rest <= max_coefficient
    invariant sign == 1 or sign == -1
    invariant 0 <= u <= max(b.abs(), 1) and 0 <= v <= a and 0 <= next_u and 0 <= next_v
    invariant a == gcd * next_v + rest * v and b.abs() == gcd * next_u + rest * u

    // This is what makes the last pair of parts coprime.
    invariant u * next_v - v * next_u == sign
    decreases rest

    q = gcd / rest
    (gcd, rest) = (rest, gcd - q * rest)
    (u, next_u) = (next_u, u + q * next_u)
    (v, next_v) = (next_v, v + q * next_v)
    sign = -sign
  }

  b_sign = if b < 0 { -1 } else { 1 }
  Bezout { gcd, a_part: next_v, b_part: b_sign * next_u, u: sign * u, v: -b_sign * sign * v }
}

// ## The group

// The class, its square, and so on as far as the principal class, which is the one whose a is 1.
fn Class.powers(self) -> List<Class> {
  var power = self, powers: List<Class> = [self]
  while power.reduced.a != 1 {
    power = compose(power, self)
    powers.push(power)
  }

  powers
}

pub fn Class.order(self) -> Int { @powers().size }

// The primitive classes among a discriminant's reduced forms.
pub fn among(listed: [ReducedForm]) -> List<Class> { listed.filter_map(form => Class.of(form)) }

// The number of primitive classes of its discriminant.
pub fn Class.class_number(self) -> Int {
  among(classes.reduced_forms(@reduced.discriminant())).size
}

// A class's powers give the order of each of them too, so this takes a few compositions a class.
pub fn orders(group: [Class]) -> Map<Class, Int> {
  // Recording the powers takes as long as finding them, and only helps other classes.
  if group is [only] { return Map.of_pairs([(only, only.order())]) }

  var found = Map<Class, Int>()
  for class in group {
    if found.has(class) { continue }
    powers = class.powers()
    for i, power in powers { found[power] = powers.size / powers.size.gcd(i + 1) }
  }

  found
}

// The invariant factors of a whole group, each of which divides the next.
pub fn structure(group: [Class]) -> List<Int> {
  all_orders = orders(group).values()
  var factors = List<Int>(), rest = group.size
  while rest > 1 {
    factor = next_factor(all_orders, factors, rest)
    factors.insert(0, factor)
    rest /= factor
  }

  factors
}

// The largest invariant factor apart from those `found`, where the others multiply to `rest`.
// A cyclic factor of size n has gcd(m, n) classes whose order divides m. So count such classes, to
// find the least m that each of the other factors divides.
fn next_factor(all_orders: [Int], found: [Int], rest: Int) -> Int {
  for m in 2..=rest {
    if rest % m != 0 { continue }
    var expected = rest
    for factor in found { expected *= m.gcd(factor) }
    if all_orders.count(order => m % order == 0) == expected { return m }
  }

  panic("a class group is a product of cyclic groups")
}
