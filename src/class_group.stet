// The primitive classes of a discriminant, which are a group under Gauss composition.
import ./classes { Discriminant }
import ./forms { Form, ReducedForm, max_coefficient }

// A class that's primitive and in range.
pub type Class { pub readonly reduced: ReducedForm }

pub fn Class.of(reduced: ReducedForm) -> Class? {
  _ = try Discriminant.of(reduced.discriminant())
  if reduced.a.gcd(reduced.b).gcd(reduced.c) == 1 { Class { reduced } } else { none }
}

pub fn Class.inverse(self) -> Class {
  Class { reduced: forms.reduce(Form { a: @reduced.a, b: -@reduced.b, c: @reduced.c }).reduced }
}

pub fn compose(first: Class, second: Class) -> Class {
  require first.reduced.discriminant() == second.reduced.discriminant()

  Class { reduced: forms.reduce(composite(first.reduced, second.reduced)).reduced }
}

// Algorithm 5.4.7 of Cohen's A Course in Computational Algebraic Number Theory, before it reduces.
fn composite(f: ReducedForm, g: ReducedForm) -> Form {
  (s, n) = ((g.b + f.b) / 2, (g.b - f.b) / 2)
  pair = bezout(f.a, g.a)
  triple = bezout(pair.gcd, s)

  // e is the greatest common divisor of f.a, g.a and s, and is u f.a + v g.a + w s for some u.
  (e, v, w) = (triple.gcd, triple.u * pair.v, triple.v)
  (alpha, beta) = (f.a / e, g.a / e)
  k = (-v * n - w * g.c).floor_mod(alpha)
  Form { a: alpha * beta, b: g.b + 2 * beta * k, c: (e * g.c + k * (g.b + beta * k)) / alpha }
}

data Bezout { gcd: Int, u: Int, v: Int }

// Euclid's algorithm, which also finds a u and a v for which ua + vb is the divisor.
fn bezout(a: Int, b: Int) -> Bezout {
  require 1 <= a <= max_coefficient, b.abs() <= max_coefficient

  // Each remainder is ±(ua - v|b|), and the sign alternates.
  var gcd = a, u = 1, v = 0, sign = 1
  var rest = b.abs(), next_u = 0, next_v = 1
  while rest > 0 {
    q = gcd / rest
    (gcd, rest) = (rest, gcd - q * rest)
    (u, next_u) = (next_u, u + q * next_u)
    (v, next_v) = (next_v, v + q * next_v)
    sign = -sign
  }

  Bezout { gcd, u: sign * u, v: if b < 0 { sign * v } else { -sign * v } }
}
