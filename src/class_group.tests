import ./forms { Coefficient }

fn class(a: Coefficient, b: Coefficient, c: Coefficient) -> Class {
  Class.of(forms.reduce(Form { a, b, c }).reduced) else panic("it's primitive and in range")
}

expect compose(class(6, 5, 2), class(2, -1, 3)) == class(2, 1, 3)
expect compose(class(6, 5, 2), class(2, 1, 3)) == class(1, 1, 6)
expect compose(class(3, 2, 5), class(3, 2, 5)) == class(2, 0, 7)
expect compose(class(2, 1, 12_500_000), class(2, 1, 12_500_000)) == class(4, 1, 6_250_000)

expect class(2, 1, 3).inverse() == class(2, -1, 3)
expect class(2, 2, 3).inverse() == class(2, 2, 3)
expect class(2, 1, 2).inverse() == class(2, 1, 2)

expect Class.of(ReducedForm { a: 2, b: 2, c: 2 }) is none
expect Class.of(ReducedForm { a: 1, b: 1, c: 25_000_001 }) is none
expect Class.of(ReducedForm { a: 1, b: 0, c: 25_000_000 }) is not none

fn group_of(d: Discriminant) -> List<Class> {
  classes.reduced_forms(d).filter_map(f => Class.of(f))
}

// Dirichlet's composition, by search. It rewrites g until its a is coprime to f's, and then looks
// for a b that both forms can be given.
fn compose_slowly(f: ReducedForm, g: ReducedForm) -> Class {
  for x in 1..100 {
    for y in 0..100 {
      a = g.a * x * x + g.b * x * y + g.c * y * y
      if x.gcd(y) != 1 or a.gcd(f.a) != 1 { continue }

      var s = 1
      while y > 0 and (x * s - 1) % y != 0 { s += 1 }
      q = if y == 0 { 0 } else { (x * s - 1) / y }
      var b = (2 * g.a * x * q + g.b * (x * s + q * y) + 2 * g.c * y * s).floor_mod(2 * a)
      while (b - f.b) % (2 * f.a) != 0 { b += 2 * a }
      return class(f.a * a, b, (b * b - f.discriminant()) / (4 * f.a * a))
    }
  }

  panic("a primitive form takes a value that's coprime to any given number")
}

test "composition agrees with Dirichlet's, for all classes of small discriminants" {
  for n in 3..=1500 {
    group = group_of(Discriminant.of(-n) else continue)
    for f in group {
      for g in group { expect compose(f, g) == compose_slowly(f.reduced, g.reduced) }
    }
  }
}

test "the classes of any discriminant follow a group's laws" (d: Discriminant, picks: [u16; 12]) {
  set_time_limit(2m)
  group = group_of(d)
  picked = picks.map(pick => group[Int(pick) % group.size]) + [group[group.size - 1]]
  for f in picked {
    expect compose(f, group[0]) == f and compose(f, f.inverse()) == group[0]
    for g in picked {
      expect compose(f, g) == compose(g, f) and group.has(compose(f, g))
      for h in picked {
        expect compose(compose(f, g), h) == compose(f, compose(g, h))
      }
    }
  }
}
