import ./forms { Coefficient }

fn class(a: Coefficient, b: Coefficient, c: Coefficient) -> Class {
  Class.of(forms.reduce(Form { a, b, c }).reduced) else panic("it's primitive and in range")
}

expect compose(class(6, 5, 2), class(2, -1, 3)) == class(2, 1, 3)
expect compose(class(6, 5, 2), class(2, 1, 3)) == class(1, 1, 6)
expect compose(class(3, 2, 5), class(3, 2, 5)) == class(2, 0, 7)
expect compose(class(2, 1, 12_500_000), class(2, 1, 12_500_000)) == class(4, 1, 6_250_000)

expect class(2, 1, 3).inverse() == class(2, -1, 3)
expect class(2, 2, 3).inverse() == class(2, 2, 3)
expect class(2, 1, 2).inverse() == class(2, 1, 2)

expect Class.of(ReducedForm { a: 2, b: 2, c: 2 }) is none
expect Class.of(ReducedForm { a: 1, b: 1, c: 25_000_001 }) is none
expect Class.of(ReducedForm { a: 1, b: 0, c: 25_000_000 }) is not none

fn group_of(d: Discriminant) -> List<Class> { among(classes.reduced_forms(d)) }

// Dirichlet's composition, by search. It rewrites g until its a is coprime to f's, and then looks
// for a b that both forms can be given.
fn compose_slowly(f: ReducedForm, g: ReducedForm) -> Class {
  for x in 1..100 {
    for y in 0..100 {
      a = g.a * x * x + g.b * x * y + g.c * y * y
      if x.gcd(y) != 1 or a.gcd(f.a) != 1 { continue }

      var s = 1
      while y > 0 and (x * s - 1) % y != 0 { s += 1 }
      q = if y == 0 { 0 } else { (x * s - 1) / y }
      var b = (2 * g.a * x * q + g.b * (x * s + q * y) + 2 * g.c * y * s).floor_mod(2 * a)
      while (b - f.b) % (2 * f.a) != 0 { b += 2 * a }
      return class(f.a * a, b, (b * b - f.discriminant()) / (4 * f.a * a))
    }
  }

  panic("a primitive form takes a value that's coprime to any given number")
}

test "composition agrees with Dirichlet's, for all classes of small discriminants" {
  for n in 3..=1500 {
    group = group_of(Discriminant.of(-n) else continue)
    for f in group {
      for g in group { expect compose(f, g) == compose_slowly(f.reduced, g.reduced) }
    }
  }
}

test "the classes of any discriminant follow a group's laws" (d: Discriminant, picks: [u16; 12]) {
  set_time_limit(2m)
  group = group_of(d)
  picked = picks.map(pick => group[Int(pick) % group.size]) + [group[group.size - 1]]
  for f in picked {
    expect compose(f, group[0]) == f and compose(f, f.inverse()) == group[0]
    for g in picked {
      expect compose(f, g) == compose(g, f) and group.has(compose(f, g))
      for h in picked {
        expect compose(compose(f, g), h) == compose(f, compose(g, h))
      }
    }
  }
}

expect class(1, 1, 6).order() == 1 and class(2, 1, 3).order() == 3 and class(2, 0, 7).order() == 2
expect class(4, 1, 6_250_000).order() == 109

expect structure(group_of(-3)) == [] and structure(group_of(-12)) == []
expect structure(group_of(-23)) == [3]
expect structure(group_of(-56)) == [4]
expect structure(group_of(-84)) == [2, 2]
expect structure(group_of(-3299)) == [3, 9]
expect structure(group_of(-100_000_000)) == [4, 500]
expect structure(group_of(-99_999_999)) == [2, 2, 2, 872]

// From the published tables: the first groups with two factors of 5 and with three of 3.
expect structure(group_of(-11_199)) == [5, 20]
expect structure(group_of(-3_321_607)) == [3, 3, 63]

// The orders in a product of cyclic groups, which tell it from any other abelian group.
fn orders_in_product(sizes: [Int]) -> List<Int> {
  var found: List<Int> = [1]
  for size in sizes {
    own = List.filled_by(size, k => size / size.gcd(k))
    found = found.flat_map(order => own.map(other => order * other / order.gcd(other)))
  }

  found.sorted()
}

fn expect_structure_fits(group: [Class], found_orders: [Int]) {
  factors = structure(group)
  expect orders_in_product(factors) == found_orders.sorted()
  for i, factor in factors {
    expect factor > 1 and (i == 0 or factor % factors[i - 1] == 0)
  }
}

test "small groups have the orders that Dirichlet's composition gives, and a structure to match" {
  for n in 3..=5000 {
    group = group_of(Discriminant.of(-n) else continue)
    found = orders(group)
    for f in group {
      var power = f, order = 1
      while power != group[0] {
        (power, order) = (compose_slowly(power.reduced, f.reduced), order + 1)
      }

      expect found.get(f) == order and f.order() == order
    }

    expect_structure_fits(group, found.values())
  }
}

test "any group's structure has the orders of its classes" (d: Discriminant, pick: u16) {
  set_time_limit(2m)
  group = group_of(d)
  (found, picked) = (orders(group), group[Int(pick) % group.size])
  expect found.get(picked) == picked.order()
  expect_structure_fits(group, found.values())
}
