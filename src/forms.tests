import json

fn reduced(a: Coefficient, b: Coefficient, c: Coefficient) -> (Int, Int, Int) {
  result = reduce(Form { a, b, c }).reduced
  (result.a, result.b, result.c)
}

expect reduced(1, 0, 1) == (1, 0, 1)
expect reduced(10, 34, 29) == (1, 0, 1)
expect reduced(458, 214, 25) == (1, 0, 1)
expect reduced(20, 68, 58) == (2, 0, 2)

// The two ties, where a form and its mirror image are equivalent.
expect reduced(2, -2, 3) == (2, 2, 3)
expect reduced(3, -2, 3) == (3, 2, 3)

// Elsewhere only a substitution of determinant -1 joins them, and that doesn't count.
expect reduced(2, -1, 3) == (2, -1, 3)
expect reduced(3, 1, 2) == (2, -1, 3)

test "the largest forms reduce" {
  most = max_coefficient
  expect reduced(most, -most, most) == (most, most, most)
  expect reduced(1, 63_245, most) == (1, 1, 17_494)
  expect reduced(most, most, 250_000_001) == (4, 4, 250_000_001)

  // Fibonacci numbers take the most steps.
  expect reduced(165_580_141, 535_828_592, 433_494_437) == (1, 0, 1)
}

// The class numbers are from the published tables, and count forms that aren't primitive too.
test "the forms of one discriminant fall into the known number of classes" {
  for (wanted, count) in [
    (-3, 1),
    (-4, 1),
    (-12, 2),
    (-20, 2),
    (-23, 3),
    (-47, 5),
    (-71, 7),
    (-163, 1),
  ] {
    var classes = Set<(Int, Int, Int)>()
    for a in 1..60 {
      for b in -90..90 {
        if (b * b - wanted) % (4 * a) == 0 {
          classes.add(reduced(a, b, (b * b - wanted) / (4 * a)))
        }
      }
    }

    expect classes.size == count
  }
}

test "a form that isn't positive definite, or is oversized, can't be read" {
  text = each(
    `{"a":0,"b":0,"c":1}`,
    `{"a":1,"b":2,"c":1}`,
    `{"a":1,"b":3,"c":1}`,
    `{"a":-1,"b":0,"c":-1}`,
    `{"a":1000000001,"b":0,"c":1}`,
    `{"a":1,"b":18446744073709551616,"c":1}`,
    `{"a":1.5,"b":0,"c":1}`,
  )
  expect json.try_decode<Form>(text) is none
}

type Small = Int where -30 <= it <= 30
type Rewrite = shear(Small) | turn

test "a form reduces the same however it's rewritten" (first: Form, rewrites: List<Rewrite>) {
  var a = Int(first.a), b = Int(first.b), c = Int(first.c)
  for rewrite in rewrites {
    (a, b, c) = match rewrite {
      :shear(k) => (a, b + 2 * a * k, a * k * k + b * k + c)
      :turn => (c, -b, a)
    }

    if b.abs() > max_coefficient or c > max_coefficient { return }
    expect reduce(Form { a, b, c }).reduced == reduce(first).reduced
  }
}

test "a translated point gives the same value" (form: Form, point: Point) {
  reduction = reduce(form)
  ReducedForm { a, b, c } = reduction.reduced
  ReducedPoint { x, y } = reduction.translate(point)
  expect i128(a) * x * x + i128(b) * x * y + i128(c) * y * y == form.value_at(point)
}

expect reduce(Form { a: 10, b: 34, c: 29 }).translate(Point { x: 0, y: 0 })
  == ReducedPoint { x: 0, y: 0 }

expect reduce(Form { a: 6, b: 5, c: 2 }).translate(Point { x: 1, y: 2 })
  == ReducedPoint { x: 3, y: -1 }
