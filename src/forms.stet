// Positive definite binary quadratic forms, and Gauss reduction.
import json { Json }
import sql { Row }

part proofs/reduction, proofs/translation, proofs/uniqueness

pub const max_coefficient = 1_000_000_000

pub type Coefficient = Int where -max_coefficient <= it <= max_coefficient

// The form ax² + bxy + cy².
pub data Form { a: Coefficient, b: Coefficient, c: Coefficient }
  where is_positive_definite(a, b, c), "must be positive definite, with a > 0 and b² < 4ac"

pub Form is Json
pub Form is Row

pub fn is_positive_definite(a: Coefficient, b: Coefficient, c: Coefficient) -> Bool {
  claim result == is_definite(ExactForm { a, b, c })

  a > 0 and b * b < 4 * a * c
}

// The one form that stands for all those equivalent to it.
pub data ReducedForm { a: Coefficient, b: Coefficient, c: Coefficient }
  where -a < b <= a <= c and (a < c or b >= 0)

pub ReducedForm is Json

pub ReducedForm is Row {
  a as "reduced_a"
  b as "reduced_b"
  c as "reduced_c"
}

pub fn ReducedForm.discriminant(self) -> Int { @b * @b - 4 * @a * @c }

// Reduction is proved to need no larger entries than this.
type MatrixEntry = Int where -2 * max_coefficient <= it <= 2 * max_coefficient

// Takes (x, y) to (px + qy, rx + sy).
pub data Substitution { p: MatrixEntry, q: MatrixEntry, r: MatrixEntry, s: MatrixEntry }
pub Substitution is Json
pub Substitution is Row

// A form, its reduced form, and the way from the first one's coordinates to the second's:
// form(x, y) = reduced(px + qy, rx + sy).
pub type Reduction {
  pub readonly form: Form,
  pub readonly reduced: ReducedForm,
  pub readonly substitution: Substitution,
}
  claim multiplies_out(@reduced, @substitution, @form)
  claim turns_into(@reduced.exact(), @substitution.exact(), @form.exact())

pub Reduction is Json
pub Reduction is Row

// The same as `turns_into`, in types that can be tested when a Reduction is read from the database.
spec fn multiplies_out(f: ReducedForm, m: Substitution, g: Form) -> Bool {
  m.p * m.s - m.q * m.r == 1
    and g.a == f.a * m.p * m.p + f.b * m.p * m.r + f.c * m.r * m.r
    and g.b == 2 * f.a * m.p * m.q + f.b * (m.p * m.s + m.q * m.r) + 2 * f.c * m.r * m.s
    and g.c == f.a * m.q * m.q + f.b * m.q * m.s + f.c * m.s * m.s
}

// ## What the claims mean
// These have integers of any size, so the claims cover substitutions that no Int could hold.

pub spec data ExactForm { a: Int, b: Int, c: Int }
pub spec data Matrix { p: Int, q: Int, r: Int, s: Int }

pub spec fn Form.exact(self) -> ExactForm { ExactForm { a: @a, b: @b, c: @c } }
pub spec fn ReducedForm.exact(self) -> ExactForm { ExactForm { a: @a, b: @b, c: @c } }
pub spec fn Substitution.exact(self) -> Matrix { Matrix { p: @p, q: @q, r: @r, s: @s } }

pub spec fn value(f: ExactForm, x: Int, y: Int) -> Int { f.a * x * x + f.b * x * y + f.c * y * y }

pub spec fn discriminant(f: ExactForm) -> Int { f.b * f.b - 4 * f.a * f.c }

spec fn is_definite(f: ExactForm) -> Bool { f.a > 0 and discriminant(f) < 0 }

// Whether m has determinant one, and f(px + qy, rx + sy) multiplies out to g(x, y).
pub spec fn turns_into(f: ExactForm, m: Matrix, g: ExactForm) -> Bool {
  m.p * m.s - m.q * m.r == 1
    and g.a == value(f, m.p, m.r)
    and g.b == 2 * f.a * m.p * m.q + f.b * (m.p * m.s + m.q * m.r) + 2 * f.c * m.r * m.s
    and g.c == value(f, m.q, m.s)
}

pub spec fn are_equivalent(f: Form, g: Form) -> Bool {
  any m: Matrix { turns_into(f.exact(), m, g.exact()) }
}

// The catalog neither splits one class into two entries, nor merges two classes into one.
pub proof fn reduction_decides_equivalence(f: Form, g: Form) {
  claim (reduce(f).reduced == reduce(g).reduced) == are_equivalent(f, g)

  (first, second) = (reduce(f), reduce(g))
  prove if first.reduced == second.reduced { are_equivalent(f, g) } by {
    matching_forms_are_equivalent(first, second)
  }

  prove every m: Matrix {
    if turns_into(f.exact(), m, g.exact()) { first.reduced == second.reduced }
  } by {
    equivalent_forms_match(first, m, second)
  }
}

// `turns_into` compares coefficients, and this says that it means what it should.
pub proof fn substitution_keeps_values(f: ExactForm, m: Matrix, g: ExactForm, x: Int, y: Int) {
  require turns_into(f, m, g)
  claim value(f, m.p * x + m.q * y, m.r * x + m.s * y) == value(g, x, y)
}

// Form's test of its coefficients accepts just the forms that are positive except at the origin.
pub proof fn definite_means_positive(f: ExactForm, x: Int, y: Int) {
  claim if is_definite(f) and (x != 0 or y != 0) { value(f, x, y) > 0 }
  claim if not is_definite(f) {
    value(f, 1, 0) <= 0 or (f.a != 0 and value(f, -f.b, 2 * f.a) <= 0)
  }

  completing_the_square(f, x, y)
}

// ## Reduction

pub fn reduce(form: Form) -> Reduction {
  claim result.form == form
  claim never panics
  claim terminates

  var progress = Progress.start(form).sheared()
  while progress.current.a > progress.current.c {
    invariant progress.form == form
    decreases progress.current.a

    progress = progress.swapped().sheared()
  }

  // (a, b, a) and (a, -b, a) are equivalent, and the one whose b isn't negative stands for both.
  if progress.current.a == progress.current.c and progress.current.b < 0 {
    progress = progress.swapped()
  }

  Form { a, b, c } = progress.current
  Reduction { form, reduced: ReducedForm { a, b, c }, substitution: progress.back }
}

// A reduction that's under way. `back` turns the current form back into the first.
type Progress { form: Form, current: Form, back: Substitution }
  claim turns_into(@current.exact(), @back.exact(), @form.exact())

fn Progress.start(form: Form) -> Progress {
  Progress { form, current: form, back: Substitution { p: 1, q: 0, r: 0, s: 1 } }
}

// Exchanges a and c, by putting (-y, x) for (x, y).
fn Progress.swapped(self) -> Progress {
  claim result.form == @form
  claim result.current.a == @current.c and result.current.c == @current.a
  claim result.current.b == -@current.b
  claim never panics

  Progress {
    form: @form,
    current: Form { a: @current.c, b: -@current.b, c: @current.a },
    back: Substitution { p: @back.r, q: @back.s, r: -@back.p, s: -@back.q },
  }
}

// Makes b as small as it can be, by putting x + ky for x.
fn Progress.sheared(self) -> Progress {
  claim result.form == @form and result.current.a == @current.a
  claim -@current.a < result.current.b <= @current.a
  claim never panics

  Form { a, b, c } = @current
  k = (a - b).floor_div(2 * a)
  (new_b, new_c) = (b + 2 * a * k, c + k * (b + a * k))
  (p, q) = (@back.p - k * @back.r, @back.q - k * @back.s)

  spec next = ExactForm { a, b: new_b, c: new_c }
  proof shear_keeps_form(@current.exact(), k, next)
  proof shear_keeps_way_back(@current.exact(), k, next, @back.exact(), @form.exact())
  proof coordinates_are_small(next, p, @back.r)
  proof coordinates_are_small(next, q, @back.s)

  Progress {
    form: @form,
    current: Form { a, b: new_b, c: new_c },
    back: Substitution { p, q, r: @back.r, s: @back.s },
  }
}

// ## Examples

pub const max_coordinate = 1_000_000_000

pub type Coordinate = Int where -max_coordinate <= it <= max_coordinate

pub data Point { x: Coordinate, y: Coordinate }
pub Point is Json
pub Point is Row

// A translated point is proved to be within this, which even a reader of floats takes exactly.
const max_reduced_coordinate = 100_000_000_000_000

type ReducedCoordinate = Int where -max_reduced_coordinate <= it <= max_reduced_coordinate

// A point in the reduced form's coordinates.
pub data ReducedPoint { x: ReducedCoordinate, y: ReducedCoordinate }
pub ReducedPoint is Json

pub ReducedPoint is Row {
  x as "reduced_x"
  y as "reduced_y"
}

pub fn Form.value_at(self, point: Point) -> i128 {
  claim result == value(@exact(), point.x, point.y)
  claim never panics

  Point { x, y } = point
  i128(@a) * (x * x) + i128(@b) * (x * y) + i128(@c) * (y * y)
}

pub fn Reduction.translate(self, point: Point) -> ReducedPoint {
  claim result.x == @substitution.p * point.x + @substitution.q * point.y
  claim result.y == @substitution.r * point.x + @substitution.s * point.y
  claim value(@reduced.exact(), result.x, result.y) == value(@form.exact(), point.x, point.y)
  claim never panics

  m = @substitution
  (x, y) = (m.p * point.x + m.q * point.y, m.r * point.x + m.s * point.y)
  proof substitution_keeps_values(@reduced.exact(), m.exact(), @form.exact(), point.x, point.y)
  proof values_are_bounded(@form, point)
  proof reduced_coordinates_are_small(@reduced.exact(), x, y)
  ReducedPoint { x, y }
}

// Two different examples never become one.
pub proof fn translation_keeps_points_apart(reduction: Reduction, first: Point, second: Point) {
  claim if reduction.translate(first) == reduction.translate(second) { first == second }

  only_origin_goes_to_origin(reduction.substitution.exact(), first.x - second.x, first.y - second.y)
}
