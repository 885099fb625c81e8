// The classes of one discriminant.
import ./forms { Form, ReducedForm }

pub const least_discriminant = -100_000_000

// One that's in range, and that some form has.
pub type Discriminant = Int where least_discriminant <= it <= -3 and it.floor_mod(4) <= 1

spec fn comes_before(f: ReducedForm, g: ReducedForm) -> Bool {
  f.a < g.a or (f.a == g.a and f.b < g.b)
}

// Every reduced form of that discriminant, primitive or not, by a and then b.
pub fn reduced_forms(d: Discriminant) -> List<ReducedForm> {
  claim every f in result { f.discriminant() == d }
  claim every f: ReducedForm {
    if f.discriminant() == d { result.has(f) }
  }

  claim every i in 0..result.size {
    every j in 0..i { comes_before(result[j], result[i]) }
  }

  claim never panics
  claim terminates

  var found = List<ReducedForm>()
  end = (-d / 3).isqrt() + 1
  prove every f: ReducedForm {
    if f.discriminant() == d { f.a < end }
  }

  prove every f: ReducedForm {
    if f.discriminant() == d { (f.b - d) % 2 == 0 }
  } by {
    cases f.b % 2 == 0
  }

  for a in 1..end {
    invariant every f in found { f.discriminant() == d and f.a < a }
    invariant every f: ReducedForm {
      if f.discriminant() == d and f.a < a { found.has(f) }
    }

    // b is odd just if d is.
    var b = 1 - a + (a + 1 - d) % 2
    while b <= a {
      invariant -a < b <= a + 2 and (b - d) % 2 == 0
      invariant every f in found {
        f.discriminant() == d and (f.a < a or (f.a == a and f.b < b))
      }

      invariant every f: ReducedForm {
        if f.discriminant() == d and (f.a < a or (f.a == a and f.b < b)) { found.has(f) }
      }

      if form_with(d, a, b) is some(form) { found.push(form) }
      b += 2
    }
  }

  found
}

fn form_with(d: Discriminant, a: Int, b: Int) -> ReducedForm? {
  require -a < b <= a <= -d
  claim if result is some(f) { (f.a, f.b, f.discriminant()) == (a, b, Int(d)) }
  claim every f: ReducedForm {
    if f.a == a and f.b == b and f.discriminant() == d { result == f }
  }

  if (b * b - d) % (4 * a) != 0 { return none }
  c = (b * b - d) / (4 * a)
  if a < c or (a == c and b >= 0) { ReducedForm { a, b, c } } else { none }
}

// No form of a discriminant is left out of its list, and none has two places there.
pub proof fn each_form_is_listed_once(d: Discriminant, form: Form) {
  require form.b * form.b - 4 * form.a * form.c == d
  claim reduced_forms(d).count_of(forms.reduce(form).reduced) == 1
}
