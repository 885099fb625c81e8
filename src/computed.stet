// The values that claims are checked against. Each is saved with an entry's first claim on its
// property, since it never changes, and a list of conflicts can't wait for thousands of them.
import sql { Row }
import server/db { Tx }
import ./access
import ./class_group { Class }
import ./forms { ReducedForm }

// These are also in database.stet's rule `claim_is_checked`.
pub table Property | listed: Str {
  class_number     | "class number"
  order            | "order"
}

pub fn Property.listed_as(property: Str) -> Property? {
  Property.all.first_where(one => one.listed == property)
}

// The property's value for each class, in order. The classes have to have one discriminant, so they
// share a class number, and one class's powers give the orders of many.
pub fn Property.values_for(self, classes: [Class]) -> List<Int> {
  require not classes.is_empty()

  match self {
    :class_number => List.filled(classes.size, classes[0].class_number())
    :order => {
      orders = class_group.orders(classes)
      classes.map(class => orders.get(class) else panic("each class is among its own powers"))
    }
  }
}

pub fn save(edit tx: Tx, entry_id: Int, property: Str, value: Int) {
  digits = "{value}"
  tx.execute("""
    insert into {access.computed_values_to_add()} (entry_id, property, value)
    values ({entry_id}, {property}, {digits}) on conflict (entry_id, property) do nothing
    """)
}

data Unchecked is Row { entry_id: Int, reduced: ReducedForm, discriminant: Int }

// Saves the values that earlier releases' claims lack, which a migration's SQL can't work out.
// It commits as it goes, so a start that's cut short leaves less for the next.
pub fn check_saved_claims() {
  for property in Property.all {
    unchecked = db.all<Unchecked>("""
      select id as entry_id, reduced_a, reduced_b, reduced_c, discriminant
      from {access.entries()} where id in (
        select submission.entry_id
        from {access.claims()} join {access.live_submissions()} on submission.id = claim.submission_id
        where claim.property = {property.listed}
        except select entry_id from {access.computed_values()} where property = {property.listed})
      order by discriminant, id
      """)

    for entries in unchecked.chunks_by(one => one.discriminant) {
      found = entries.filter_map(one => Class.of(one.reduced).map(class => (one.entry_id, class)))
      if found.is_empty() { continue }

      values = property.values_for(found.map(((_, class)) => class))
      db.transaction(tx => {
        for i, (entry_id, _) in found { save(edit tx, entry_id, property.listed, values[i]) }
      })
    }
  }
}
