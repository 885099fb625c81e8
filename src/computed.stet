// The values that claims are checked against. Each is saved with an entry's first claim on its
// property, since it never changes, and a list of conflicts can't wait for thousands of them.
import server/db { Tx }
import ./access
import ./class_group { Class }
import ./forms { ReducedForm }

// These are also in database.stet's rule `claim_is_checked`.
pub table Property | listed: Str {
  class_number     | "class number"
  order            | "order"
}

pub fn Property.listed_as(property: Str) -> Property? {
  Property.all.first_where(one => one.listed == property)
}

// There's none unless the entry is primitive and in range.
pub fn Property.value_for(self, reduced: ReducedForm) -> Int? {
  class = try Class.of(reduced)
  match self {
    :class_number => class.class_number()
    :order => class.order()
  }
}

pub fn save(edit tx: Tx, entry_id: Int, property: Str, value: Int) {
  digits = "{value}"
  tx.execute("""
    insert into {access.computed_values_to_add()} (entry_id, property, value)
    values ({entry_id}, {property}, {digits}) on conflict (entry_id, property) do nothing
    """)
}
