// The four short lists that rules are written from.

// `limit` keeps a list short enough to pick from on a phone, and the grid small enough to read.
pub table Kind | title: Str | plural: Str | limit: Int {
  pass         | "Pass"     | "Passes"    | 20
  vehicle      | "Vehicle"  | "Vehicles"  | 20
  event        | "Event"    | "Events"    | 20
  lot          | "Lot"      | "Lots"      | 40
}

pub type Color = red | orange | gold | green | teal | blue | purple | pink | silver | black

pub type Name = Text
  where not it.is_blank() and it.char_count() <= 30, "Enter a name of up to 30 characters."

// What people see of a choice. The color is the one that's printed on a pass or on a lot's signs.
pub data Label { name: Name, color: Color? = none }

pub data Choice { key id: Int, kind: Kind, label: Label }

// This is proved of the choices in the book that the server sends.
pub spec fn has_distinct_ids(choices: [Choice]) -> Bool { choices.all_distinct(it => it.id) }

// Puts a choice in front of another, or last if `before` isn't on the list.
pub fn move_before(edit list: List<Choice>, id: Int, before: Int?) {
  at = list.find_where(listed => listed.id == id) else return
  moved = list.remove(at)
  list.insert(list.find_where(listed => listed.id == before) else list.size, moved)
}
