// Rows of empty hangers, which only proofs use. A row is numbered by how many dressed hangers are
// to its left, so it keeps its number as young are born along the rail.
import ./hanger { Hanger }
import ./rail { Place, Rail }

// The number of the row that an empty hanger would join, if it came after these places.
pub spec fn number_after(places: [Place]) -> Int { places.count(place => place is :dressed(_, _)) }

spec fn is_in(places: [Place], at: Int, row: Int) -> Bool {
  0 <= at < places.size and places[at] is not :dressed(_, _) and number_after(places[..at]) == row
}

pub spec fn has(places: [Place], row: Int, member: Hanger) -> Bool {
  any at in 0..places.size { is_in(places, at, row) and places[at].has(member) }
}

// How many hangers are in this row.
pub spec fn heads(places: [Place], row: Int) -> Int {
  last = places.last() else return 0
  rest = places[..places.size - 1]
  is_counted = last is not :dressed(_, _) and number_after(rest) == row
  heads(rest, row) + if is_counted { last.members().size } else { 0 }
}

spec fn is_couple(places: [Place], at: Int) -> Bool {
  0 <= at < places.size - 1 and places[at] is :bare(_) and places[at + 1] is :bare(_)
}

// How many couples begin to the left of `end`.
pub spec fn couples(places: [Place], end: Int) -> Int {
  if end <= 0 { 0 } else { couples(places, end - 1) + Int(is_couple(places, end - 1)) }
}

// How many of those are in this row.
pub spec fn couples_in(places: [Place], row: Int, end: Int) -> Int {
  if end <= 0 { return 0 }
  couples_in(places, row, end - 1) + Int(is_couple(places, end - 1) and is_in(places, end - 1, row))
}

// The most hangers that this row can have after a night's births.
pub spec fn most_heads(dusk: Rail, row: Int) -> Int {
  room = max(rail.capacity - dusk.census().size, 0)
  heads(dusk.places, row) + min(couples_in(dusk.places, row, dusk.places.size), room)
}

// Whether `start..end` is one row, from end to end.
pub spec fn is_whole(places: [Place], start: Int, end: Int) -> Bool {
  0 <= start < end <= places.size
    and (start == 0 or places[start - 1] is :dressed(_, _))
    and (end == places.size or places[end] is :dressed(_, _))
    and every at in start..end { places[at] is not :dressed(_, _) }
}

// No place outside a row has its number.
pub proof fn has_own_number(places: [Place], start: Int, end: Int, at: Int) {
  require is_whole(places, start, end), 0 <= at < places.size
  claim is_in(places, at, number_after(places[..start])) == (start <= at < end)
}

// Counting a row by its number, as far as `upto`, is the same as counting along its places.
pub proof fn count_whole(places: [Place], start: Int, end: Int, upto: Int) {
  require is_whole(places, start, end), 0 <= upto <= places.size

  spec row = number_after(places[..start])
  spec reached = min(max(upto, start), end)
  claim heads(places[..upto], row) == places[start..reached].sum(place => place.members().size)
  claim couples_in(places, row, upto) == couples(places[start..end], reached - start)

  if upto > 0 {
    count_whole(places, start, end, upto - 1)
    has_own_number(places, start, end, upto - 1)
  }
}
