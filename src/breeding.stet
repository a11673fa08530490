// What bare neighbors get up to in the dark.
import random { Rng }
import ./hanger { Hanger, Register, count_with_letter }
import ./rail { Place, Rail }
import ./rows
import ./shape
import ./garment { Garment }

const percent_chance = 80

pub data Birth { left: Hanger, right: Hanger, young: Hanger }

// The parents hung bare at `at` and just after it, and their young takes after them.
pub spec fn is_born_at(birth: Birth, places: [Place], at: Int) -> Bool {
  0 <= at < places.size - 1
    and places[at] == :bare(birth.left)
    and places[at + 1] == :bare(birth.right)
    and shape.takes_after(birth.young.shape, birth.left.shape, birth.right.shape)
}

pub spec fn is_born_of_neighbors(birth: Birth, places: [Place]) -> Bool {
  any at in 0..places.size { is_born_at(birth, places, at) }
}

// Returns the hangers at `at` and just after it, if they can breed.
fn couple_at(places: [Place], at: Size) -> (Hanger, Hanger)? {
  :bare(left) = try places.get(at) else return none
  :bare(right) = try places.get(at + 1) else return none
  (left, right)
}

pub fn count_couples(places: [Place]) -> Int {
  claim result == rows.couples(places, places.size)

  var couples = 0
  for at in 0..places.size {
    if couple_at(places, at) is not none { couples += 1 }
  }

  couples
}

// Whether the hanger at `at` has a chance of being a parent tonight.
pub fn may_breed(wardrobe: Rail, at: Size) -> Bool {
  has_mate = couple_at(wardrobe.places, at) is not none
    or (at > 0 and couple_at(wardrobe.places, at - 1) is not none)
  has_mate and wardrobe.hangers().size < rail.capacity
}

spec fn young_with_letter(cradles: [Birth?], letter: Int) -> Int {
  cradles.count(cradle => cradle is some(birth) and birth.young.letter() == letter)
}

// Returns, for each place, any birth between it and the next. Couples take their turns in a random
// order, so that neither end of the rail is favored when room is short.
fn conceive(dusk: Rail, edit register: Register, edit rng: Rng) -> List<Birth?> {
  claim result.size == dusk.places.size
  claim every at, cradle in result {
    if cradle is some(birth) {
      is_born_at(birth, dusk.places, at) and dusk.census().size < rail.capacity
    }
  }

  // There are no more young than the rail has room for.
  claim result.count(cradle => cradle is not none) <= max(rail.capacity - dusk.census().size, 0)

  // Each young has an initial that nobody else has.
  claim every letter: Int {
    young_with_letter(result, letter)
      <= if count_with_letter(dusk.census(), letter) == 0 { 1 } else { 0 }
  }

  var turns = List.filled_by(dusk.places.size, at => Size(at))
  rng.shuffle(edit turns)

  var cradles: List<Birth?> = List.filled(dusk.places.size, none)
  var herd = dusk.hangers()
  for at in turns {
    invariant cradles.count(cradle => cradle is not none) + dusk.census().size <= herd.size
    invariant every letter: Int {
      young_with_letter(cradles, letter) + min(count_with_letter(dusk.census(), letter), 1)
        <= min(count_with_letter(herd, letter), 1)
    }

    (left, right) = couple_at(dusk.places, at) else continue
    if herd.size < rail.capacity and rng.below(100) < percent_chance {
      young = register.christen(shape.blend(left.shape, right.shape, edit rng), herd)
      herd.push(young)
      cradles[at] = Birth { left, right, young }
    }
  }

  cradles
}

// Each couple may have one young, which hangs between them.
pub fn breed(edit wardrobe: Rail, edit register: Register, edit rng: Rng) -> List<Birth> {
  claim every birth in result { is_born_of_neighbors(birth, old wardrobe.places) }
  claim result.is_empty() or (old wardrobe).census().size < rail.capacity

  // The rail gains these young and nothing else, and it loses nothing.
  claim every place: Place {
    wardrobe.places.has(place)
      == ((old wardrobe.places).has(place) or any birth in result { place == :bare(birth.young) })
  }

  claim every member: Hanger {
    wardrobe.has(member)
      == ((old wardrobe).has(member) or any birth in result { birth.young == member })
  }

  claim wardrobe.census().size == (old wardrobe).census().size + result.size
  claim wardrobe.clumps() == (old wardrobe).clumps()
  claim every item: Garment { wardrobe.times_hung(item) == (old wardrobe).times_hung(item) }

  claim if hanger.has_unique_initials((old wardrobe).census()) {
    hanger.has_unique_initials(wardrobe.census())
  }

  // No hanger changes its row, and a row only grows by the young of its own couples.
  claim every row: Int {
    rows.heads(wardrobe.places, row) <= rows.most_heads(old wardrobe, row)
  }

  claim every row: Int, member: Hanger {
    if rows.has(wardrobe.places, row, member) {
      rows.has(old wardrobe.places, row, member) or any birth in result { birth.young == member }
    }
  }

  cradles = conceive(wardrobe, edit register, edit rng)
  var places = List<Place>(), births = List<Birth>()
  for at, place in wardrobe.places {
    invariant rail.census_of(places).size
      == rail.census_of(wardrobe.places[..at]).size + births.size
    invariant every letter: Int {
      count_with_letter(rail.census_of(places), letter)
        == count_with_letter(rail.census_of(wardrobe.places[..at]), letter)
          + young_with_letter(cradles[..at], letter)
    }

    invariant births.size == cradles[..at].count(cradle => cradle is not none)
    invariant rows.number_after(places) == rows.number_after(wardrobe.places[..at])
    invariant every row: Int {
      rows.heads(places, row) - rows.heads(wardrobe.places[..at], row)
        <= min(rows.couples_in(wardrobe.places, row, at), births.size)
    }

    prove wardrobe.places[..at + 1] == wardrobe.places[..at] + [place]

    // Each push adds just that place's initials to the count.
    proof rail.count_one_more_place(places, place)
    places.push(place)
    if cradles[at] is some(birth) {
      proof rail.count_one_more_place(places, :bare(birth.young))
      places.push(:bare(birth.young))
      births.push(birth)
    }
  }

  wardrobe.places = places
  births
}
