// What bare neighbors get up to in the dark.
import random { Rng }
import ./hanger { Hanger, Register }
import ./rail { Place, Rail }
import ./shape

const percent_chance = 80

pub data Birth { left: Hanger, right: Hanger, young: Hanger }

// Returns the hangers at `at` and just after it, if they can breed.
fn couple_at(places: [Place], at: Size) -> (Hanger, Hanger)? {
  :bare(left) = try places.get(at) else return none
  :bare(right) = try places.get(at + 1) else return none
  (left, right)
}

// Whether the hanger at `at` has a chance of being a parent tonight.
pub fn may_breed(wardrobe: Rail, at: Size) -> Bool {
  has_mate = couple_at(wardrobe.places, at) is not none
    or (at > 0 and couple_at(wardrobe.places, at - 1) is not none)
  has_mate and wardrobe.hangers().size < rail.capacity
}

// Returns, for each place, any birth between it and the next. Couples take their turns in a random
// order, so that neither end of the rail is favored when room is short.
fn conceive(dusk: Rail, edit register: Register, edit rng: Rng) -> List<Birth?> {
  var turns = List.filled_by(dusk.places.size, at => Size(at))
  rng.shuffle(edit turns)

  var cradles: List<Birth?> = List.filled(dusk.places.size, none)
  var herd = dusk.hangers()
  for at in turns {
    (left, right) = couple_at(dusk.places, at) else continue
    if herd.size < rail.capacity and rng.below(100) < percent_chance {
      young = register.christen(shape.blend(left.shape, right.shape, edit rng), herd)
      herd.push(young)
      cradles[at] = Birth { left, right, young }
    }
  }

  cradles
}

// Each couple may have one young, which hangs between them.
pub fn breed(edit wardrobe: Rail, edit register: Register, edit rng: Rng) -> List<Birth> {
  cradles = conceive(wardrobe, edit register, edit rng)
  var places = List<Place>(), births = List<Birth>()
  for at, place in wardrobe.places {
    places.push(place)
    if cradles[at] is some(birth) {
      places.push(:bare(birth.young))
      births.push(birth)
    }
  }

  wardrobe.places = places
  births
}
