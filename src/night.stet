// All that happens while the wardrobe's door is closed.
import random { Rng }
import ./breeding { Birth }
import ./garment { Flaw, Garment }
import ./hanger { Hanger, Register }
import ./rail { Place, Rail }
import ./tangling

pub data Fall { garment: Garment, hanger: Hanger, flaw: Flaw }

pub fn Fall.is_stretch(self) -> Bool { @garment.is_stretched_by(@flaw) }

pub data Night { births: List<Birth>, clumps: List<List<Hanger>>, falls: List<Fall> }

// Returns what will fall from this place tonight, if anything.
pub fn fall_from(place: Place) -> Fall? {
  :dressed(holder, worn) = place else return none
  Fall { garment: worn, hanger: holder, flaw: try worn.flaw_in(holder.shape) }
}

// A garment is on a hanger at dawn exactly when it was left there and the hanger suits it.
pub spec fn only_suited_stay_up(dusk: Rail, dawn: Rail) -> Bool {
  every holder: Hanger, item: Garment {
    dawn.places.has(:dressed(holder, item))
      == (dusk.places.has(:dressed(holder, item)) and garment.suits(holder.shape, item))
  }
}

// A fall is reported exactly when a garment has left its hanger, and it blames its first flaw.
pub spec fn are_the_falls(falls: [Fall], dusk: Rail, dawn: Rail) -> Bool {
  (every holder: Hanger, item: Garment {
    (any fall in falls { fall.hanger == holder and fall.garment == item })
      == (dusk.places.has(:dressed(holder, item)) and not dawn.places.has(:dressed(holder, item)))
  })
    and every fall in falls {
      garment.has_flaw(fall.hanger.shape, fall.garment, fall.flaw)
        and fall.garment.flaw_in(fall.hanger.shape) == fall.flaw
    }
}

// Each garment that was hanging either still hangs, or is reported once as fallen.
spec fn loses_no_garment(falls: [Fall], dusk: Rail, dawn: Rail) -> Bool {
  every item: Garment {
    dawn.times_hung(item) + falls.count(fall => fall.garment == item) == dusk.times_hung(item)
  }
}

fn drop_unsuited(edit wardrobe: Rail) -> List<Fall> {
  claim every member: Hanger { wardrobe.has(member) == (old wardrobe).has(member) }
  claim only_suited_stay_up(old wardrobe, wardrobe)
  claim are_the_falls(result, old wardrobe, wardrobe)
  claim loses_no_garment(result, old wardrobe, wardrobe)
  claim wardrobe.census() == (old wardrobe).census()
  claim wardrobe.clumps() == (old wardrobe).clumps()

  falls = wardrobe.places.filter_map(place => fall_from(place))
  for edit place in wardrobe.places {
    if fall_from(place) is some(fall) { place = :bare(fall.hanger) }
  }

  prove every item: Garment {
    wardrobe.times_hung(item) + falls.count(fall => fall.garment == item)
      == (old wardrobe).times_hung(item)
  } by {
    hangs_or_falls(old wardrobe.places, wardrobe.places, item)
  }

  falls
}

// Clothes fall last, so that a hanger that the player left dressed neither breeds nor tangles.
pub fn pass(edit wardrobe: Rail, edit register: Register, edit rng: Rng) -> Night {
  // Only hangers that were left bare and side by side breed, and their young take after them.
  claim every birth in result.births { breeding.is_born_of_neighbors(birth, old wardrobe.places) }
  claim result.births.is_empty() or (old wardrobe).census().size < rail.capacity

  claim only_suited_stay_up(old wardrobe, wardrobe)

  // No hanger vanishes, and the only new ones are those whose births are reported.
  claim every member: Hanger {
    wardrobe.has(member)
      == ((old wardrobe).has(member) or any birth in result.births { birth.young == member })
  }

  claim wardrobe.census().size == (old wardrobe).census().size + result.births.size

  // The falls and clumps that are reported are the ones that happened.
  claim are_the_falls(result.falls, old wardrobe, wardrobe)
  claim loses_no_garment(result.falls, old wardrobe, wardrobe)
  claim result.clumps == tangling.new_clumps((old wardrobe).clumps(), wardrobe.clumps())

  claim tangling.clumps_hold(old wardrobe, wardrobe)

  // Newborns aside, a hanger only snags if its row was a crowd or could breed into one.
  claim every clump in result.clumps {
    every member in clump {
      tangling.is_at_risk(old wardrobe, member)
        or any birth in result.births { birth.young == member }
    }
  }

  claim if hanger.has_unique_initials((old wardrobe).census()) {
    hanger.has_unique_initials(wardrobe.census())
  }

  births = breeding.breed(edit wardrobe, edit register, edit rng)
  clumps = tangling.tangle(edit wardrobe, edit rng)
  falls = drop_unsuited(edit wardrobe)
  Night { births, clumps, falls }
}

proof fn hangs_or_falls(dusk: [Place], dawn: [Place], item: Garment) {
  require dusk.size == dawn.size
  require every at, place in dusk {
    dawn[at] == if fall_from(place) is some(fall) { Place.bare(fall.hanger) } else { place }
  }

  claim rail.times_hung(dawn, item)
      + dusk.filter_map(place => fall_from(place)).count(fall => fall.garment == item)
    == rail.times_hung(dusk, item)

  if dusk.size > 0 {
    hangs_or_falls(dusk[..dusk.size - 1], dawn[..dawn.size - 1], item)
  }
}

pub proof fn stays_up_if_suited(dusk: Rail, dawn: Rail, stayed_up: [Garment]) {
  require only_suited_stay_up(dusk, dawn), every item: Garment { dusk.times_hung(item) <= 1 }
  require every item: Garment {
    stayed_up.has(item) == any place in dawn.places { place.garment() == item }
  }

  claim every holder: Hanger, item: Garment {
    if dusk.places.has(:dressed(holder, item)) {
      stayed_up.has(item) == garment.suits(holder.shape, item)
    }
  } by {
    rail.has_one_holder(dusk.places, holder, item)
    if dawn.places.first_where(place => place.garment() == item) is some(:dressed(other, _)) {
      prove dawn.places.has(:dressed(other, item))
      prove dusk.places.has(:dressed(other, item))
      prove other == holder
    }
  }
}
