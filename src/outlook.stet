// What closing the door would bring for each place on the rail.
import ./breeding { Birth }
import ./garment { Garment }
import ./habit
import ./hanger { Hanger }
import ./night { Fall, Night }
import ./rail { Place, Rail }
import ./tangling

pub data Outlook {
  place: Place,    // as it is now
  gets: Garment?,  // from habit
  fall: Fall?,
  may_breed: Bool,
  is_crowded: Bool,
  may_become_crowded: Bool,
}

// `dusk` is the same rail as `now`, once habit has hung the laundry. The night only sees that one.
pub fn foresee(now: Rail, dusk: Rail) -> List<Outlook> {
  proved require habit.only_dresses_free(now, dusk)
  claim every fall: Fall {
    (any said in result { said.fall == fall })
      == (dusk.places.has(:dressed(fall.hanger, fall.garment))
        and fall.garment.flaw_in(fall.hanger.shape) == fall.flaw)
  }

  claim every birth: Birth {
    if breeding.is_born_of_neighbors(birth, dusk.places) and dusk.census().size < rail.capacity {
      says_may_breed(result, birth.left) and says_may_breed(result, birth.right)
    }
  }

  claim every member: Hanger {
    if tangling.is_at_risk(dusk, member) { says_may_snag(result, member) }
  }

  List.filled_by(now.places.size, at => Outlook {
    place: now.places[at],
    gets: if now.places[at] is :bare(_) { dusk.places[at].garment() } else { none },
    fall: night.fall_from(dusk.places[at]),
    may_breed: breeding.may_breed(dusk, at),
    is_crowded: tangling.is_crowded(dusk.places, at),
    may_become_crowded: tangling.may_become_crowded(dusk, at),
  })
}

// Each hanger gets the garment that it was said to, and every other place stays as it was.
pub spec fn foretells_hanging(foreseen: [Outlook], dusk: Rail) -> Bool {
  foreseen.size == dusk.places.size and every at, said in foreseen {
    match said.gets {
      some(item) => said.place is :bare(holder) and dusk.places[at] == :dressed(holder, item)
      none => dusk.places[at] == said.place
    }
  }
}

// Just the garments that were said to fall do, from those hangers and for those flaws.
pub spec fn foretells_falls(foreseen: [Outlook], dark: Night) -> Bool {
  every fall: Fall {
    dark.falls.has(fall) == any said in foreseen { said.fall == fall }
  }
}

spec fn says_may_breed(foreseen: [Outlook], parent: Hanger) -> Bool {
  any said in foreseen { said.place == :bare(parent) and said.may_breed }
}

pub spec fn warns_of_births(foreseen: [Outlook], dark: Night) -> Bool {
  every birth in dark.births {
    says_may_breed(foreseen, birth.left) and says_may_breed(foreseen, birth.right)
  }
}

spec fn says_may_snag(foreseen: [Outlook], member: Hanger) -> Bool {
  any said in foreseen {
    said.place.has(member) and (said.is_crowded or said.may_become_crowded)
  }
}

// A newborn wasn't on the roster, so it had no warning.
pub spec fn warns_of_snags(foreseen: [Outlook], dark: Night) -> Bool {
  every clump in dark.clumps {
    every member in clump {
      says_may_snag(foreseen, member) or any birth in dark.births { birth.young == member }
    }
  }
}
