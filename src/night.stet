// All that happens while the wardrobe's door is closed.
import random { Rng }
import ./breeding { Birth }
import ./garment { Flaw, Garment }
import ./hanger { Hanger, Register }
import ./rail { Place, Rail }
import ./tangling

pub data Fall { garment: Garment, hanger: Hanger, flaw: Flaw }

pub fn Fall.is_stretch(self) -> Bool { @garment.is_stretched_by(@flaw) }

pub data Night { births: List<Birth>, clumps: List<List<Hanger>>, falls: List<Fall> }

// Returns what will fall from this place tonight, if anything.
pub fn fall_from(place: Place) -> Fall? {
  :dressed(holder, worn) = place else return none
  Fall { garment: worn, hanger: holder, flaw: try worn.flaw_in(holder.shape) }
}

fn drop_unsuited(edit wardrobe: Rail) -> List<Fall> {
  falls = wardrobe.places.filter_map(place => fall_from(place))
  for edit place in wardrobe.places {
    if fall_from(place) is some(fall) { place = :bare(fall.hanger) }
  }

  falls
}

// Clothes fall last, so that a hanger that the player left dressed neither breeds nor tangles.
pub fn pass(edit wardrobe: Rail, edit register: Register, edit rng: Rng) -> Night {
  births = breeding.breed(edit wardrobe, edit register, edit rng)
  clumps = tangling.tangle(edit wardrobe, edit rng)
  falls = drop_unsuited(edit wardrobe)
  Night { births, clumps, falls }
}
