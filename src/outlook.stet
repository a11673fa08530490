// What closing the door would bring for each place on the rail.
import ./breeding
import ./garment { Garment }
import ./night { Fall }
import ./rail { Place, Rail }
import ./tangling

pub data Outlook {
  place: Place,    // as it is now
  gets: Garment?,  // from habit
  fall: Fall?,
  may_breed: Bool,
  is_crowded: Bool,
  may_become_crowded: Bool,
}

// `dusk` is the same rail as `now`, once habit has hung the laundry. The night only sees that one.
pub fn foresee(now: Rail, dusk: Rail) -> List<Outlook> {
  require now.places.size == dusk.places.size

  List.filled_by(now.places.size, at => Outlook {
    place: now.places[at],
    gets: if now.places[at] is :bare(_) { dusk.places[at].garment() } else { none },
    fall: night.fall_from(dusk.places[at]),
    may_breed: breeding.may_breed(dusk, at),
    is_crowded: tangling.is_crowded(dusk.places, at),
    may_become_crowded: tangling.may_become_crowded(dusk, at),
  })
}
