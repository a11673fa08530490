// How the player hangs laundry without thinking: on the best hangers. That leaves the worst ones
// bare, and free to breed.
import ./garment { Garment }
import ./rail { Rail }
import ./shape { Shape }

// Returns the place of the strongest bare hanger that will do and has no ribbon.
fn best_free(wardrobe: Rail, will_do: fn(Shape) -> Bool) -> Size? {
  claim if result is some(at) {
    at < wardrobe.places.size and wardrobe.places[at] is :bare(free) and not free.has_ribbon
  }

  var best: Size? = none, best_strength = 0
  for at, place in wardrobe.places {
    :bare(free) = place else continue
    if not free.has_ribbon and will_do(free.shape) and free.shape.strength() > best_strength {
      best = at
      best_strength = free.shape.strength()
    }
  }

  best
}

// Only what's in the basket is newly hung, and nothing is hung twice.
pub spec fn hangs_only_from(basket: [Garment], was: Rail, now: Rail) -> Bool {
  every item: Garment {
    now.times_hung(item) <= max(was.times_hung(item), Int(basket.has(item)))
  }
}

// Each place is as it was, unless a bare hanger without a ribbon has been dressed.
pub spec fn only_dresses_free(was: Rail, now: Rail) -> Bool {
  now.places.size == was.places.size and every at, place in now.places {
    place == was.places[at]
      or (place is :dressed(holder, _)
        and was.places[at] == :bare(holder)
        and not holder.has_ribbon)
  }
}

// The heaviest garment chooses first. Those that nothing suits make do with what's left at the end,
// so that they never take a hanger that would have kept another garment up.
pub fn hang_up(edit wardrobe: Rail, basket: [Garment]) {
  proved require every item in basket { wardrobe.times_hung(item) == 0 }
  claim wardrobe.census() == (old wardrobe).census()
  claim hangs_only_from(basket, old wardrobe, wardrobe)
  claim only_dresses_free(old wardrobe, wardrobe)
  claim wardrobe.clumps() == (old wardrobe).clumps()

  var unsuited = List<Garment>()
  for item in basket.sorted_by(item => -(item.stiffness + item.hook)) {
    invariant hangs_only_from(basket, old wardrobe, wardrobe)
    invariant only_dresses_free(old wardrobe, wardrobe)
    invariant every waiting in unsuited { basket.has(waiting) }

    prove every place in old wardrobe.places { place.garment() != item }
    match best_free(wardrobe, build => item.flaw_in(build) is none) {
      some(at) => wardrobe.hang(item, at)
      none => unsuited.push(item)
    }
  }

  for item in unsuited {
    invariant hangs_only_from(basket, old wardrobe, wardrobe)
    invariant only_dresses_free(old wardrobe, wardrobe)

    prove every place in old wardrobe.places { place.garment() != item }
    if best_free(wardrobe, _ => true) is some(at) { wardrobe.hang(item, at) }
  }
}
