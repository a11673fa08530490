// How crowded hangers tangle into clumps.
import random { Rng }
import ./breeding
import ./hanger { Hanger }
import ./rail { Place, Rail }
import ./rows
import ./garment { Garment }

// This many empty hangers in a row are a crowd.
pub const crowd_size = 5

// Returns the whole row of empty places around `at`. A dressed hanger isn't in any.
fn row_at(places: [Place], at: Size) -> [Place] {
  require at < places.size
  spec row = rows.number_after(places[..at])
  claim if places[at] is :dressed(_, _) {
    result.is_empty()
  } else {
    result.sum(place => place.members().size) == rows.heads(places, row)
      and rows.couples(result, result.size) == rows.couples_in(places, row, places.size)
  }

  if places[at] is :dressed(_, _) { return places[at..at] }
  var start = at, end = at + 1
  while start > 0 and places[start - 1].garment() is none { start -= 1 }
  while end < places.size and places[end].garment() is none { end += 1 }
  proof rows.has_own_number(places, start, end, at)
  proof rows.count_whole(places, start, end, places.size)
  places[start..end]
}

// Tangled hangers count toward a crowd, so a large clump is a danger to its neighbors.
fn head_count(row: [Place]) -> Int {
  claim result == row.sum(place => place.members().size)

  row.sum(place => place.hangers().size)
}

pub fn is_crowded(places: [Place], at: Size) -> Bool {
  head_count(row_at(places, at)) >= crowd_size
}

// Whether the place at `at` isn't in a crowd yet, but tonight's young could make its row one.
pub fn may_become_crowded(wardrobe: Rail, at: Size) -> Bool {
  row = row_at(wardrobe.places, at)
  room = rail.capacity - wardrobe.hangers().size
  head_count(row) < crowd_size <= head_count(row) + min(breeding.count_couples(row), room)
}

// The curled hooks that hold up heavy clothes are also the likeliest to snag.
fn percent_chance(left: Place, right: Place) -> Int {
  lefts = left.hangers()
  15 + lefts[lefts.size - 1].shape.hook + right.hangers()[0].shape.hook
}

// Whether the place at `at` catches on the one before it tonight.
fn snags(places: [Place], at: Size, edit rng: Rng) -> Bool {
  claim if result {
    0 < at < places.size
      and places[at - 1] is not :dressed(_, _)
      and places[at] is not :dressed(_, _)
      and rows.heads(places, rows.number_after(places[..at - 1])) >= crowd_size
      and rows.heads(places, rows.number_after(places[..at])) >= crowd_size
  }

  at > 0
    and is_crowded(places, at - 1)
    and is_crowded(places, at)
    and rng.below(100) < percent_chance(places[at - 1], places[at])
}

// A clump that has grown counts as a new one.
pub spec fn new_clumps(at_dusk: [List<Hanger>], at_dawn: [List<Hanger>]) -> [List<Hanger>] {
  at_dawn.filter(clump => not at_dusk.has(clump))
}

spec fn is_within(clump: [Hanger], place: Place) -> Bool {
  place is :clump(members) and every member in clump { members.has(member) }
}

// A clump may grow, but it never comes apart.
pub spec fn clumps_hold(dusk: Rail, dawn: Rail) -> Bool {
  every clump in dusk.clumps() {
    any later in dawn.clumps() {
      every member in clump { later.has(member) }
    }
  }
}

pub spec fn is_in_crowd(places: [Place], member: Hanger) -> Bool {
  any row: Int {
    rows.has(places, row, member) and rows.heads(places, row) >= crowd_size
  }
}

// Whether the hanger's row is a crowd, or could breed into one.
pub spec fn is_at_risk(dusk: Rail, member: Hanger) -> Bool {
  any row: Int {
    rows.has(dusk.places, row, member) and rows.most_heads(dusk, row) >= crowd_size
  }
}

spec fn is_from_crowd(places: [Place], place: Place) -> Bool {
  every member in place.members() { is_in_crowd(places, member) }
}

// Returns the clumps that formed or grew.
pub fn tangle(edit wardrobe: Rail, edit rng: Rng) -> List<List<Hanger>> {
  // Every hanger keeps its position, and the dressed ones stay as they are.
  claim wardrobe.hangers() == (old wardrobe).hangers()
  claim wardrobe.census() == (old wardrobe).census()
  claim every member: Hanger { wardrobe.has(member) == (old wardrobe).has(member) }
  claim every place: Place {
    if place is :dressed(_, _) {
      wardrobe.places.has(place) == (old wardrobe.places).has(place)
    }
  }

  claim every item: Garment { wardrobe.times_hung(item) == (old wardrobe).times_hung(item) }
  claim result == new_clumps((old wardrobe).clumps(), wardrobe.clumps())
  claim clumps_hold(old wardrobe, wardrobe)

  // Only crowds tangle.
  claim every clump in result {
    every member in clump { is_in_crowd(old wardrobe.places, member) }
  }

  var places = List<Place>()
  for at, place in wardrobe.places {
    invariant places.flat_map(done => done.hangers())
      == wardrobe.places[..at].flat_map(done => done.hangers())
    invariant rail.census_of(places) == rail.census_of(wardrobe.places[..at])

    // A snag only ever replaces empty places, so the dressed ones are all carried over.
    invariant every other: Place {
      if other is :dressed(_, _) { places.has(other) == wardrobe.places[..at].has(other) }
    }

    invariant every item: Garment {
      rail.times_hung(places, item) == rail.times_hung(wardrobe.places[..at], item)
    }

    invariant if places.last() is some(:dressed(_, _)) {
      at > 0 and wardrobe.places[at - 1] is :dressed(_, _)
    }

    invariant every done in places { done is :clump(_) or wardrobe.places.has(done) }
    invariant every earlier in wardrobe.places[..at] {
      if earlier is :clump(clump) {
        any done in places { is_within(clump, done) }
      }
    }

    invariant every done in places {
      wardrobe.places.has(done) or is_from_crowd(wardrobe.places, done)
    }

    invariant if places.last() is some(last) {
      at > 0 and (last == wardrobe.places[at - 1] or is_from_crowd(wardrobe.places, last))
    }

    spec so_far = places
    prove wardrobe.places[..at + 1] == wardrobe.places[..at] + [place]
    if snags(wardrobe.places, at, edit rng) {
      caught = places.pop() else panic("the first place has nothing to snag")
      prove so_far == places + [caught] and caught is not :dressed(_, _)
      proof crowded_place(wardrobe.places, at - 1)
      proof crowded_place(wardrobe.places, at)
      places.push(:clump(caught.hangers() + place.hangers()))
    } else {
      places.push(place)
    }
  }

  grown = places.filter(place => not wardrobe.places.has(place)).map(place => place.hangers())
  proof changed_places_are_new_clumps(wardrobe, places)
  wardrobe.places = places
  grown
}

proof fn changed_places_are_new_clumps(dusk: Rail, places: [Place]) {
  require every place in places { place is :clump(_) or dusk.places.has(place) }
  claim places.filter(place => not dusk.places.has(place)).map(place => place.members())
    == places.filter_map(place => place.tangled()).filter(clump => not dusk.clumps().has(clump))

  if places.last() is some(last) {
    changed_places_are_new_clumps(dusk, places[..places.size - 1])
    prove if last is :clump(clump) { dusk.places.has(last) == dusk.clumps().has(clump) }
  }
}

proof fn crowded_place(places: [Place], at: Size) {
  require at < places.size, places[at] is not :dressed(_, _)
  require rows.heads(places, rows.number_after(places[..at])) >= crowd_size
  claim is_from_crowd(places, places[at])
}
