// Facts about counting the hangers and garments on a rail, which only proofs use.
part of rail

proof fn count_by_places(places: [Place], member: Hanger) {
  claim census_of(places).count_of(member) == places.sum(place => place.census().count_of(member))
}

proof fn reordering_keeps_census(now: [Place], was: [Place]) {
  require is_permutation(now, was)
  claim is_permutation(census_of(now), census_of(was))

  prove every member: Hanger {
    census_of(now).count_of(member) == census_of(was).count_of(member)
  } by {
    count_by_places(now, member)
    count_by_places(was, member)  // Both counts are sums over the places,
    permutation_sum(now, was, place => place.census().count_of(member))  // in some order.
  }
}

proof fn count_letter_by_places(places: [Place], letter: Int) {
  claim count_with_letter(census_of(places), letter)
    == places.sum(place => count_with_letter(place.census(), letter))
}

pub proof fn bare_row_keeps_initials(herd: [Hanger]) {
  claim every letter: Int {
    count_with_letter(census_of(herd.map(member => Place.bare(member))), letter)
      == count_with_letter(herd, letter)
  }

  prove census_of(herd.map(member => Place.bare(member))) == herd.map(member => member.identity())
}

pub proof fn count_one_more_place(places: [Place], place: Place) {
  claim every letter: Int {
    count_with_letter(census_of(places + [place]), letter)
      == count_with_letter(census_of(places), letter) + count_with_letter(place.members(), letter)
  }
}

pub proof fn name_picks_one_place(wardrobe: Rail, name: Str) {
  require hanger.has_unique_initials(wardrobe.census())
  claim wardrobe.places.count(place => place.has_hanger(name)) <= 1

  if name.size > 0 {
    spec letter = name[0].lower_ascii() - 'a'
    count_letter_by_places(wardrobe.places, letter)
  }
}

proof fn count_garments(places: [Place], item: Garment) {
  claim places.filter_map(place => place.garment()).count_of(item) == times_hung(places, item)
}

pub proof fn has_one_holder(places: [Place], holder: Hanger, item: Garment) {
  require times_hung(places, item) <= 1, places.has(:dressed(holder, item))
  claim every place in places { place.garment() != item or place == :dressed(holder, item) }
}

proof fn count_without_place(places: [Place], at: Size) {
  require at < places.size

  spec others = places[..at] + places[at + 1..]
  claim every letter: Int {
    count_with_letter(census_of(places), letter)
      == count_with_letter(census_of(others), letter)
        + count_with_letter(places[at].census(), letter)
  } by {
    count_letter_by_places(places, letter)
  }
}

// No two hangers answer to the same name, even within one clump.
pub proof fn name_picks_one_hanger(wardrobe: Rail, name: Str, one: Hanger) {
  require hanger.has_unique_initials(wardrobe.census())
  require wardrobe.has(one), one.answers_to(name)
  claim every other: Hanger {
    if wardrobe.has(other) and other.answers_to(name) { other.shape == one.shape }
  } by {
    prove wardrobe.census().has(one.identity()) and wardrobe.census().has(other.identity())
    prove count_with_letter(wardrobe.census(), one.letter()) <= 1
  }
}
