// The rail, and what the player's hands can do to it.
part rail_lemmas

import ./garment { Garment }
import ./hanger { Hanger, Register, count_with_letter }
import ./shape { Measure, Shape }

pub const capacity = hanger.alphabet_size

// A clump fills a single place on the rail, so nothing can move or remove just a part of it.
pub type Place = bare(Hanger) | dressed(Hanger, Garment) | clump(List<Hanger>)

pub spec fn Place.members(self) -> List<Hanger> {
  match self {
    :bare(only) | :dressed(only, _) => [only]
    :clump(members) => members
  }
}

pub fn Place.hangers(self) -> List<Hanger> {
  claim result == @members()

  match self {
    :bare(only) | :dressed(only, _) => [only]
    :clump(members) => members
  }
}

pub fn Place.garment(self) -> Garment? {
  claim every item: Garment {
    (result == item) == (self is :dressed(_, worn) and worn == item)
  }

  if self is :dressed(_, worn) { worn } else { none }
}

pub fn Place.has_hanger(self, word: Str) -> Bool {
  claim result == match self {
    :bare(only) | :dressed(only, _) => only.answers_to(word)
    :clump(members) => any member in members { member.answers_to(word) }
  }

  // One of its hangers then has the word's first letter as its initial.
  claim if result {
    word.size > 0 and count_with_letter(@census(), word[0].lower_ascii() - 'a') > 0
  }

  @hangers().any(member => member.answers_to(word))
}

// The places run from left to right, with no gaps between them.
pub data Rail { places: List<Place> }

pub spec fn Place.has(self, member: Hanger) -> Bool {
  match self {
    :bare(only) | :dressed(only, _) => only == member
    :clump(members) => members.has(member)
  }
}

pub spec fn Rail.has(self, member: Hanger) -> Bool {
  any place in @places { place.has(member) }
}

pub spec fn Place.tangled(self) -> List<Hanger>? {
  if self is :clump(members) { members } else { none }
}

pub spec fn Rail.clumps(self) -> [List<Hanger>] { @places.filter_map(place => place.tangled()) }

pub spec fn Place.census(self) -> List<Hanger> { @members().map(member => member.identity()) }

// The name and shape of each hanger, from left to right.
pub spec fn census_of(places: [Place]) -> [Hanger] { places.flat_map(place => place.census()) }

pub spec fn Rail.census(self) -> [Hanger] { census_of(@places) }

pub spec fn times_hung(places: [Place], item: Garment) -> Int {
  places.count(place => place.garment() == item)
}

pub spec fn Rail.times_hung(self, item: Garment) -> Int { times_hung(@places, item) }

pub fn Rail.hangers(self) -> List<Hanger> {
  claim every member: Hanger { result.has(member) == @has(member) }
  claim result.map(member => member.identity()) == @census()

  @places.flat_map(place => place.hangers())
}

// Returns the place of the hanger with this name or initial.
pub fn Rail.find(self, word: Str) -> Size? { @places.find_where(place => place.has_hanger(word)) }

pub fn Rail.garments(self) -> List<Garment> {
  claim every item: Garment { result.count_of(item) == @times_hung(item) } by {
    count_garments(@places, item)
  }

  claim every item: Garment {
    result.has(item) == any place in @places { place.garment() == item }
  }

  @places.filter_map(place => place.garment())
}

pub fn Rail.holds(self, wanted: Garment) -> Bool {
  claim result == (@times_hung(wanted) > 0)

  @places.any(place => place.garment() == wanted)
}

pub data Hanging { garment: Garment, hanger: Hanger }

// Returns each garment that has come onto its hanger since the rail was `was`, from left to right.
pub fn Rail.hung_since(self, was: Rail) -> List<Hanging> {
  claim every holder: Hanger, item: Garment {
    result.has(Hanging { garment: item, hanger: holder })
      == (@places.has(:dressed(holder, item)) and not was.places.has(:dressed(holder, item)))
  }

  @places.filter_map(place => {
    :dressed(holder, worn) = place else return none
    if was.places.has(place) { none } else { Hanging { garment: worn, hanger: holder } }
  })
}

// This place, with the garment taken off if it was here.
pub spec fn Place.without(self, item: Garment) -> Place {
  if self is :dressed(holder, worn) and worn == item { :bare(holder) } else { self }
}

pub fn Rail.unhang(edit self, unwanted: Garment) {
  claim @places == (old @places).map(place => place.without(unwanted))
  claim @clumps() == (old self).clumps()
  claim @census() == (old self).census()
  claim every item: Garment {
    @times_hung(item) == if item == unwanted { 0 } else { (old self).times_hung(item) }
  }

  for edit place in @places {
    if place is :dressed(holder, worn) and worn == unwanted { place = :bare(holder) }
  }
}

// The garment leaves any hanger that it was on, and replaces any garment that's on this one.
pub fn Rail.hang(edit self, item: Garment, at: Size) {
  require at < @places.size and @places[at] is not :clump(_)
  claim @census() == (old self).census()
  claim @clumps() == (old self).clumps()
  claim @places.size == old @places.size
    and @places[at] == :dressed((old @places)[at].members()[0], item)
  claim every other, place in @places { other == at or place == (old @places)[other].without(item) }
  claim @times_hung(item) == 1
  claim every other: Garment {
    other == item or @times_hung(other) <= (old self).times_hung(other)
  }

  holder = @places[at].hangers()[0]
  @unhang(item)
  @places[at] = :dressed(holder, item)
}

// A ribbon keeps a hanger for breeding, so any garment comes off it.
pub fn Rail.tie_ribbon(edit self, at: Size) {
  claim @census() == (old self).census()
  claim every item: Garment { @times_hung(item) <= (old self).times_hung(item) }

  if @places[at].garment() is some(worn) { @unhang(worn) }
  @places[at].set_ribbons(true)
}

pub fn Rail.untie_ribbon(edit self, at: Size) {
  claim @census() == (old self).census()
  claim every item: Garment { @times_hung(item) == (old self).times_hung(item) }

  @places[at].set_ribbons(false)
}

fn Place.set_ribbons(edit self, has_ribbon: Bool) {
  claim @census() == (old self).census()
  claim @garment() == (old self).garment()

  match edit self {
    :bare(only) | :dressed(only, _) => only.has_ribbon = has_ribbon
    :clump(members) => for edit member in members { member.has_ribbon = has_ribbon }
  }
}

// Takes these hangers off the rail, with whatever they're tangled in.
pub fn Rail.pull(edit self, names: [Text]) {
  claim every letter: Int {
    count_with_letter(@census(), letter) <= count_with_letter((old self).census(), letter)
  } by {
    count_letter_by_places(@places, letter)
    count_letter_by_places(old @places, letter)
  }

  @places.retain(place => not names.any(name => place.has_hanger(name)))
}

// Just the place at `at` has changed, and it holds one bare hanger of this shape, with no ribbon.
// That hanger can't be mistaken for any that left, since it has none of their names.
pub spec fn is_exchanged(was: Rail, now: Rail, at: Int, build: Shape) -> Bool {
  0 <= at < was.places.size
    and now.places.size == was.places.size
    and (every other, place in now.places { other == at or place == was.places[other] })
    and now.places[at] is :bare(newcomer)
    and newcomer.shape == build
    and not newcomer.has_ribbon
    and every gone in was.places[at].members() { gone.name() != newcomer.name() }
}

// Puts a new hanger in place of whatever is at `at`. It's named once those have gone, so there's an
// initial for it even on a full rail, but their names are passed over.
pub fn Rail.exchange(edit self, at: Size, build: Shape, edit register: Register) {
  require at < @places.size
  proved require hanger.has_unique_initials(@census()) and @places[at].census().size > 0
  claim is_exchanged(old self, self, at, build)
  claim hanger.has_unique_initials(@census())
  claim every item: Garment { @times_hung(item) <= (old self).times_hung(item) }

  proof hanger.letters_limit_the_herd(@census())
  proof count_without_place(@places, at)
  replaced = @places.remove(at).hangers()
  newcomer = register.christen(build, @hangers(), replaced)
  spec others = @places
  @places.insert(at, :bare(newcomer))
  proof count_without_place(@places, at)
  prove @places[..at] + @places[at + 1..] == others
}

pub fn Rail.untangle(edit self, at: Size) {
  require at < @places.size and @places[at] is :clump(_)
  claim @census() == (old self).census()
  claim every item: Garment { @times_hung(item) == (old self).times_hung(item) }

  freed = @places[at].hangers().map(member => Place.bare(member))
  @places = @places[..at] + freed + @places[at + 1..]
}

pub type Side = before | after

// Moves one place next to another.
pub fn Rail.move(edit self, from: Size, side: Side, anchor: Size) {
  require from < @places.size and anchor < @places.size and from != anchor
  claim is_permutation(@places, old @places)

  moved = @places.remove(from)
  anchor_now = if anchor > from { anchor - 1 } else { anchor }
  @places.insert(if side is :before { anchor_now } else { anchor_now + 1 }, moved)
}

// Moves several places next to another, in the order given.
pub fn Rail.line_up(edit self, chosen: [Size], side: Side, anchor: Size) {
  claim is_permutation(@places, old @places)
  claim every item: Garment { @times_hung(item) == (old self).times_hung(item) }
  claim is_permutation(@census(), (old self).census()) by {
    reordering_keeps_census(@places, old @places)
  }

  var neighbor = copy @places[anchor]
  for turn, mover in chosen.map(at => @places[at]) {
    @move(@position_of(mover), if turn == 0 { side } else { :after }, @position_of(neighbor))
    neighbor = mover
  }
}

fn Rail.position_of(self, place: Place) -> Size {
  @places.find(place) else panic("a move keeps every place on the rail")
}

// A clump is sorted by its greatest hanger.
pub fn Place.greatest(self, measure: Measure) -> Int {
  claim every member in @members() { measure.taken_of(member.shape) <= result }
  claim any member in @members() { measure.taken_of(member.shape) == result }

  @hangers().map(member => measure.taken_of(member.shape)).max()
    else panic("every place holds a hanger")
}

// The same places, with the greatest on the left. Those that tie are in the order that they were
// in.
pub spec fn is_sorted_from(was: Rail, now: Rail, measure: Measure) -> Bool {
  now.places.sorted((one, other) => one.greatest(measure) > other.greatest(measure))
    and keeps_ties(
      now.places,
      was.places,
      (one, other) => one.greatest(measure) > other.greatest(measure),
    )
}

pub fn Rail.sort(edit self, measure: Measure) {
  claim is_permutation(@places, old @places)
  claim is_sorted_from(old self, self, measure)
  claim every item: Garment { @times_hung(item) == (old self).times_hung(item) }
  claim is_permutation(@census(), (old self).census()) by {
    reordering_keeps_census(@places, old @places)
  }

  @places.sort_by_int(place => -place.greatest(measure))
}
