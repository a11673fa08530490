// Helpers that write a rail as text. In "A B:shirt CDE", Agnes is bare, Boris holds the shirt,
// and the other three are one clump.
import ./breeding { Birth }
import ./garment { Garment }
import ./hanger { Hanger }
import ./rail { Place, Rail }
import ./shape { Shape }

// This suits every garment of the first week but the flannel, for which it is too narrow.
pub const sturdy = Shape { width: 40, stiffness: 10, hook: 10 }

pub fn rail_of(drawing: Str, build: Shape = sturdy) -> Rail {
  Rail { places: drawing.words().map(word => place_of(word, build)) }
}

fn place_of(word: Str, build: Shape) -> Place {
  (initials, worn) = word.cut(':')
  members = initials.bytes.map(initial => Hanger { number: initial - 'A', shape: build })
  if worn is some(name) {
    return :dressed(members[0], Garment.from_name(name) else panic("no such garment"))
  }

  if members.size == 1 { :bare(members[0]) } else { :clump(members) }
}

pub fn initials_of(members: [Hanger]) -> Text {
  members.map(member => "{member.initial()}").join("")
}

pub fn sketch_of(drawn: Rail) -> Text {
  words = drawn.places.map(place => {
    initials = initials_of(place.hangers())
    if place.garment() is some(worn) { "{initials}:{worn.name}" } else { initials }
  })

  words.join(" ")
}

// Has a * in place of each young hanger's initial.
pub fn sketch_with_young(drawn: Rail, births: [Birth]) -> Text {
  var drawing = sketch_of(drawn)
  for birth in births { drawing = drawing.replace(birth.young.initial(), "*") }
  drawing
}

// Tries this many seeds, and returns each sketch that comes of any, in order.
pub fn sketches_seen<E>(seeds: Int, sketch_for: fn(Int) -> Text fails E) -> List<Text> {
  var seen = Set<Text>()
  for seed in 0..seeds { seen.add(sketch_for(seed)) }
  seen.keys().sorted()
}
