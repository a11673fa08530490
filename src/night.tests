import ./shape { Shape }
import ./sketch { rail_of, sketch_of, sturdy }

test "what's unsuited falls, too late for its hanger to breed or tangle" (seed: Int) {
  broad = Shape { ..sturdy, width: 44 }
  var wardrobe = rail_of("A:shirt B:sweater C:blouse D:blazer E:raincoat F:gown", broad)
  var register = Register {}, rng = random.new(seed)
  Night { births, clumps, falls } = pass(edit wardrobe, edit register, edit rng)

  expect sketch_of(wardrobe) == "A:shirt B C D E F"
  expect births.is_empty() and clumps.is_empty()
  expect falls.map(fall => "{fall.garment.name} {fall.hanger.name()} {fall.flaw.name}") == [
    "sweater Boris too_wide",
    "blouse Clara too_wide",
    "blazer Dennis too_limp",
    "raincoat Edith hook_too_open",
    "gown Fergus too_limp",
  ]
  expect falls.map(fall => fall.is_stretch()) == [true, false, false, false, false]
}
