import ./hanger { Hanger }
import ./sketch { rail_of, sketch_of }

// Agnes is flimsy, Boris is strong and Clara is middling. Dennis is the best, but wears a ribbon.
fn hung(basket: [Garment]) -> Text {
  var wardrobe = Rail { places: [] }
  for number, grade in [3, 12, 9, 20] {
    build = Shape { width: 42, stiffness: grade, hook: grade }
    wardrobe.places.push(:bare(Hanger { number, shape: build, has_ribbon: number == 3 }))
  }

  hang_up(edit wardrobe, basket)
  sketch_of(wardrobe)
}

test "even a tee takes the best hanger without a ribbon" { expect hung([:tee]) == "A B:tee C D" }

test "the heaviest garment chooses first" {
  expect hung([:tee, :shirt, :blazer]) == "A:tee B:blazer C:shirt D"
}

test "a garment that nothing suits gets what's left over, if anything" {
  expect hung([:gown, :blazer]) == "A B:blazer C:gown D"
  expect hung([:gown, :tee, :shirt, :blazer]) == "A:tee B:blazer C:shirt D"
}

test "dressed and tangled hangers are left alone" {
  var wardrobe = rail_of("A:tee BC")
  hang_up(edit wardrobe, [:shirt])
  expect sketch_of(wardrobe) == "A:tee BC"
}
