import ./sketch { rail_of, sketch_with_young, sketches_seen }

// Returns each way that the rail can look after breeding, with a * for each young hanger.
fn outcomes(drawing: Str) -> List<Text> {
  sketches_seen(100, seed => {
    var wardrobe = rail_of(drawing), register = Register {}, rng = random.new(seed)
    births = breed(edit wardrobe, edit register, edit rng)
    sketch_with_young(wardrobe, births)
  })
}

test "bare neighbors may have one young each, which hangs between them" {
  expect outcomes("A B C") == ["A * B * C", "A * B C", "A B * C", "A B C"]
}

test "hangers that are alone, dressed, tangled or kept apart never breed" {
  drawing = each("", "A", "A B:tee", "A:tee B:shirt", "A B:tee C", "ABC", "A BC D")
  expect outcomes(drawing) == [drawing]
}

test "any couple may get the last room on the rail, and then breeding stops" {
  clump = "CDEFGHIJKLMNOPQRSTUVW"
  expect outcomes("A B {clump} X Y")
    == ["A * B {clump} X Y", "A B {clump} X * Y", "A B {clump} X Y"]
  expect outcomes("A B {clump} X Y Z") == ["A B {clump} X Y Z"]
}

test "a couple has a young on four nights in five" {
  var register = Register {}, rng = random.new(1), births = 0
  for _ in 0..10_000 {
    var wardrobe = rail_of("A B")
    births += breed(edit wardrobe, edit register, edit rng).size
  }

  expect 7850 < births < 8150
}

test "a couple's young range from one parent to the other, and favor neither" {
  wire = Hanger { number: 0, shape: shape.Shape { width: 34, stiffness: 4, hook: 16 } }
  oak = Hanger { number: 1, shape: shape.Shape { width: 46, stiffness: 14, hook: 8 } }
  couple: List<Hanger> = if each(true, false) { [wire, oak] } else { [oak, wire] }
  var register = Register {}, rng = random.new(1), young = List<shape.Shape>()
  for _ in 0..10_000 {
    var wardrobe = Rail { places: couple.map(parent => Place.bare(parent)) }
    for birth in breed(edit wardrobe, edit register, edit rng) { young.push(birth.young.shape) }
  }

  shape.expect_spread(young.map(build => Int(build.width)), 32, 48)
  shape.expect_spread(young.map(build => Int(build.stiffness)), 2, 16)
  shape.expect_spread(young.map(build => Int(build.hook)), 6, 18)
}
