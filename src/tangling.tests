import ./shape { Grade, Shape }
import ./sketch { initials_of, rail_of, sketch_of, sketches_seen, sturdy }

// Returns each way that the rail can look after tangling, with the clumps that are reported.
fn outcomes(drawing: Str) -> List<Text> {
  sketches_seen(100, seed => {
    var wardrobe = rail_of(drawing), rng = random.new(seed)
    reported = tangle(edit wardrobe, edit rng).map(clump => initials_of(clump)).join(" ")
    "{sketch_of(wardrobe)} ({reported})"
  })
}

test "up to four empty hangers in a row never tangle" {
  drawing = each("", "A B C D", "AB CD", "A B C D E:tee F G H I")
  expect outcomes(drawing) == ["{drawing} ()"]
}

test "in a crowd, clumps catch bare neighbors and each other, but never a dressed hanger" {
  expect outcomes("A:tee BC DE F G:shirt") == [
    "A:tee BC DE F G:shirt ()",
    "A:tee BC DEF G:shirt (DEF)",
    "A:tee BCDE F G:shirt (BCDE)",
    "A:tee BCDEF G:shirt (BCDEF)",
  ]
}

fn snags_in_a_thousand(hook: Grade) -> Int {
  crowd = rail_of("A B C D E", Shape { ..sturdy, hook })
  var rng = random.new(1), count = 0
  for _ in 0..1000 {
    if snags(crowd.places, 1, edit rng) { count += 1 }
  }

  count
}

test "curled hooks snag more often than open ones" {
  expect snags_in_a_thousand(20) > 2 * snags_in_a_thousand(1)
}

fn hooked(hook: Grade) -> Hanger { Hanger { number: 0, shape: Shape { ..sturdy, hook } } }

test "the chance of a snag is 15%, plus the two hooks that touch" {
  crowd: List<Place> = [:clump([hooked(1), hooked(7)]), :clump([hooked(18), hooked(2), hooked(3)])]
  expect percent_chance(crowd[0], crowd[1]) == 40

  var rng = random.new(1)
  nights = List.filled_by(10_000, _ => snags(crowd, 1, edit rng))
  expect 3850 < nights.count(did_snag => did_snag) < 4150
}
