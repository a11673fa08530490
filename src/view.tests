import ./sketch { rail_of }

test "the picture and the roster show garments, ribbons, clumps and tonight's outlook" {
  var wardrobe = rail_of("A B:shirt C:blazer D E FGH")
  wardrobe.tie_ribbon(3)
  expect picture(wardrobe).lines() == [
    ` A  B  C  D  E  F  G  H`,
    `=?==?==?==?==?==?==?==?=======================================================`,
    `/_\/#\/#\/*\/_\/XXXXXXX\`,
    `   |#||#|`,
  ]
  expect roster(wardrobe).trim_end() == """
    Hanger  Width  Stiff  Hook
    Agnes      40     10    10
    Boris      40     10    10  shirt
    Clara      40     10    10  blazer, WILL FALL: too narrow
    Dennis     40     10    10  ribbon, may breed, crowded
    Edith      40     10    10  may breed, crowded
    Fergus     40     10    10  in Fergus's clump of 3, crowded
    Gladys     40     10    10  in Fergus's clump of 3, crowded
    Horace     40     10    10  in Fergus's clump of 3, crowded
    """
}

test "nobody may breed on a full rail" {
  expect outlook(rail_of("A B C:tee DEFGHIJKLMNOPQRSTUVWXYZ"), 0).is_empty()
}

test "a garment is in the basket, on a hanger or still to come" {
  var state = Game.new(1)
  state.perform(:hang(:tee, "b"))
  expect whereabouts(state, :tee) == "on Boris"
  expect whereabouts(state, :kilt) == "basket"
  expect clothes(state).ends_with("gown             41-44    15+   15+  week 16   none yet")
  expect look(state).starts_with("Week 1 of 16 | 13 of 26 hangers | 3 pulls left | score 0\n")
  expect look(state).ends_with("In the basket: blouse, shirt, flannel, cardigan, sweater and kilt.")
}
