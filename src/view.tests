import ./shape { Shape }
import ./sketch { rail_of }

fn with_no_laundry(wardrobe: Rail) -> List<Outlook> { outlook.foresee(wardrobe, wardrobe) }

fn notes_at(drawing: Str, at: Size) -> List<Text> {
  notes_on(with_no_laundry(rail_of(drawing))[at])
}

test "the picture and the roster show garments, ribbons, clumps and tonight's outlook" {
  var wardrobe = rail_of("A B:shirt C:blazer D E FGH")
  wardrobe.tie_ribbon(3)
  expect picture(wardrobe).lines() == [
    ` A  B  C  D  E  F  G  H`,
    `=?==?==?==?==?==?==?==?=======================================================`,
    `/_\/#\/#\/*\/_\/XXXXXXX\`,
    `   |#||#|`,
  ]
  expect roster(with_no_laundry(wardrobe)).trim_end() == """
    Hanger  Width  Stiff  Hook
    Agnes      40     10    10
    Boris      40     10    10  shirt
    Clara      40     10    10  blazer, WILL FALL: too narrow
    Dennis     40     10    10  ribbon, may breed, crowded
    Edith      40     10    10  may breed, crowded
    Fergus     40     10    10  in Fergus's clump of 3, crowded
    Gladys     40     10    10  in Fergus's clump of 3, crowded
    Horace     40     10    10  in Fergus's clump of 3, crowded
    """
}

test "a garment is drawn under its own hanger, even beyond a clump" {
  expect picture(rail_of("ABC D:tee")).lines()[2..] == [`/XXXXXXX\/#\`, `         |#|`]
}

test "nobody may breed on a full rail" {
  expect notes_at("A B C:tee DEFGHIJKLMNOPQRSTUVWXYZ", 0).is_empty()
}

test "a garment is in the basket, on a hanger or still to come" {
  var state = Game.new(1)
  state.perform(:hang(:tee, "b"))
  expect whereabouts(state, :tee) == "on Boris"
  expect whereabouts(state, :kilt) == "basket"
  expect clothes(state).ends_with("gown             41-44    15+   15+  week 16   none yet")
  expect look(state).starts_with("Week 1 of 16 | 13 of 26 hangers | 3 pulls left | score 0\n")
  expect look(state)
    .ends_with("In the basket: blouse, shirt, flannel, cardigan, sweater and kilt.\n{forecast(1)}")
}

test "the forecast and the open orders follow the basket" {
  var state = Game.new(1)
  state.end_week()
  expect look(state)
    .ends_with("\n{basket(state)}\n{forecast(2)}\n{order_book.open_orders(state)[0]}")
}

test "the list of clothes names every hanger that suits each one, in alphabetical order" {
  oak = rail_of("Z B:shirt", Shape { width: 43, stiffness: 15, hook: 13 })
  state = game.game_with(Rail { places: oak.places + rail_of("F:tee CED A").places }, week: 4)
  expect clothes(state) == """
    Garment          Width  Stiff  Hook  Where      Suited by
    tee              34-44     3+    3+  on Fergus  ABCDEFZ
    blouse           36-41     4+    5+  basket     ACDEF
    shirt            40-46     6+    6+  on Boris   ABCDEFZ
    flannel          41-47     7+    7+  basket     BZ
    cardigan (knit)  35-40     6+    8+  basket     ACDEF
    sweater (knit)   37-41     8+    7+  basket     ACDEF
    kilt             34-46     9+    9+  basket     ABCDEFZ
    blazer           42-47    11+   10+  basket     BZ
    raincoat         40-48    10+   12+  week 7     BZ
    pullover (knit)  38-42    12+   12+  week 10    none yet
    overcoat         43-49    13+   13+  week 13    BZ
    gown             41-44    15+   15+  week 16    none yet
    """
}

test "the roster gives each measure in its own column, and says why a garment will fall" {
  wardrobe =
    rail_of("A:blouse B:overcoat C:blazer D:kilt", Shape { width: 42, stiffness: 9, hook: 4 })
  expect roster(with_no_laundry(wardrobe)).trim_end() == """
    Hanger  Width  Stiff  Hook
    Agnes      42      9     4  blouse, WILL FALL: too wide
    Boris      42      9     4  overcoat, WILL FALL: too narrow
    Clara      42      9     4  blazer, WILL FALL: too limp
    Dennis     42      9     4  kilt, WILL FALL: too open in the hook
    """
}

test "a couple may breed while the rail has room for one more" {
  expect notes_at("A B C:tee DEFGHIJKLMNOPQRSTUVWXY", each(0, 1)) == ["may breed"]
}

test "the status line follows the week, the herd, the pulls and the score" {
  var state = game.game_with(rail_of("A:tee B:shirt C:kilt D:blouse EF"))
  state.end_week()
  state.perform(:give(["a", "e"]))
  expect look(state).starts_with("Week 2 of 16 | 3 of 26 hangers | 1 pull left | score 4\n")
}

// Returns the initials of the hangers whose last note is "may tangle".
fn may_tangle(drawing: Str) -> Text {
  warned =
    with_no_laundry(rail_of(drawing)).filter(tonight => notes_on(tonight).last() == "may tangle")
  sketch.initials_of(warned.flat_map(tonight => tonight.place.hangers()))
}

test may_tangle {
  "A B"                       => ""
  "A B C"                     => "ABC"
  "A B C D"                   => "ABCD"
  "A B C D E"                 => ""
  "A B C:tee D E F G:shirt H" => "DEF"
  "AB C D"                    => "ABCD"
  "A BC D"                    => ""
  "ABC D"                     => ""
}

test "a row only counts the young that the rail has room for" {
  expect may_tangle("A B C D:tee EFGHIJKLMNOPQRSTUVWX") == "ABC"
  expect may_tangle("A B C D:tee EFGHIJKLMNOPQRSTUVWXY") == ""
  expect may_tangle("A B C D E:tee F G H I J:shirt KLMNOPQRSTUVWXY") == "ABCDFGHI"
  expect may_tangle("A B C D E:tee FGHIJKLMNOPQRSTUVWXYZ") == ""
}

test "the forecast announces what's new and what's next" {
  expect forecast(1)
    == "In week 4 comes the blazer, which needs width 42-47, stiffness 11 and hook 10."
  expect forecast(4).starts_with("The blazer has arrived. In week 7 comes the raincoat")
  expect forecast(16).starts_with("The gown has arrived. The wedding is in a week.")
}
