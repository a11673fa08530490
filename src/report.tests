import ./garment { Garment }
import ./hanger { Hanger }
import ./night { Night }
import ./shape { Shape }
import ./sketch { rail_of }
import ./wedding

fn named(number: Size) -> Hanger {
  Hanger { number, shape: Shape { width: 42, stiffness: 10, hook: 9 } }
}

test "a week's report tells of births, clumps, falls and unhung clothes" {
  dark = Night {
    births: [Birth { left: named(0), right: named(1), young: named(2) }],
    clumps: [[named(0), named(2), named(1)]],
    falls: [Fall { garment: :sweater, hanger: named(3), flaw: :too_wide }],
  }

  week = Week {
    night: dark,
    stayed_up: [],
    never_hung: [:tee, :kilt],
    set_aside: [:shirt],
    herd: [],
  }

  expect events(week) == [
    "Agnes and Boris had Clara: width 42, stiffness 10, hook 9.",
    "Agnes, Clara and Boris have tangled into a clump.",
    "Dennis stretched the sweater until it grew horns and oozed to the floor (width 42, needs 37-41).",
    "For want of hangers, the tee and kilt lay on a chair.",
    "You left the shirt in the basket.",
  ]
}

test "the report explains why a full rail has stopped breeding" {
  herd = List.filled(each(25, 26), named(0).shape)
  still = Night { births: [], clumps: [], falls: [] }
  news = events(Week { night: still, stayed_up: [], never_hung: [], set_aside: [], herd })
  expect news[0].starts_with(
    if herd.size == 26 { "The rail is full." } else { "Nothing has moved." }
  )
}

test "the customers end the list, in their own order, and are news enough by themselves" {
  still = Night { births: [], clumps: [], falls: [] }
  quiet = Week { night: still, stayed_up: [], never_hung: [], set_aside: [], herd: [] }
  expect events(Week { ..quiet, gave_up: [:museum] }) == ["The museum gave up waiting."]
  expect events(Week { ..quiet, paid: [:theater] }) == ["The theater paid 8 points."]
  expect events(Week { ..quiet, herd: List.filled(26, named(0).shape), paid: [:hotel, :school] })
    == [
      "The rail is full. Nothing more can be born until you give some hangers away.",
      "The school paid 4 points.",
      "The hotel paid 6 points.",
    ]
}

fn told(item: Garment) -> Text {
  tell_fall(night.fall_from(:dressed(named(0), item)) else panic("it should fall"))
}

test "each fall names the measure that was to blame" {
  expect told(:blouse).ends_with("sprang off (width 42, needs 36-41).")
  expect told(:overcoat).ends_with("off Agnes's shoulders (width 42, needs 43-49).")
  expect told(:blazer).ends_with("let the blazer fall (stiffness 10, needs 11).")
  expect told(:raincoat).ends_with("dropped the raincoat (hook 9, needs 12).")
}

test "a neglected wardrobe ends with the gown in a heap" {
  var state = Game.new(1)
  while not state.is_over() { state.end_week() }
  expect weekly(state).starts_with("--- Week 16, in the dark ---\n* ")
  expect weekly(state).contains(" of 12 garments stayed up")
  expect wedding.ending(state).contains("in a heap")
}

// Seed 1's founders average width 40.8, stiffness 7.3 and hook 6.8.
test "the weekly page gives this week's score, and the drift since the founders" {
  broad = Shape { width: 44, stiffness: 12, hook: 6 }
  var state = game.game_with(rail_of("A:shirt B:sweater C:tee D:kilt", broad), week: 3)
  state.end_week()
  expect weekly(state) == """
    --- Week 3, in the dark ---
    * Boris stretched the sweater until it grew horns and oozed to the floor
      (width 44, needs 37-41).
    * Dennis lost hold of the rail, and dropped the kilt (hook 6, needs 9).
    * For want of hangers, the blouse, flannel and cardigan lay on a chair.

    2 of 7 garments stayed up, and the week scores 1.
    The herd of 4 averages width 44.0, stiffness 12.0 and hook 6.0. Since you
    began, it has grown wider, much stiffer and a little more open in the hook.
    """
}
