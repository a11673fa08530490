import ./night { Night }
import ./shape { Shape }

fn named(number: Size) -> Hanger {
  Hanger { number, shape: Shape { width: 42, stiffness: 10, hook: 9 } }
}

test "a week's report tells of births, clumps, falls and unhung clothes" {
  dark = Night {
    births: [Birth { left: named(0), right: named(1), young: named(2) }],
    clumps: [[named(0), named(2), named(1)]],
    falls: [Fall { garment: :sweater, hanger: named(3), flaw: :too_wide }],
  }

  expect events(Week { night: dark, stayed_up: [], never_hung: [:tee, :kilt], herd: [] }) == [
    "Agnes and Boris had Clara: width 42, stiffness 10, hook 9.",
    "Agnes, Clara and Boris have tangled into a clump.",
    "Dennis stretched the sweater until it grew horns and oozed to the floor (width 42, needs 37-41).",
    "For want of hangers, the tee and kilt lay on a chair.",
  ]
}

test "the report explains why a full rail has stopped breeding" {
  herd = List.filled(each(25, 26), named(0).shape)
  still = Night { births: [], clumps: [], falls: [] }
  news = events(Week { night: still, stayed_up: [], never_hung: [], herd })
  expect news[0].starts_with(
    if herd.size == 26 { "The rail is full." } else { "Nothing has moved." }
  )
}

fn told(item: Garment) -> Text {
  tell_fall(night.fall_from(:dressed(named(0), item)) else panic("it should fall"))
}

test "each fall names the measure that was to blame" {
  expect told(:blouse).ends_with("sprang off (width 42, needs 36-41).")
  expect told(:overcoat).ends_with("off Agnes's shoulders (width 42, needs 43-49).")
  expect told(:blazer).ends_with("let the blazer fall (stiffness 10, needs 11).")
  expect told(:raincoat).ends_with("dropped the raincoat (hook 9, needs 12).")
}

test "the forecast announces what's new and what's next" {
  expect forecast(1).starts_with("In week 4 comes the blazer, which needs width 42-47")
  expect forecast(4).starts_with("The blazer has arrived. In week 7 comes the raincoat")
  expect forecast(16).starts_with("The gown has arrived. The wedding is in a week.")
}

test "a neglected wardrobe ends with the gown in a heap" {
  var state = Game.new(1)
  while not state.is_over() { state.end_week() }
  expect weekly(state).starts_with("--- Week 16, in the dark ---\n* ")
  expect weekly(state).contains(" of 12 garments stayed up")
  expect ending(state).contains("in a heap")
}
