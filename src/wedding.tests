import ./shape { Shape }
import ./sketch { rail_of }

// Returns the ending of a game in which the same clothes hang every week, and the gown joins them.
fn ending_with_gown_on(build: Shape) -> Text {
  var state = Game.new(1)
  while not state.is_over() {
    gown = if state.week() == 16 { "E:gown" } else { "" }
    game.replace_rail(edit state, rail_of("A:tee B:shirt C:sweater D:blouse {gown}", build))
    state.end_week()
  }

  ending(state)
}

test "the ending says whether the gown stayed up, and adds up all the weeks" {
  expect ending_with_gown_on(Shape { width: 42, stiffness: 15, hook: 15 }) == """
    --- The wedding ---
    The gown hangs without a crease. Nobody at the wedding will know what it took.
    Your wardrobe saw 0 births, 32 falls and 16 stretchings.
    You filled 0 of 4 orders.
    Final score: 47. Your title: Keeper of the Floordrobe.
    """
  expect ending_with_gown_on(Shape { width: 42, stiffness: 15, hook: 14 }) == """
    --- The wedding ---
    The gown spent the week in a heap. You tell the guests that it's crushed silk.
    Your wardrobe saw 0 births, 33 falls and 16 stretchings.
    You filled 0 of 4 orders.
    Final score: 16. Your title: Keeper of the Floordrobe.
    """
}

test "the ending counts every birth, and gives the title for the whole game's score" {
  var state = Game.new(each(0..5))
  while not state.is_over() { state.end_week() }
  expect ending(state).contains("saw {state.rail.hangers().size - state.founders.size} births")
  expect ending(state).ends_with("Your title: {title(state.score())}.")
}

test title {
  -48 => "Keeper of the Floordrobe"
  94  => "Keeper of the Floordrobe"
  95  => "Tenant of the Herd"
  119 => "Tenant of the Herd"
  120 => "Competent Adult"
  149 => "Competent Adult"
  150 => "Hanger Whisperer"
  184 => "Hanger Whisperer"
  185 => "Grand Breeder of the Rail"
}
