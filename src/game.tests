import ./sketch { rail_of, sturdy }

// Returns a game in this week, with this rail.
pub fn game_with(drawn: Rail, week: Int = 1) -> Game {
  var game = Game.new(1)
  while game.week() < week { game.end_week() }
  game.rail = drawn
  game
}

test "a game starts with all the laundry in the basket, and a hanger that suits each" (seed: Int) {
  game = Game.new(seed)
  expect game.basket().size == 7 and game.rail.places.size == 13
  for item in game.basket() {
    expect game.founders.any(founder => item.flaw_in(founder) is none)
  }
}

test "a week scores what stayed up, less what was stretched" {
  var game = game_with(rail_of("A:shirt B:sweater C:blouse D", Shape { ..sturdy, width: 44 }))
  game.end_week()
  expect game.history[0].stayed_up == [:shirt, :kilt]
  expect game.history[0].never_hung == [:tee, :flannel, :cardigan]
  expect game.score() == 1
  expect game.basket().has(:sweater) and game.basket().has(:blouse)
}

test "the gown comes in the last week, and earns a bonus" {
  var game = game_with(rail_of("A", Shape { width: 42, stiffness: 20, hook: 20 }), week: 16)
  expect not owned_in(15).has(:gown) and not game.is_over()
  game.end_week()
  expect game.is_over() and game.history[15].points() == 31
}

test "with no hangers, the laundry stays in the basket" {
  var game = game_with(rail_of(""))
  game.end_week()
  expect game.basket().size == 7 and game.score() == 0
}
