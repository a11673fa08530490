import ./sketch { initials_of, rail_of, sketch_of, sketch_with_young, sketches_seen, sturdy }

pub fn replace_rail(edit game: Game, drawn: Rail) { game.rail = drawn }

pub fn change_luck(edit game: Game, seed: Int) { game.rng = random.new(seed) }

pub fn restore_pulls(edit game: Game) { game.pulls_left = pulls_a_week }

pub fn next_name(game: Game) -> Size { game.register.next }

// Returns a new game whose hangers are strong enough for any customer, so that trades are common.
pub fn well_bred(seed: Int) -> Game {
  var game = Game.new(seed)
  for edit place in game.rail.places {
    founder = place.hangers()[0]
    place = :bare(Hanger { ..founder, shape: Shape { ..founder.shape, stiffness: 14, hook: 14 } })
  }

  game
}

// Returns a game in this week, with this rail.
pub fn game_with(drawn: Rail, week: Int = 1) -> Game {
  var game = Game.new(1)
  while game.week() < week { game.end_week() }
  replace_rail(edit game, drawn)
  game
}

test "a game starts with all the laundry in the basket, and a hanger that suits each" (seed: Int) {
  game = Game.new(seed)
  expect game.basket().size == 7 and game.rail.places.size == 13
  for item in game.basket() {
    expect game.founders.any(founder => item.flaw_in(founder) is none)
  }
}

test "a week scores what stayed up, less what was stretched" {
  var game = game_with(rail_of("A:shirt B:sweater C:blouse D", Shape { ..sturdy, width: 44 }))
  game.end_week()
  expect game.history[0].stayed_up == [:shirt, :kilt]
  expect game.history[0].never_hung == [:tee, :flannel, :cardigan]
  expect game.score() == 1
  expect game.basket().has(:sweater) and game.basket().has(:blouse)
}

test "the gown comes in the last week, and earns a bonus" {
  var game = game_with(rail_of("A", Shape { width: 42, stiffness: 20, hook: 20 }), week: 16)
  expect not owned_in(15).has(:gown) and not game.is_over()
  game.end_week()
  expect game.is_over() and game.history[15].points() == 31
}

test "with no hangers, the laundry stays in the basket" {
  var game = game_with(rail_of(""))
  game.end_week()
  expect game.basket().size == 7 and game.score() == 0
}

const cluttered = "A:tee B CDE F GH I"

fn after(chore: Chore) -> Text {
  var game = game_with(rail_of(cluttered))
  game.perform(chore)
  sketch_of(game.rail)
}

test "chores rearrange the rail" {
  expect after(:hang_laundry) == "A:tee B:kilt CDE F:sweater GH I:cardigan"
  expect after(:hang(:shirt, "agnes")) == "A:shirt B CDE F GH I"
  expect after(:unhang(:tee)) == "A B CDE F GH I"
  expect after(:move(["i", "d", "a", "c"], :before, "h")) == "B F I CDE A:tee GH"
  expect after(:move(["i", "b"], :after, "f")) == "A:tee CDE F I B GH"
  expect after(:give(["i", "d", "a", "e"])) == "B F GH"
  expect after(:untangle("d")) == "A:tee B C D E F GH I"
}

test "a chore that can't be done says why" {
  expect after(:give(["b", "z"])) fails :no_such_hanger("z")
  expect after(:give(["a", "b", "c", "f"])) fails :too_few_pulls(3)
  expect after(:hang(:gown, "b")) fails :not_owned_yet(:gown)
  expect after(:hang(:shirt, "c")) fails :tangled
  expect after(:unhang(:blazer)) fails :too_early_to_unhang(:blazer)
  expect after(:untangle("b")) fails :not_tangled
  expect after(:move(["c"], :after, "e")) fails :beside_itself
}

test "giving and untangling share three pulls a week" {
  var game = game_with(rail_of(cluttered))
  game.perform(:give(["a", "c"]))
  game.perform(:untangle("g"))
  expect game.basket().has(:tee)
  expect game.perform(:give(["b"])) fails :too_few_pulls(0)
  game.end_week()
  expect game.pulls_left == 3
}

test "a kept hanger stays bare until it's released" {
  var game = game_with(rail_of("A:tee"))
  game.perform(:keep(["a"]))
  game.perform(:hang_laundry)
  expect sketch_of(game.rail) == "A"
  game.perform(:release(["a"]))
  game.perform(:hang_laundry)
  expect sketch_of(game.rail) == "A:kilt"
}

test "a garment that's set aside affects the week as one on the chair does" (seed: Int) {
  var chair = Game.new(seed)
  chair.perform(:keep(["a", "b", "c", "d", "e", "f", "g", "h"]))
  chair.perform(:hang_laundry)
  var aside = copy chair
  for item in chair.basket() { aside.perform(:unhang(item)) }
  chair.end_week()
  aside.end_week()

  week = chair.history[0]
  expect week.never_hung.size == 2
  expect aside.history == [Week { ..week, never_hung: [], set_aside: week.never_hung }]
  expect aside.rail == chair.rail and aside.rng.float() == chair.rng.float()
}

fn ribbons_in(game: Game) -> Text {
  initials_of(game.rail.hangers().filter(member => member.has_ribbon))
}

test "keeping a tangled hanger ties ribbons on its whole clump, which outlast the tangle" {
  var game = game_with(rail_of("A BCD EF"))
  game.perform(:keep(["c", "e"]))
  expect ribbons_in(game) == "BCDEF"
  game.perform(:release(["f"]))
  expect ribbons_in(game) == "BCD"
  game.perform(:untangle("c"))
  game.perform(:hang_laundry)
  expect sketch_of(game.rail) == "A:kilt B C D EF"
}

test "each garment that stayed up has an even chance of being worn" {
  var outcomes = Map<Text, Int>()
  for seed in 0..2000 {
    var game = Game.new(seed)
    replace_rail(edit game, rail_of("A:tee B:shirt"))
    game.end_week()
    outcomes.increment(sketch_of(game.rail))
  }

  expect outcomes.keys().sorted() == ["A B", "A B:shirt", "A:tee B", "A:tee B:shirt"]
  expect outcomes.values().all(count => 440 < count < 560)
}

test "any number of the garments may be worn in one week" {
  var counts = Set<Int>()
  for seed in 0..2000 {
    var game = Game.new(seed)
    replace_rail(edit game, rail_of("A:tee B:blouse C:shirt D:cardigan E:sweater F:kilt"))
    game.end_week()
    counts.add(game.rail.garments().size)
  }

  expect counts.keys().sorted() == [0, 1, 2, 3, 4, 5, 6]
}

// Returns each way that these kept hangers can hang after a week, with a * for each young one.
fn week_outcomes(drawing: Str) -> List<Text> {
  sketches_seen(2000, seed => {
    var game = Game.new(seed)
    replace_rail(edit game, rail_of(drawing))
    game.perform(:keep(game.rail.hangers().map(member => "{member.name()}")))
    game.end_week()
    sketch_with_young(game.rail, game.history[0].night.births)
  })
}

test "a crowd may tangle in a week when nothing is born" {
  expect week_outcomes("AB CD E") == ["AB CD E", "AB CDE", "ABCD E", "ABCDE"]
}

test "newborns count toward a crowd, and may tangle in their first week" {
  outcomes = week_outcomes("A B C")
  expect outcomes.filter(outcome => outcome.count("*") < 2) == ["A * B C", "A B * C", "A B C"]

  // With two young there are five in a row, and each of the four gaps may snag or not.
  expect outcomes.count(outcome => outcome.replace(" ", "") == "A*B*C") == 16
  expect outcomes.size == 3 + 16
}
