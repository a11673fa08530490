// Scripted players, which show that the game rewards breeding and punishes habit.
import ./game { Game, Refusal }
import ./hanger { Hanger }
import ./rail { Place }
import ./shape { Shape }

// How near a hanger is to suiting the gown.
fn promise(member: Hanger) -> Int {
  build = member.shape
  min(build.stiffness, 18) + min(build.hook, 18) - (build.width - 43).abs()
}

fn best_promise(place: Place) -> Int {
  place.hangers().map(promise).max() else panic("no place is empty")
}

fn name_of(place: Place) -> Text { place.hangers()[0].name() }

fn is_spare(place: Place) -> Bool {
  place.garment() is none and not place.hangers().any(member => member.has_ribbon)
}

fn give_the_worst(edit state: Game) {
  while state.pulls_left > 0 and state.rail.hangers().size > 17 {
    spares = state.rail.places.filter(is_spare)
    worst = spares.min_by(best_promise) else return
    state.perform(:give([name_of(worst)]))
  }
}

// Pairs off the four most promising hangers, and uses the dressed ones to keep the rest apart.
fn arrange_studs(edit state: Game) {
  loose = state.rail.places.filter(place => place is :bare(_))
  studs = loose.sorted_by(place => -best_promise(place)).first_items(4).map(name_of)
  state.perform(:keep(studs))
  state.perform(:hang_laundry)
  give_the_worst(edit state)

  spares = state.rail.places.filter(is_spare).map(name_of)
  var groups: List<List<Text>> = [studs[..2], studs[2..]], row = List<Text>()
  for spare in spares { groups.push([spare]) }
  var chaperones = state.rail.places.filter(place => place.garment() is not none).map(name_of)
  for group in groups {
    row.extend(group)
    if chaperones.pop() is some(chaperone) { row.push(chaperone) }
  }

  state.perform(:move(row[1..], :after, row[0]))
}

fn breed_with_care(edit state: Game) {
  for place in state.rail.places.sorted_by(best_promise).last_items(2) {
    if place is :clump(_) { state.perform(:untangle(name_of(place))) }
  }

  // Keeping a hanger strips it, and leaves its garment for habit to hang again.
  everyone = state.rail.places.map(name_of)
  state.perform(:keep(everyone))
  state.perform(:release(everyone))
  if state.week() < game.last_week { arrange_studs(edit state) }
}

data Record { gowns_hung: Int = 0, herds_worse: Int = 0, total_score: Int = 0 }

fn mean_strength(herd: [Shape]) -> F64 { F64(herd.sum(build => build.strength())) / F64(herd.size) }

fn play_hundred_games(do_chores: fn(edit Game) fails Refusal) -> Record {
  var record = Record {}
  for seed in 0..100 {
    var state = Game.new(seed)
    while not state.is_over() {
      do_chores(edit state)
      state.end_week()
    }

    last = state.latest_week()
    if last.stayed_up.has(:gown) { record.gowns_hung += 1 }
    if mean_strength(last.herd) < mean_strength(state.founders) { record.herds_worse += 1 }
    record.total_score += state.score()
  }

  record
}

test "habit alone makes the herd worse, and never hangs the gown" {
  record = play_hundred_games((edit state) => state.perform(:hang_laundry))
  expect record.herds_worse >= 95 and record.gowns_hung == 0
  expect record.total_score / 100 < 115
}

test "careful breeding makes the herd better, and often but not always hangs the gown" {
  record = play_hundred_games((edit state) => breed_with_care(edit state))
  expect record.herds_worse == 0 and 30 <= record.gowns_hung <= 70
  expect record.total_score / 100 > 135
}
