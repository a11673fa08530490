// Plays random games by typing, and checks the rules in NOTES.md after every line.
import random { Rng }
import ./game { Game, Week }
import ./garment { Garment }
import ./hanger { Hanger }
import ./orders { Customer }
import ./prose
import ./rail { Place, Rail }
import ./session
import ./shape { Measure }

pub fn random_line(edit rng: Rng) -> Text {
  first = Char('a' + u8(rng.below(26)))
  second = Char('a' + u8(rng.below(26)))
  item = Garment.all[rng.below(Garment.all.size)].name
  match rng.below(17) {
    0 => "close"
    1 => "give {first}"
    2 => "untangle {first}"
    3 => "hang"
    4 => "unhang {item}"
    5 => "keep {first} {second}"
    6 => "release {first} {second}"
    7 => "move {first} before {second}"
    8 => "move {first} {second} after a"
    9..=12 => "trade {first} with {Customer.all[rng.below(Customer.all.size)].name}"
    13 => "sort {Measure.all[rng.below(Measure.all.size)].name}"
    else => "hang {item} on {first}"
  }
}

fn census(herd: [Hanger]) -> List<Text> {
  herd.map(member => "{member.number} {member.shape}").sorted()
}

// Returns the rail once habit has hung the laundry. The model in model.tests checks that chore.
fn dusk_after(take earlier: Game) -> Rail {
  earlier.perform(:hang_laundry)
  earlier.rail
}

// "Out of habit" tells of each garment that was hung as the door closed, and of no others.
fn check_habit(page: Str, as_left: Rail, dusk: Rail) {
  var hung = List<Text>()
  for at, place in dusk.places {
    if place is :dressed(holder, item) and as_left.places[at] is :bare(_) {
      hung.push("the {item.name} on {holder.name()}")
    }
  }

  (opening, _) = page.replace("\n", " ").cut_text("--- Week")
  expect opening.trim()
    == if hung.is_empty() { "" } else { "Out of habit, you hang {prose.list(hung)}." }
}

// `as_left` is the rail as the player left it, and `dusk` is that rail after habit.
fn check_night(as_left: Rail, dusk: Rail, state: Game) {
  week = state.latest_week()
  young = week.night.births.map(birth => birth.young)
  expect census(state.rail.hangers()) == census(as_left.hangers() + young)

  for birth in week.night.births {
    at = as_left.places.find(:bare(birth.left)) else panic("a parent wasn't bare")
    expect as_left.places[at + 1] == :bare(birth.right)
  }

  for place in dusk.places {
    :dressed(holder, item) = place else continue
    is_suited = item.narrowest <= holder.shape.width <= item.widest
      and holder.shape.stiffness >= item.stiffness
      and holder.shape.hook >= item.hook
    expect week.stayed_up.has(item) == is_suited
  }

  // Whatever stayed up or fell was hanging at dusk, and on that hanger.
  expect week.stayed_up.all(item => dusk.holds(item))
  expect week.night.falls.all(fall => dusk.places.has(:dressed(fall.hanger, fall.garment)))

  fallen = week.night.falls.map(fall => fall.garment)
  accounted = week.stayed_up + week.never_hung + week.set_aside + fallen
  expect accounted.sorted_by(item => Int(item)) == game.owned_in(state.history.size)
}

// Each hanger keeps its position and its ribbon. A young has none, and hangs between its parents.
fn check_row(as_left: Rail, state: Game) {
  births = state.latest_week().night.births
  var row = List<Hanger>()
  for member in as_left.hangers() {
    row.push(member)
    if births.first_where(birth => birth.left == member) is some(birth) {
      row.push(Hanger { ..birth.young, has_ribbon: false })
    }
  }

  expect state.rail.hangers() == row
}

// The roll call carries on from week to week, and doesn't start again.
fn check_names(state: Game) {
  numbers = state.history.flat_map(week => week.night.births).map(birth => birth.young.number)
  expect Set.of(numbers).size == numbers.size
  expect numbers.all(number => number >= state.founders.size)
}

// The page tells of each birth, clump and fall, and of no others.
fn check_report(page: Str, state: Game) {
  week = state.latest_week()
  unwrapped = page.replace("\n  ", " ")
  bullets = unwrapped.lines().filter(line => line.starts_with("* "))
  births = bullets.filter(line => line.contains(" had "))
  expect births.size == week.night.births.size
  for at, birth in week.night.births {
    expect births[at].starts_with(
      "* {birth.left.name()} and {birth.right.name()} had {birth.young.name()}:"
    )
  }

  clumps = bullets.filter(line => line.contains(" have tangled "))
  expect clumps.size == week.night.clumps.size
  for at, clump in week.night.clumps {
    expect clump.all(member => clumps[at].contains(member.name()))
  }

  falls = bullets.filter(line => line.contains(", needs "))
  expect falls.size == week.night.falls.size
  for at, fall in week.night.falls {
    expect falls[at].contains(fall.garment.name) and falls[at].contains(fall.hanger.name())
  }
}

fn check_chore(line: Str, earlier: Game, state: Game) {
  var staying = copy earlier.rail.places
  if line.strip_prefix("give ") is some(initial) and earlier.pulls_left > 0 {
    staying.retain(
      place => place.hangers().all(member => member.initial() != initial.upper_ascii())
    )
  }

  expect census(state.rail.hangers()) == census(staying.flat_map(place => place.hangers()))
}

// A sort only reorders the places and shows them, and a second one moves nothing.
fn check_sort(line: Str, page: Str, earlier: Game, state: Game) {
  expect state.rail.places.size == earlier.rail.places.size
  expect earlier.rail.places.all(place => state.rail.places.has(place))
  expect state.pulls_left == earlier.pulls_left and state.set_aside == earlier.set_aside

  var again = copy state
  expect session.respond(edit again, "look").text == page
  expect session.respond(edit again, line).text == page and again.rail == state.rail
}

// A trade that the player was told of.
data Deal { customer: Customer, week: Int }

// Only a hanger that fits an open order is taken, with its clump, and the promised one replaces it.
fn check_trade(line: Str, earlier: Game, state: Game) -> Deal {
  words = line.words().list()
  customer = Customer.from_name(words[3]) else panic("it isn't a customer")
  offered = earlier.rail.hangers().first_where(member => member.initial() == words[1].upper_ascii())
    else panic("it isn't on the rail")
  expect customer.opens <= earlier.week() <= customer.closes
  expect (offered.shape.width - state.founders[Int(customer)].width).abs() <= 1
  expect min(offered.shape.stiffness, offered.shape.hook) >= customer.grade

  was = earlier.rail.places
  at = was.find_where(place => place.hangers().has(offered)) else panic("it isn't on the rail")
  newcomer = Hanger { number: state.rail.places[at].hangers()[0].number, shape: customer.sends }
  expect state.rail.places == was[..at] + [Place.bare(newcomer)] + was[at + 1..]
  expect state.score() == earlier.score() and state.founders == earlier.founders
  Deal { customer, week: earlier.week() }
}

// Tries a trade on a copy of the game, with a pull to spare, and counts the hangers that leave.
fn count_lost(take trial: Game, name: Str, customer: Customer) -> Int {
  herd = trial.rail.hangers()
  game.restore_pulls(edit trial)
  _ = session.respond(edit trial, "trade {name} with {customer.name}")
  staying = trial.rail.hangers()
  herd.count(member => not staying.has(member))
}

// Each open order names just the hangers that it would take, and says how many would really leave.
fn check_advice(page: Str, state: Game) {
  for customer in Customer.all {
    if state.status_of(customer) is not :open { continue }
    var labels = List<Text>()
    for member in state.rail.hangers() {
      lost = count_lost(state, member.name(), customer)
      if lost == 1 { labels.push(member.name()) }
      if lost > 1 { labels.push("{member.name()} (clump of {lost})") }
    }

    advice = if labels.is_empty() { "" } else { "{prose.list(labels)} would do. " }
    expect page.replace("\n", " ").contains("by week {customer.closes}. {advice}See \"orders\".")
  }
}

// Each deal pays once, in its own week, and the other customers give up in their last.
fn check_payments(page: Str, deals: [Deal], earlier: Game, state: Game) {
  var due = 0, news = List<Text>()
  for customer in Customer.all {
    weeks = deals.filter(deal => deal.customer == customer).map(deal => deal.week)
    expect weeks.size <= 1
    if weeks == [earlier.week()] {
      due += customer.points
      news.push("* The {customer.name} paid {customer.points} points.")
    } else if weeks.is_empty() and customer.closes == earlier.week() {
      news.push("* The {customer.name} gave up waiting.")
    }
  }

  bullets = page.lines().filter(line => line.starts_with("* ")).map(line => "{line}")
  expect bullets.last_items(news.size) == news
  expect page.count(" paid ") + page.count(" gave up ") == news.size

  week = state.latest_week()
  expect state.score() - earlier.score() == Week { ..week, paid: [] }.points() + due
  if state.is_over() { expect page.contains("You filled {deals.size} of 4 orders.") }
}

fn check_rail(wardrobe: Rail) {
  initials = wardrobe.hangers().map(member => "{member.initial()}")
  expect Set.of(initials).size == initials.size
  hanging = wardrobe.places.filter_map(place => place.garment())
  expect Set.of(hanging).size == hanging.size
  for place in wardrobe.places {
    if place is :clump(members) { expect members.size >= 2 }
  }
}

test "the rules hold whatever is typed" (seed: Int, typing_seed: Int) {
  var state = each(Game.new(seed), game.well_bred(seed)), rng = random.new(typing_seed)
  var deals = List<Deal>()
  while not state.is_over() {
    earlier = copy state
    line = random_line(edit rng)
    reply = session.respond(edit state, line)
    if line == "close" {
      dusk = dusk_after(earlier)
      check_habit(reply.text, earlier.rail, dusk)
      check_night(earlier.rail, dusk, state)
      check_row(earlier.rail, state)
      check_names(state)
      check_report(reply.text, state)
      check_payments(reply.text, deals, earlier, state)
      check_advice(reply.text, state)
      expect Set.of(state.latest_week().set_aside) == Set.of(earlier.set_aside)
    } else if line.starts_with("trade") and reply.text.contains(" takes ") {
      deals.push(check_trade(line, earlier, state))
    } else if line.starts_with("sort") {
      check_sort(line, reply.text, earlier, state)
      check_advice(reply.text, state)
    } else {
      check_chore(line, earlier, state)
    }

    check_rail(state.rail)
    expect not state.set_aside.any(item => state.rail.holds(item))
  }
}
