// What the player finds on opening the door.
import ./breeding { Birth }
import ./command { Verb }
import ./drift
import ./game { Game, Week }
import ./garment { Garment, Needs }
import ./hanger { Hanger }
import ./night { Fall }
import ./orders { Customer }
import ./prose
import ./rail { Place }
import ./shape { Shape }

pub fn name_list(members: [Hanger]) -> Text { prose.list(members.map(member => "{member.name()}")) }

fn garment_list(items: [Garment]) -> Text { prose.list(items.map(item => "{item.name}")) }

pub fn tell_shape(build: Shape) -> Text {
  "width {build.width}, stiffness {build.stiffness}, hook {build.hook}"
}

fn tell_birth(birth: Birth) -> Text {
  "{birth.left.name()} and {birth.right.name()} had {birth.young.name()}: "
    + "{tell_shape(birth.young.shape)}."
}

fn tell_fall(fall: Fall) -> Text {
  item = fall.garment
  name = fall.hanger.name()
  build = fall.hanger.shape
  widths = "(width {build.width}, needs {item.narrowest}-{item.widest})"
  match fall.flaw {
    :too_wide if fall.is_stretch() =>
      "{name} stretched the {item.name} until it grew horns and oozed to the floor {widths}."
    :too_wide => "The {item.name} strained across {name}, and sprang off {widths}."
    :too_narrow => "The {item.name} slid quietly off {name}'s shoulders {widths}."
    :too_limp => "{name} sagged, and let the {item.name} fall "
      + "(stiffness {build.stiffness}, needs {item.stiffness})."
    :hook_too_open => "{name} lost hold of the rail, and dropped the {item.name} "
      + "(hook {build.hook}, needs {item.hook})."
  }
}

fn events(week: Week) -> List<Text> {
  var told = week.night.births.map(birth => tell_birth(birth))
  for clump in week.night.clumps { told.push("{name_list(clump)} have tangled into a clump.") }
  for fall in week.night.falls { told.push(tell_fall(fall)) }
  if not week.never_hung.is_empty() {
    told.push("For want of hangers, the {garment_list(week.never_hung)} lay on a chair.")
  }

  if not week.set_aside.is_empty() {
    told.push("You left the {garment_list(week.set_aside)} in the basket.")
  }

  if week.herd.size == rail.capacity {
    told.push("The rail is full. Nothing more can be born until you give some hangers away.")
  }

  for customer in Customer.all {
    if week.paid.has(customer) {
      told.push("The {customer.name} paid {customer.points} points.")
    }

    if week.gave_up.has(customer) { told.push("The {customer.name} gave up waiting.") }
  }

  if told.is_empty() {
    told.push("Nothing has moved. They may know that you're watching.")
  }

  told
}

// Says where habit hung the laundry as the door closed, unless it hung nothing.
pub fn habit(state: Game) -> Text? {
  require not state.history.is_empty()

  hung = state.latest_week().hung_by_habit
  if hung.is_empty() { return none }
  phrases = hung.map(hanging => "the {hanging.garment.name} on {hanging.hanger.name()}")
  prose.wrap("Out of habit, you hang {prose.list(phrases)}.")
}

pub fn weekly(state: Game) -> Text {
  require not state.history.is_empty()

  number = state.history.size
  week = state.latest_week()
  tally = "{week.stayed_up.size} of {game.owned_in(number).size} garments stayed up"
  """
    --- Week {number}, in the dark ---
    {events(week).map(event => prose.wrap("* {event}", "  ")).join("\n")}

    {tally}, and the week scores {week.points()}.
    {prose.wrap(drift.summary(state.founders, week.herd))}
    """
}

// Announces any garment that's new this week, and the next one, so there's time to breed for it.
pub fn forecast(week: Int) -> Text {
  var news = List<Text>()
  for item in Garment.all {
    if week > 1 and item.arrives == week { news.push("The {item.name} has arrived.") }
  }

  if Garment.all.filter(item => item.arrives > week).min_by(item => item.arrives) is some(next) {
    news.push(
      "In week {next.arrives} comes the {next.name}, which needs {tell_needs(next.needs())}."
    )
  } else {
    news.push(
      "The wedding is in a week. Hang the gown yourself, since habit won't turn "
        + `another garment off its hanger. Type "clothes" to see who suits it.`
    )
  }

  prose.wrap(news.join(" "))
}

pub fn tell_needs(needs: Needs) -> Text {
  "width {needs.narrowest}-{needs.widest}, stiffness {needs.stiffness} and hook {needs.hook}"
}

fn tell_order(state: Game, customer: Customer) -> Text {
  "The {customer.name} wants {tell_needs(customer.needs(state.founders))}"
}

// Names the hangers here that fit. A trade takes a whole clump, so a tangled one comes with a note.
fn tell_fitting(place: Place, needs: Needs) -> List<Text> {
  note = if place is :clump(members) { " (clump of {members.size})" } else { "" }
  fitting = place.hangers().filter(member => needs.flaw_in(member.shape) is none)
  fitting.map(member => "{member.name()}{note}")
}

// Returns a paragraph for each order that can be filled this week.
pub fn open_orders(state: Game) -> List<Text> {
  Customer.all.filter(customer => state.status_of(customer) is :open).map(customer => {
    needs = customer.needs(state.founders)
    fitting = state.rail.places.flat_map(place => tell_fitting(place, needs))
    var sentences: List<Text> = ["{tell_order(state, customer)} by week {customer.closes}."]
    if not fitting.is_empty() { sentences.push("{prose.list(fitting)} would do.") }
    sentences.push(`See "orders".`)
    prose.wrap(sentences.join(" "))
  })
}

pub fn all_orders(state: Game) -> Text {
  var lines = List<Text>()
  for customer in Customer.all {
    weeks = "Weeks {customer.opens}-{customer.closes}"
    lines.push("{weeks}, {state.status_of(customer).name}: {tell_order(state, customer)}.")
    lines.push("  It pays {customer.points} points and a hanger of {tell_shape(customer.sends)}.")
  }

  lines.push("To fill one: {Verb.trade.usage}")
  lines.join("\n")
}

fn title(score: Int) -> Str {
  if score >= 185 { return "Grand Breeder of the Rail" }
  if score >= 150 { return "Hanger Whisperer" }
  if score >= 120 { return "Competent Adult" }
  if score >= 95 { return "Tenant of the Herd" }
  "Keeper of the Floordrobe"
}

pub fn ending(state: Game) -> Text {
  require state.is_over()

  wedding = if state.history.any(week => week.stayed_up.has(:gown)) {
    "The gown hangs without a crease. Nobody at the wedding will know what it took."
  } else {
    "The gown spent the week in a heap. You tell the guests that it's crushed silk."
  }

  filled = Customer.all.count(customer => state.status_of(customer) is :filled)
  falls = state.history.flat_map(week => week.night.falls)
  tallies = [
    state.history.sum(week => week.night.births.size).with_noun("birth"),
    falls.size.with_noun("fall"),
    falls.count(fall => fall.is_stretch()).with_noun("stretching"),
  ]
  """
    --- The wedding ---
    {wedding}
    Your wardrobe saw {prose.list(tallies)}.
    You filled {filled} of {Customer.all.size} orders.
    Final score: {state.score()}. Your title: {title(state.score())}.
    """
}
