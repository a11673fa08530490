// The report on the week that has just ended: what habit hung, and what happened in the dark.
import ./breeding { Birth }
import ./drift
import ./game { Game, Week }
import ./night { Fall }
import ./orders { Customer }
import ./prose
import ./rail
import ./wording { garment_list, name_list, tell_shape }

fn tell_birth(birth: Birth) -> Text {
  "{birth.left.name()} and {birth.right.name()} had {birth.young.name()}: "
    + "{tell_shape(birth.young.shape)}."
}

fn tell_fall(fall: Fall) -> Text {
  item = fall.garment
  name = fall.hanger.name()
  build = fall.hanger.shape
  widths = "(width {build.width}, needs {item.narrowest}-{item.widest})"
  match fall.flaw {
    :too_wide if fall.is_stretch() =>
      "{name} stretched the {item.name} until it grew horns and oozed to the floor {widths}."
    :too_wide => "The {item.name} strained across {name}, and sprang off {widths}."
    :too_narrow => "The {item.name} slid quietly off {name}'s shoulders {widths}."
    :too_limp => "{name} sagged, and let the {item.name} fall "
      + "(stiffness {build.stiffness}, needs {item.stiffness})."
    :hook_too_open => "{name} lost hold of the rail, and dropped the {item.name} "
      + "(hook {build.hook}, needs {item.hook})."
  }
}

fn events(week: Week) -> List<Text> {
  var told = week.night.births.map(birth => tell_birth(birth))
  for clump in week.night.clumps { told.push("{name_list(clump)} have tangled into a clump.") }

  for fall in week.night.falls { told.push(tell_fall(fall)) }
  if not week.never_hung.is_empty() {
    told.push("For want of hangers, the {garment_list(week.never_hung)} lay on a chair.")
  }

  if not week.set_aside.is_empty() {
    told.push("You left the {garment_list(week.set_aside)} in the basket.")
  }

  if week.herd.size == rail.capacity {
    told.push("The rail is full. Nothing more can be born until you give some hangers away.")
  }

  for customer in Customer.all {
    if week.paid.has(customer) {
      told.push("The {customer.name} paid {customer.points} points.")
    }

    if week.gave_up.has(customer) { told.push("The {customer.name} gave up waiting.") }
  }

  if told.is_empty() {
    told.push("Nothing has moved. They may know that you're watching.")
  }

  told
}

// Says where habit hung the laundry as the door closed, unless it hung nothing.
pub fn habit(state: Game) -> Text? {
  require not state.history.is_empty()

  hung = state.latest_week().hung_by_habit
  if hung.is_empty() { return none }
  phrases = hung.map(hanging => "the {hanging.garment.name} on {hanging.hanger.name()}")
  prose.wrap("Out of habit, you hang {prose.list(phrases)}.")
}

pub fn weekly(state: Game) -> Text {
  require not state.history.is_empty()

  number = state.history.size
  week = state.latest_week()
  tally = "{week.stayed_up.size} of {game.owned_in(number).size} garments stayed up"
  """
    --- Week {number}, in the dark ---
    {events(week).map(event => prose.wrap("* {event}", "  ")).join("\n")}

    {tally}, and the week scores {week.points()}.
    {prose.wrap(drift.summary(state.founders, week.herd))}
    """
}
