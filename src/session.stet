// Answers each line that the player types.
import ./command { Command, Mistake }
import ./drift
import ./game { Chore, Game, Refusal }
import ./garment { Garment }
import ./hanger { Hanger }
import ./manual
import ./order_book
import ./orders { Customer }
import ./prose
import ./rail { Rail }
import ./report
import ./view
import ./wedding
import ./wording { name_list, tell_flaw, tell_shape }

pub data Reply { text: Text, is_last: Bool = false }

pub fn respond(edit state: Game, line: Str) -> Reply {
  require not state.is_over()

  // A line changes nothing unless it's a chore that's accepted, or it closes the door.
  claim identical(state, old state) or any obey(_, order) returned _ { order is :chore(_) | :close }

  // Replies repeat the player's words, so those mustn't hold anything that steers a terminal.
  if not line.bytes.all(byte => byte is ' '..='~' | '\t') {
    return Reply { text: "The wardrobe only understands plain letters." }
  }

  obey(edit state, command.parse(line)) catch problem {
    match problem {
      Mistake(mistake) => Reply { text: explain_mistake(mistake) }
      Refusal(refusal) => Reply { text: explain_refusal(refusal) }
    }
  }
}

fn obey(edit state: Game, order: Command) -> Reply {
  claim if fails or order is not :chore(_) | :close { identical(state, old state) }

  match order {
    :chore(chore) => {
      was = copy state.rail
      state.perform(chore)
      Reply { text: confirm(chore, was, state) }
    }
    :close => close_door(edit state)
    :look => Reply { text: view.look(state) }
    :clothes => Reply { text: view.clothes(state) }
    :orders => Reply { text: order_book.all_orders(state) }
    :drift => Reply { text: drift.chart(state) }
    :rules => Reply { text: manual.rules() }
    :help => Reply { text: manual.help() }
    :quit => Reply { text: "You walk away. Behind you, something jingles.", is_last: true }
  }
}

fn close_door(edit state: Game) -> Reply {
  state.end_week()
  var pages = List<Text>()
  if report.habit(state) is some(sentence) { pages.push(sentence) }
  pages.push(report.weekly(state))
  pages.push(if state.is_over() { wedding.ending(state) } else { view.look(state) })
  Reply { text: pages.join("\n\n"), is_last: state.is_over() }
}

// Says what a chore did. `was` is the rail from before it, and each arm is the whole reply.
fn confirm(chore: Chore, was: Rail, state: Game) -> Text {
  now = state.rail
  parts: List<Text> = match chore {
    :hang_laundry =>
      tell_hangings(was, now) + [view.picture(now), view.basket(state)] + warn_of_leftovers(state)
    :hang(_, _) => tell_hangings(was, now) + [view.picture(now)] + basket_if_changed(was, state)
    :unhang(_) => [view.picture(now), view.basket(state)]
    :keep(_) => [view.picture(now)] + basket_if_changed(was, state)
    :release(_) | :move(_, _, _) => [view.picture(now)]
    :sort(_) => [view.look(state)]
    :give(_) => [tell_gift(was, state), view.picture(now)] + basket_if_changed(was, state)
    :untangle(_) => [
      "After some language, the clump comes apart. {tell_pulls(state)}",
      view.picture(now),
    ]
    :trade(_, customer) =>
      [tell_trade(customer, was, state), view.picture(now)] + basket_if_changed(was, state)
  }

  parts.join("\n")
}

fn tell_hangings(was: Rail, now: Rail) -> List<Text> {
  now.hung_since(was).map(hanging => {
    hung = "The {hanging.garment.name} goes on {hanging.hanger.name()}"
    flaw = hanging.garment.flaw_in(hanging.hanger.shape) else return "{hung}."
    "{hung}, who is {tell_flaw(flaw)}. It will fall."
  })
}

fn warn_of_leftovers(state: Game) -> List<Text> {
  if state.laundry().is_empty() { [] } else { ["No hanger is free."] }
}

// The basket has changed just if a garment has come onto the rail or left it.
fn basket_if_changed(was: Rail, state: Game) -> List<Text> {
  has_changed = Garment.all.any(item => was.holds(item) != state.rail.holds(item))
  if has_changed { [view.basket(state)] } else { [] }
}

fn tell_gift(was: Rail, state: Game) -> Text {
  gone = name_list(only_in(was, state.rail))
  prose.wrap("You take {gone} to the charity shop. {tell_pulls(state)}")
}

fn tell_trade(customer: Customer, was: Rail, state: Game) -> Text {
  gone = name_list(only_in(was, state.rail))
  [newcomer] = only_in(state.rail, was) else panic("a trade brings one hanger")
  sent = "{newcomer.name()}: {tell_shape(newcomer.shape)}"
  prose.wrap("The {customer.name} takes {gone}, and sends {sent}. {tell_pulls(state)}")
}

fn tell_pulls(state: Game) -> Text { "You have {state.pulls_left.with_noun("pull")} left." }

// Returns the hangers that are on `one`, and not on `other`.
fn only_in(one: Rail, other: Rail) -> List<Hanger> {
  one.hangers().filter(member => not other.hangers().has(member))
}

fn explain_mistake(mistake: Mistake) -> Text {
  match mistake {
    :blank => `Type "close" to end the week, or "help" for the commands.`
    :unknown_verb => `That's not a command. Type "help" for the list.`
    :unknown_garment(word) => "You own no \"{word}\". Type \"clothes\" for the list."
    :unknown_customer(word) => "No customer answers to \"{word}\". Type \"orders\" for the list."
    :misused(verb) => "Put it like this: {verb.usage}"
  }
}

fn explain_refusal(refusal: Refusal) -> Text {
  match refusal {
    :no_such_hanger(word) => "No hanger answers to \"{word}\"."
    :not_owned_yet(item) => "The {item.name} doesn't arrive until week {item.arrives}."
    :too_early_to_unhang(item) => "The {item.name} isn't on the rail."
    :tangled => "That hanger is in a clump. Untangle it first."
    :not_tangled => "That hanger isn't tangled."
    :beside_itself => "A hanger can't move next to itself, or its own clump."
    :no_open_order(customer) => "The {customer.name} has no order open."
    :unfit(offered, flaw, customer) =>
      "{offered.name()} is {tell_flaw(flaw)} for the {customer.name}."
    :too_few_pulls(0) => "You have no pulls left this week."
    :too_few_pulls(left) => "You have only {left.with_noun("pull")} left this week."
  }
}
