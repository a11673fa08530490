// Answers each line that the player types.
import ./command { Command, Mistake }
import ./drift
import ./game { Chore, Game, Refusal }
import ./hanger { Hanger }
import ./manual
import ./night
import ./prose
import ./rail { Place }
import ./report
import ./view

pub data Reply { text: Text, is_last: Bool = false }

pub fn open_door(state: Game) -> Text {
  var parts: List<Text> = [view.look(state), report.forecast(state.week())]
  parts.append(report.open_orders(state))
  parts.join("\n")
}

pub fn respond(edit state: Game, line: Str) -> Reply {
  require not state.is_over()

  // A line changes nothing unless it's a chore that's accepted, or it closes the door.
  claim identical(state, old state) or any obey(_, order) returned _ { order is :chore(_) | :close }

  // Replies repeat the player's words, so those mustn't hold anything that steers a terminal.
  if not line.bytes.all(byte => byte is ' '..='~' | '\t') {
    return Reply { text: "The wardrobe only understands plain letters." }
  }

  obey(edit state, command.parse(line)) catch problem {
    match problem {
      Mistake(mistake) => Reply { text: explain_mistake(mistake) }
      Refusal(refusal) => Reply { text: explain_refusal(refusal) }
    }
  }
}

fn obey(edit state: Game, order: Command) -> Reply {
  claim if fails or order is not :chore(_) | :close { identical(state, old state) }

  match order {
    :chore(chore) => {
      earlier = copy state
      state.perform(chore)
      Reply { text: confirm(chore, earlier, state) }
    }
    :close => close_door(edit state)
    :look => Reply { text: open_door(state) }
    :clothes => Reply { text: view.clothes(state) }
    :orders => Reply { text: report.all_orders(state) }
    :drift => Reply { text: drift.chart(state) }
    :rules => Reply { text: manual.rules() }
    :help => Reply { text: manual.help() }
    :quit => Reply { text: "You walk away. Behind you, something jingles.", is_last: true }
  }
}

fn close_door(edit state: Game) -> Reply {
  state.end_week()
  var pages = List<Text>()
  if report.habit(state) is some(sentence) { pages.push(sentence) }
  pages.push(report.weekly(state))
  pages.push(if state.is_over() { report.ending(state) } else { open_door(state) })
  Reply { text: pages.join("\n\n"), is_last: state.is_over() }
}

// Says what a chore did, by comparing the game before and after it.
fn confirm(chore: Chore, earlier: Game, state: Game) -> Text {
  var lines = List<Text>()
  pulls = "You have {state.pulls_left.with_noun("pull")} left."
  match chore {
    :hang_laundry | :hang(_, _) => {
      changed = state.rail.places.filter(place => not earlier.rail.places.has(place))
      lines = changed.filter_map(place => tell_hanging(place))
    }
    :sort(_) => return open_door(state)
    :give(_) => {
      gone = report.name_list(only_in(earlier, state))
      lines.push(prose.wrap("You take {gone} to the charity shop. {pulls}"))
    }
    :trade(_, customer) => {
      gone = report.name_list(only_in(earlier, state))
      [newcomer] = only_in(state, earlier) else panic("a trade brings one hanger")
      sent = "{newcomer.name()}: {report.tell_shape(newcomer.shape)}"
      lines.push(prose.wrap("The {customer.name} takes {gone}, and sends {sent}. {pulls}"))
    }
    :untangle(_) => lines.push("After some language, the clump comes apart. {pulls}")
    :unhang(_) | :keep(_) | :release(_) | :move(_, _, _) => {}
  }

  lines.push(view.picture(state.rail))
  if chore is :hang_laundry | :unhang(_) or state.basket() != earlier.basket() {
    lines.push(view.basket(state))
  }

  if chore is :hang_laundry and not state.laundry().is_empty() { lines.push("No hanger is free.") }
  lines.join("\n")
}

// Returns the hangers that are on the rail in `one`, and not in `other`.
fn only_in(one: Game, other: Game) -> List<Hanger> {
  one.rail.hangers().filter(member => not other.rail.hangers().has(member))
}

fn tell_hanging(place: Place) -> Text? {
  :dressed(holder, worn) = place else return none
  hung = "The {worn.name} goes on {holder.name()}"
  fall = night.fall_from(place) else return "{hung}."
  "{hung}, who is {view.describe(fall.flaw)}. It will fall."
}

fn explain_mistake(mistake: Mistake) -> Text {
  match mistake {
    :blank => `Type "close" to end the week, or "help" for the commands.`
    :unknown_verb => `That's not a command. Type "help" for the list.`
    :unknown_garment(word) => "You own no \"{word}\". Type \"clothes\" for the list."
    :unknown_customer(word) => "No customer answers to \"{word}\". Type \"orders\" for the list."
    :misused(verb) => "Put it like this: {verb.usage}"
  }
}

fn explain_refusal(refusal: Refusal) -> Text {
  match refusal {
    :no_such_hanger(word) => "No hanger answers to \"{word}\"."
    :not_owned_yet(item) => "The {item.name} doesn't arrive until week {item.arrives}."
    :not_hanging(item) => "The {item.name} isn't on the rail."
    :tangled => "That hanger is in a clump. Untangle it first."
    :not_tangled => "That hanger isn't tangled."
    :beside_itself => "A hanger can't move next to itself, or its own clump."
    :no_open_order(customer) => "The {customer.name} has no order open."
    :unfit(offered, flaw, customer) =>
      "{offered.name()} is {view.describe(flaw)} for the {customer.name}."
    :too_few_pulls(0) => "You have no pulls left this week."
    :too_few_pulls(left) => "You have only {left.with_noun("pull")} left this week."
  }
}
