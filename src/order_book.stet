// What the player reads of the customers' orders.
import ./command { Verb }
import ./game { Game }
import ./garment { Needs }
import ./orders { Customer }
import ./prose
import ./rail { Place }
import ./wording { tell_needs, tell_shape }

fn tell_order(state: Game, customer: Customer) -> Text {
  "The {customer.name} wants {tell_needs(customer.needs(state.founders))}"
}

// Names the hangers here that fit. A trade takes a whole clump, so a tangled one comes with a note.
fn tell_fitting(place: Place, needs: Needs) -> List<Text> {
  note = if place is :clump(members) { " (clump of {members.size})" } else { "" }
  fitting = place.hangers().filter(member => needs.flaw_in(member.shape) is none)
  fitting.map(member => "{member.name()}{note}")
}

// Returns a paragraph for each order that can be filled this week.
pub fn open_orders(state: Game) -> List<Text> {
  Customer.all.filter(customer => state.status_of(customer) is :open).map(customer => {
    needs = customer.needs(state.founders)
    fitting = state.rail.places.flat_map(place => tell_fitting(place, needs))
    var sentences: List<Text> = ["{tell_order(state, customer)} by week {customer.closes}."]
    if not fitting.is_empty() { sentences.push("{prose.list(fitting)} would do.") }
    sentences.push(`See "orders".`)
    prose.wrap(sentences.join(" "))
  })
}

// All that `orders` prints.
pub fn all_orders(state: Game) -> Text {
  var lines = List<Text>()
  for customer in Customer.all {
    weeks = "Weeks {customer.opens}-{customer.closes}"
    lines.push("{weeks}, {state.status_of(customer).name}: {tell_order(state, customer)}.")
    lines.push("  It pays {customer.points} points and a hanger of {tell_shape(customer.sends)}.")
  }

  lines.push("To fill one: {Verb.trade.usage}")
  lines.join("\n")
}
