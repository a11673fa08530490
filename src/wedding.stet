// The page that ends the game.
import ./game { Game }
import ./orders { Customer }
import ./prose

fn title(score: Int) -> Str {
  if score >= 185 { return "Grand Breeder of the Rail" }
  if score >= 150 { return "Hanger Whisperer" }
  if score >= 120 { return "Competent Adult" }
  if score >= 95 { return "Tenant of the Herd" }
  "Keeper of the Floordrobe"
}

pub fn ending(state: Game) -> Text {
  require state.is_over()

  wedding = if state.history.any(week => week.stayed_up.has(:gown)) {
    "The gown hangs without a crease. Nobody at the wedding will know what it took."
  } else {
    "The gown spent the week in a heap. You tell the guests that it's crushed silk."
  }

  filled = Customer.all.count(customer => state.status_of(customer) is :filled)
  falls = state.history.flat_map(week => week.night.falls)
  tallies = [
    state.history.sum(week => week.night.births.size).with_noun("birth"),
    falls.size.with_noun("fall"),
    falls.count(fall => fall.is_stretch()).with_noun("stretching"),
  ]
  """
    --- The wedding ---
    {wedding}
    Your wardrobe saw {prose.list(tallies)}.
    You filled {filled} of {Customer.all.size} orders.
    Final score: {state.score()}. Your title: {title(state.score())}.
    """
}
