// What the player sees of the wardrobe while the door is open: the pages of `look` and `clothes`.
import unicode
import ./game { Game }
import ./garment { Garment }
import ./order_book
import ./outlook { Outlook }
import ./prose
import ./rail { Place, Rail }
import ./wording { tell_flaw, tell_needs }

// Each hanger is three columns wide, so a full rail fits an ordinary terminal.
fn shoulders(place: Place) -> Text {
  match place {
    :bare(only) => if only.has_ribbon { `/*\` } else { `/_\` }
    :dressed(_, _) => `/#\`
    :clump(members) => "/" + "X".repeat(3 * members.size - 2) + `\`
  }
}

fn hem(place: Place) -> Text {
  if place is :dressed(_, _) { "|#|" } else { "   ".repeat(place.hangers().size) }
}

pub fn picture(wardrobe: Rail) -> Text {
  herd = wardrobe.hangers()
  rows = [
    herd.map(member => " {member.initial()} ").join(""),
    "=?=".repeat(herd.size).pad_end(3 * rail.capacity, '='),
    wardrobe.places.map(place => shoulders(place)).join(""),
    wardrobe.places.map(place => hem(place)).join(""),
  ]
  rows.map(row => "{row.trim_end()}").join("\n").trim_end()
}

// Says what a place holds, and what tonight may bring for it.
fn notes_on(tonight: Outlook) -> List<Text> {
  var notes = List<Text>()
  match tonight.place {
    :dressed(_, worn) => notes.push(worn.name)
    :clump(members) => notes.push("in {members[0].name()}'s clump of {members.size}")
    :bare(_) => if tonight.gets is some(item) { notes.push("gets the {item.name}") }
  }

  if tonight.fall is some(fall) { notes.push("WILL FALL: {tell_flaw(fall.flaw)}") }
  if tonight.may_breed { notes.push("may breed") }
  if tonight.is_crowded { notes.push("crowded") }
  if tonight.may_become_crowded { notes.push("may tangle") }
  notes
}

fn roster(outlooks: [Outlook]) -> Text {
  var rows: List<List<Text>> = [["Hanger", "Width", "Stiff", "Hook"]]
  for tonight in outlooks {
    for member in tonight.place.hangers() {
      var notes = notes_on(tonight)
      if member.has_ribbon { notes.insert(0, "ribbon") }
      build = member.shape
      rows.push([
        member.name(),
        "{build.width}",
        "{build.stiffness}",
        "{build.hook}",
        notes.join(", "),
      ])
    }
  }

  unicode.format_table(rows, [:left, :right, :right, :right])
}

pub fn basket(state: Game) -> Text {
  labels = state.basket().map(item => {
    if state.set_aside.has(item) { "{item.name} (set aside)" } else { "{item.name}" }
  })

  if labels.is_empty() { return "The basket is empty." }
  prose.wrap("In the basket: {prose.list(labels)}.")
}

// Announces any garment that's new this week, and the next one, so there's time to breed for it.
fn forecast(week: Int) -> Text {
  var news = List<Text>()
  for item in Garment.all {
    if week > 1 and item.arrives == week { news.push("The {item.name} has arrived.") }
  }

  if Garment.all.filter(item => item.arrives > week).min_by(item => item.arrives) is some(next) {
    news.push(
      "In week {next.arrives} comes the {next.name}, which needs {tell_needs(next.needs())}."
    )
  } else {
    news.push(
      "The wedding is in a week. Hang the gown yourself, since habit won't turn "
        + `another garment off its hanger. Type "clothes" to see who suits it.`
    )
  }

  prose.wrap(news.join(" "))
}

// All that `look` prints. It also opens each week, and answers a sort.
pub fn look(state: Game) -> Text {
  status = [
    "Week {state.week()} of {game.last_week}",
    "{state.rail.hangers().size} of {rail.capacity} hangers",
    "{state.pulls_left.with_noun("pull")} left",
    "score {state.score()}",
  ]
  news = [forecast(state.week())] + order_book.open_orders(state)
  """
    {status.join(" | ")}

    {picture(state.rail)}

    {roster(state.tonight())}
    {basket(state)}
    {news.join("\n")}
    """
}

fn whereabouts(state: Game, item: Garment) -> Text {
  if item.arrives > state.week() { return "week {item.arrives}" }
  place = state.rail.places.first_where(place => place.garment() == item) else return "basket"
  "on {place.hangers()[0].name()}"
}

pub fn clothes(state: Game) -> Text {
  var rows: List<List<Text>> = [["Garment", "Width", "Stiff", "Hook", "Where", "Suited by"]]
  for item in Garment.all {
    suitors = state.rail.hangers().filter(member => item.flaw_in(member.shape) is none)
    initials = suitors.map(member => "{member.initial()}").sorted().join("")
    rows.push([
      if item.is_knit() { "{item.name} (knit)" } else { "{item.name}" },
      "{item.narrowest}-{item.widest}",
      "{item.stiffness}+",
      "{item.hook}+",
      whereabouts(state, item),
      if suitors.is_empty() { "none yet" } else { initials },
    ])
  }

  unicode.format_table(rows, [:left, :right, :right, :right]).trim_end()
}
