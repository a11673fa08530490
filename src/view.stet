// What the player sees while the door is open.
import unicode
import ./game { Game }
import ./garment { Flaw, Garment }
import ./outlook { Outlook }
import ./prose
import ./rail { Place, Rail }

pub table describe(flaw: Flaw) -> Str {
  :too_wide      => "too wide"
  :too_narrow    => "too narrow"
  :too_limp      => "too limp"
  :hook_too_open => "too open in the hook"
}

// Each hanger is three columns wide, so a full rail fits an ordinary terminal.
fn shoulders(place: Place) -> Text {
  match place {
    :bare(only) => if only.has_ribbon { `/*\` } else { `/_\` }
    :dressed(_, _) => `/#\`
    :clump(members) => "/" + "X".repeat(3 * members.size - 2) + `\`
  }
}

fn hem(place: Place) -> Text {
  if place is :dressed(_, _) { "|#|" } else { "   ".repeat(place.hangers().size) }
}

pub fn picture(wardrobe: Rail) -> Text {
  herd = wardrobe.hangers()
  rows = [
    herd.map(member => " {member.initial()} ").join(""),
    "=?=".repeat(herd.size).pad_end(3 * rail.capacity, '='),
    wardrobe.places.map(place => shoulders(place)).join(""),
    wardrobe.places.map(place => hem(place)).join(""),
  ]
  rows.map(row => "{row.trim_end()}").join("\n").trim_end()
}

// Says what a place holds, and what tonight may bring for it.
fn notes_on(tonight: Outlook) -> List<Text> {
  var notes = List<Text>()
  match tonight.place {
    :dressed(_, worn) => notes.push(worn.name)
    :clump(members) => notes.push("in {members[0].name()}'s clump of {members.size}")
    :bare(_) => if tonight.gets is some(item) { notes.push("gets the {item.name}") }
  }

  if tonight.fall is some(fall) { notes.push("WILL FALL: {describe(fall.flaw)}") }
  if tonight.may_breed { notes.push("may breed") }
  if tonight.is_crowded { notes.push("crowded") }
  if tonight.may_become_crowded { notes.push("may tangle") }
  notes
}

fn roster(outlooks: [Outlook]) -> Text {
  var rows: List<List<Text>> = [["Hanger", "Width", "Stiff", "Hook"]]
  for tonight in outlooks {
    for member in tonight.place.hangers() {
      var notes = notes_on(tonight)
      if member.has_ribbon { notes.insert(0, "ribbon") }
      build = member.shape
      rows.push([
        member.name(),
        "{build.width}",
        "{build.stiffness}",
        "{build.hook}",
        notes.join(", "),
      ])
    }
  }

  unicode.format_table(rows, [:left, :right, :right, :right])
}

pub fn basket(state: Game) -> Text {
  labels = state.basket().map(item => {
    if state.set_aside.has(item) { "{item.name} (set aside)" } else { "{item.name}" }
  })

  if labels.is_empty() { return "The basket is empty." }
  prose.wrap("In the basket: {prose.list(labels)}.")
}

pub fn look(state: Game) -> Text {
  status = [
    "Week {state.week()} of {game.last_week}",
    "{state.rail.hangers().size} of {rail.capacity} hangers",
    "{state.pulls_left.with_noun("pull")} left",
    "score {state.score()}",
  ]
  """
    {status.join(" | ")}

    {picture(state.rail)}

    {roster(state.tonight())}
    {basket(state)}
    """
}

fn whereabouts(state: Game, item: Garment) -> Text {
  if item.arrives > state.week() { return "week {item.arrives}" }
  place = state.rail.places.first_where(place => place.garment() == item) else return "basket"
  "on {place.hangers()[0].name()}"
}

pub fn clothes(state: Game) -> Text {
  var rows: List<List<Text>> = [["Garment", "Width", "Stiff", "Hook", "Where", "Suited by"]]
  for item in Garment.all {
    suitors = state.rail.hangers().filter(member => item.flaw_in(member.shape) is none)
    initials = suitors.map(member => "{member.initial()}").sorted().join("")
    rows.push([
      if item.is_knit() { "{item.name} (knit)" } else { "{item.name}" },
      "{item.narrowest}-{item.widest}",
      "{item.stiffness}+",
      "{item.hook}+",
      whereabouts(state, item),
      if suitors.is_empty() { "none yet" } else { initials },
    ])
  }

  unicode.format_table(rows, [:left, :right, :right, :right]).trim_end()
}
