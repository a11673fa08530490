// Reads the roster as the player does, and holds it to what closing the door then brings.
import random
import ./game { Game }
import ./garment { Garment }
import ./night { Night }
import ./playthrough
import ./typing { founders, reply_after, reply_to }
import ./wording

data Entry { name: Text, notes: List<Text> }

fn roster_in(page: Str) -> List<Entry> {
  (_, some(below)) = page.cut_text("Stiff  Hook\n") else panic("the page has no roster")
  var entries = List<Entry>()
  for line in below.lines() {
    if line.is_empty() { break }
    words = line.words().list()
    notes = words[4..].join(" ").split_text(", ").map(note => "{note}")
    entries.push(Entry { name: words[0], notes: notes.filter(note => not note.is_empty()) })
  }

  entries
}

// Returns the roster that the last of these lines prints, without the measures.
fn roster_after(seed: Int, typed: Str) -> Text {
  roster_in(reply_after(seed, typed))
    .map(entry => "{entry.name} [{entry.notes.join(", ")}]")
    .join("\n")
}

test "the roster foresees that habit will part a pair and stretch a knit" {
  typed = "keep g j;move g j before a;hang;move h after j;give c d e;close"
  expect roster_after(1, typed) == """
    Gladys [ribbon]
    Norris [gets the shirt]
    Jasper [ribbon]
    Horace [flannel]
    Agnes []
    Boris [tee]
    Fergus []
    Ida [sweater]
    Kitty [gets the cardigan, WILL FALL: too wide]
    Lionel [blouse]
    Mabel [gets the kilt]
    """
}

fn names_with(roster: [Entry], note: Str) -> Set<Text> {
  Set.of(roster.filter(entry => entry.notes.has(note)).map(entry => entry.name))
}

fn may_tangle_after(seed: Int, typed: Str) -> List<Text> {
  roster_after(seed, typed)
    .lines()
    .filter(line => line.contains("may tangle"))
    .map(line => "{line}")
}

test "the roster warns of a row of three, but not of a pair" {
  expect may_tangle_after(1, "hang;move g after c;move h after a;look") == [
    "Dennis [may breed, may tangle]",
    "Edith [may breed, may tangle]",
    "Fergus [may breed, may tangle]",
  ]
}

test "with room for one young, the roster only warns of the row of four that habit will leave" {
  expect may_tangle_after(336, "keep {founders};close;release {founders};look") == [
    "Rufus [in Rufus's clump of 2, may tangle]",
    "Boris [in Rufus's clump of 2, may tangle]",
    "Queenie [may breed, may tangle]",
    "Clara [may breed, may tangle]",
  ]
}

// Returns the rest of the note that begins this way.
fn Entry.note_after(self, prefix: Str) -> Text? {
  note = try @notes.first_where(note => note.starts_with(prefix))
  note.trim_prefix(prefix)
}

// Returns the garment that the hanger holds or gets.
fn Entry.garment(self) -> Text? {
  @note_after("gets the ") else @notes.first_where(note => Garment.from_name(note) is not none)
}

// Habit hangs just what the roster says that it will, and just the marked garments fall.
fn check_clothes(roster: [Entry], state: Game) {
  var closed = copy state
  page = reply_to(edit closed, "close").replace("\n", " ")
  hung = roster.filter_map(entry => "the {try entry.note_after("gets the ")} on {entry.name}")
  (opening, _) = page.cut_text("--- Week")
  expect hung.all(hanging => opening.contains(hanging)) and opening.count(" on ") == hung.size

  marked = roster.filter_map(
    entry => "{entry.name} {entry.garment() else "nothing"} {try entry.note_after("WILL FALL: ")}"
  )
  expect marked == closed.latest_week().night.falls
    .map(fall => "{fall.hanger.name()} {fall.garment.name} {wording.tell_flaw(fall.flaw)}")
}

fn night_with_luck(state: Game, luck: Int) -> Night {
  var closed = copy state
  game.change_luck(edit closed, luck)
  closed.end_week()
  closed.latest_week().night
}

// Those that "may breed" are just those that do, with one luck or another. None snags unwarned.
fn check_births_and_snags(roster: [Entry], state: Game) {
  promised = names_with(roster, "may breed")
  warned = names_with(roster, "crowded").union(names_with(roster, "may tangle"))
  safe = Set.of(roster.map(entry => entry.name)).difference(warned)
  var parents = Set<Text>()
  for luck in 0..1000 {
    dark = night_with_luck(state, luck)
    expect dark.clumps.all(clump => clump.all(member => not safe.has(member.name())))
    for birth in dark.births {
      parents.add(birth.left.name())
      parents.add(birth.right.name())
    }

    if luck >= 4 and parents.has_all(promised) { break }
  }

  expect parents == promised
}

fn check_crowds(roster: [Entry]) {
  for row in roster.split_where(entry => entry.garment() is not none) {
    for entry in row { expect entry.notes.has("crowded") == (row.size >= 5) }
  }
}

test "the roster describes the night that closing the door would bring" (
  seed: Int,
  typing_seed: Int,
) {
  var state = each(Game.new(seed), game.well_bred(seed)), rng = random.new(typing_seed)
  while not state.is_over() {
    line = playthrough.random_line(edit rng)
    if line == "close" {
      roster = roster_in(reply_to(edit state, "look"))
      check_births_and_snags(roster, state)
      check_clothes(roster, state)
      check_crowds(roster)
    }

    _ = reply_to(edit state, line)
  }
}
