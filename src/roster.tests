// Reads the roster as the player does, and holds it to what closing the door then brings.
import ./game { Game }
import ./session

data Entry { name: Text, notes: List<Text> }

fn roster_in(page: Str) -> List<Entry> {
  (_, some(below)) = page.cut_text("Stiff  Hook\n") else panic("the page has no roster")
  var entries = List<Entry>()
  for line in below.lines() {
    if line.is_empty() { break }
    words = line.words().list()
    notes = words[4..].join(" ").split_text(", ").map(note => "{note}")
    entries.push(Entry { name: words[0], notes: notes.filter(note => not note.is_empty()) })
  }

  entries
}

// Returns the roster that the last of these lines prints, without the measures.
fn roster_after(seed: Int, lines: [Str]) -> Text {
  var state = Game.new(seed), page = ""
  for line in lines { page = session.respond(edit state, line).text }
  roster_in(page).map(entry => "{entry.name} [{entry.notes.join(", ")}]").join("\n")
}

test "the roster foresees that habit will part a pair and stretch a knit" {
  typed = ["keep g j", "move g j before a", "hang", "move h after j", "give c d e", "close"]
  expect roster_after(1, typed) == """
    Gladys [ribbon]
    Norris [gets the shirt]
    Jasper [ribbon]
    Horace [flannel]
    Agnes []
    Boris [tee]
    Fergus []
    Ida [sweater]
    Kitty [gets the cardigan, WILL FALL: too wide]
    Lionel [blouse]
    Mabel [gets the kilt]
    """
}
