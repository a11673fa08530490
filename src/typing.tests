// Helpers that type commands as the player does. `typed` has a semicolon between its lines, as in
// "hang;give c;close".
import ./game { Game }
import ./session

pub const founders = "a b c d e f g h i j k l m"
pub const keep_founders = "keep {founders}"

pub fn replies_to(edit state: Game, typed: Str) -> List<Text> {
  typed.split(';').map(line => session.respond(edit state, line).text)
}

// Returns the reply to the last line.
pub fn reply_to(edit state: Game, typed: Str) -> Text {
  replies_to(edit state, typed).last() else panic("there's always a line, even if it's blank")
}

// The same, in a new game.
pub fn reply_after(seed: Int, typed: Str) -> Text {
  var state = Game.new(seed)
  reply_to(edit state, typed)
}
