fn reply_after(lines: [Str]) -> Text {
  var state = Game.new(1), text = ""
  for line in lines { text = respond(edit state, line).text }
  text
}

test "a chore says what it did" {
  expect reply_after(["give c a"])
    .starts_with("You take Agnes and Clara to the charity shop. You have 1 pull left.\n B  D  E")
  expect reply_after(["hang tee on b"]).starts_with("The tee goes on Boris")
  expect reply_after(["keep a b c d e f g h i j k l m", "hang"]).ends_with("No hanger is free.")
}

test "a line that's refused says why" {
  expect reply_after(["give z"]) == `No hanger answers to "z".`
  expect reply_after(["give a b", "give c d"]) == "You have only 1 pull left this week."
  expect reply_after(["hang gown on a"]) == "The gown doesn't arrive until week 16."
  expect reply_after(["move a"]) == "Put it like this: move H... before|after H"
  expect reply_after(["give \u{1b}[2J"]) == "The wardrobe only understands plain letters."
}

test "closing the door says where the last of the laundry went" {
  expect reply_after(["hang", "unhang kilt", "close"])
    .starts_with("Out of habit, you hang the kilt on Mabel.\n")
  expect reply_after(["hang", "close"]).starts_with("--- Week 1, in the dark ---\n")
}

test "the sixteenth close ends the game" {
  var state = Game.new(1)
  for week in 1..=16 {
    reply = respond(edit state, "close")
    expect reply.is_last == (week == 16)
    expect reply.text.contains(if week == 16 { "Final score" } else { "Week {week + 1} of 16" })
  }
}

test "every page fits in 80 columns, all through a game" {
  var state = Game.new(each(0..5))
  var pages: List<Text> = [manual.introduction(Int.min_value())]
  while not state.is_over() {
    for line in ["help", "rules", "hang", "look", "clothes", "drift", "close"] {
      pages.push(respond(edit state, line).text)
    }
  }

  for line in pages.join("\n").lines() { expect line.size <= 80 }
}

test "any line gets an answer" (verb: command.Verb?, rest: Text) {
  expect not reply_after(["{verb?.name else ""} {rest}"]).is_blank()
}
