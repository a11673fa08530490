import ./sketch { rail_of }
import ./typing { keep_founders, reply_after, reply_to }

fn reply_on(drawing: Str, typed: Str) -> Text {
  var state = game.game_with(rail_of(drawing))
  reply_to(edit state, typed)
}

test "a chore says what it did" {
  expect reply_after(1, "give c a")
    .starts_with("You take Agnes and Clara to the charity shop. You have 1 pull left.\n B  D  E")
  expect reply_after(1, "hang tee on b").starts_with("The tee goes on Boris")
  expect reply_on("A BC", "untangle b")
    .starts_with("After some language, the clump comes apart. You have 2 pulls left.\n")
  expect reply_after(1, "{keep_founders};hang").ends_with("No hanger is free.")
}

test "giving a tangled hanger away names its whole clump" {
  expect reply_on("A BCD EF", "give clara")
    .starts_with("You take Boris, Clara and Dennis to the charity shop. You have 2 pulls left.\n")
}

test "hanging tells only of what has moved, warns of a fall, and shows a basket that has changed" {
  reply = reply_on("A:tee B:shirt", "hang flannel on b")
  expect reply.starts_with("The flannel goes on Boris, who is too narrow. It will fall.\n A  B\n")
  expect reply.ends_with("In the basket: blouse, shirt, cardigan, sweater and kilt.")
  expect reply_on("A:tee B", "hang tee on b").starts_with("The tee goes on Boris.\n A  B\n")
}

test "a command that only looks prints its own page, and changes nothing" {
  var state = Game.new(1)
  state.end_week()
  earlier = copy state
  expect respond(edit state, "look") == Reply { text: view.look(earlier) }
  expect respond(edit state, "orders") == Reply { text: order_book.all_orders(earlier) }
  expect respond(edit state, "clothes") == Reply { text: view.clothes(earlier) }
  expect respond(edit state, "drift") == Reply { text: drift.chart(earlier) }
  expect respond(edit state, "rules") == Reply { text: manual.rules() }
  expect respond(edit state, "help") == Reply { text: manual.help() }
  expect state.rail == earlier.rail and state.history == earlier.history and state.pulls_left == 3
}

test "the help shows how to put each command" {
  verb = each(command.Verb.all)
  expect reply_after(1, "help")
    .lines()
    .any(line => line.starts_with(verb.usage) and line.ends_with(verb.purpose))
}

test "the rules explain the roster's warnings" {
  expect reply_after(1, "rules").contains(each(`"crowded"`, `"may tangle"`))
}

test "a line that's refused says why" {
  expect reply_after(1, "give z") == `No hanger answers to "z".`
  expect reply_after(1, "give a b;give c d") == "You have only 1 pull left this week."
  expect reply_after(1, "hang gown on a") == "The gown doesn't arrive until week 16."
  expect reply_after(1, "move a") == "Put it like this: move H... before|after H"
  expect reply_after(1, "give a b c;give d") == "You have no pulls left this week."
  expect reply_after(1, "unhang gown") == "The gown isn't on the rail."
  expect reply_after(1, "unhang sock") == `You own no "sock". Type "clothes" for the list.`
  expect reply_on("A BC", "hang tee on c") == "That hanger is in a clump. Untangle it first."
  expect reply_on("A BC", "untangle a") == "That hanger isn't tangled."
  expect reply_on("A BC", "move b after c")
    == "A hanger can't move next to itself, or its own clump."
  expect reply_after(1, "give \u{1b}[2J") == "The wardrobe only understands plain letters."
}

test "closing the door says where the last of the laundry went" {
  expect reply_after(1, "hang;keep m;release m;close")
    .starts_with("Out of habit, you hang the kilt on Mabel.\n")
  expect reply_on("A B:tee C", "close")
    .starts_with("Out of habit, you hang the kilt on Agnes and the sweater on Clara.\n")
  expect reply_after(1, "hang;close").starts_with("--- Week 1, in the dark ---\n")
}

test "what's unhung stays in the basket through hang and close, for that week alone" {
  typed = "hang;unhang cardigan;unhang sweater;hang"
  expect reply_after(1, "hang;unhang cardigan")
    .ends_with("|#|\nIn the basket: cardigan (set aside).")
  expect reply_after(1, typed)
    .ends_with("In the basket: cardigan (set aside) and sweater (set aside).")

  page = reply_after(1, "{typed};close")
  expect page.starts_with("--- Week 1, in the dark ---\n* Clara and Dennis had Percy")
  expect page.contains("a clump.\n* You left the cardigan and sweater in the basket.\n\n")
  expect page.contains("5 of 7 garments stayed up, and the week scores 5.")
  expect page.contains("Ida         40     10    10  gets the cardigan\n")
  expect page.contains("In the basket: tee, shirt, flannel, cardigan and sweater.")
}

test "unhanging what's in the basket, even twice, shows the picture and the basket" {
  reply = reply_after(1, each("unhang kilt", "unhang kilt;unhang kilt"))
  expect reply == """
    {view.picture(Game.new(1).rail)}
    In the basket: tee, blouse, shirt, flannel, cardigan, sweater and kilt (set
    aside).
    """
  expect reply_after(1, "unhang kilt;clothes") == reply_after(1, "clothes")
}

test "hanging by hand ends the setting aside, unless it's refused" {
  page =
    reply_after(1, "unhang kilt;unhang kilt;unhang tee;hang tee on z;hang kilt on a;keep a;look")
  expect page.contains("gets the kilt") and not page.contains("gets the tee")
  expect page.contains(
    "basket: tee (set aside), blouse, shirt, flannel, cardigan, sweater and\nkilt."
  )
}

test "what's set aside is told apart from what lacks a hanger, in the basket's order" {
  typed = "keep a b c d e f g h i j k;unhang kilt;unhang tee;hang"
  expect reply_after(1, typed).ends_with("shirt, flannel and kilt (set aside).\nNo hanger is free.")
  expect reply_after(1, "{typed};close").contains("""
    * For want of hangers, the blouse, shirt and flannel lay on a chair.
    * You left the tee and kilt in the basket.

    2 of 7 garments stayed up, and the week scores 2.
    """)
}

test "the help and the rules tell of setting aside" {
  expect reply_after(1, each("help", "rules")).contains(" aside")
}

test "the sixteenth close ends the game" {
  var state = Game.new(1)
  for week in 1..=16 {
    reply = respond(edit state, "close")
    expect reply.is_last == (week == 16)
    expect reply.text.contains(if week == 16 { "Final score" } else { "Week {week + 1} of 16" })
  }
}

test "every page fits in 80 columns, all through a game" {
  var state = Game.new(each(0..5))
  var pages: List<Text> = [manual.introduction(Int.min_value())]
  while not state.is_over() {
    for line in ["help", "rules", "hang", "look", "clothes", "orders", "drift", "close"] {
      pages.push(respond(edit state, line).text)
    }
  }

  for line in pages.join("\n").lines() { expect line.size <= 80 }
}

test "any line gets an answer" (verb: command.Verb?, rest: Text) {
  var state = Game.new(1)
  expect not respond(edit state, "{verb?.name else ""} {rest}").text.is_blank()
}
