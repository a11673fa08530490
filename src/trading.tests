// Orders and trades, as the player sees them.
import ./game { Game }
import ./typing { keep_founders, replies_to, reply_after }

fn in_week(week: Int) -> Text { "close;".repeat(week - 1) }

test "orders lists what each customer wants and pays" {
  expect reply_after(1, "orders") == """
    Weeks 2-5, coming: The school wants width 46-48, stiffness 8 and hook 8.
      It pays 4 points and a hanger of width 42, stiffness 16, hook 5.
    Weeks 5-8, coming: The hotel wants width 37-39, stiffness 10 and hook 10.
      It pays 6 points and a hanger of width 42, stiffness 5, hook 16.
    Weeks 8-11, coming: The theater wants width 41-43, stiffness 12 and hook 12.
      It pays 8 points and a hanger of width 47, stiffness 17, hook 13.
    Weeks 11-14, coming: The museum wants width 41-43, stiffness 14 and hook 14.
      It pays 12 points and a hanger of width 37, stiffness 14, hook 17.
    To fill one: trade H with CUSTOMER
    """
}

test "an order keeps to its founder's width, whatever becomes of the founder" {
  expect reply_after(1, "give a b;move d before c;orders") == reply_after(1, "orders")
}

fn statuses_after(seed: Int, typed: Str) -> Text {
  headings = reply_after(seed, "{typed};orders").lines().filter(line => line.starts_with("Weeks"))
  headings.map(line => "{line.words().list()[2].trim_suffix(":")}").join(" ")
}

fn statuses_in(week: Int) -> Text { statuses_after(1, in_week(week)) }

test statuses_in {
  1  => "coming coming coming coming"
  2  => "open coming coming coming"
  4  => "open coming coming coming"
  5  => "open open coming coming"
  6  => "missed open coming coming"
  7  => "missed open coming coming"
  8  => "missed open open coming"
  9  => "missed missed open coming"
  10 => "missed missed open coming"
  11 => "missed missed open open"
  12 => "missed missed missed open"
  14 => "missed missed missed open"
  15 => "missed missed missed missed"
}

test "each open order follows the forecast, with the hangers that would do" {
  expect reply_after(2, "{in_week(5)}look").ends_with("""
    In week 7 comes the raincoat, which needs width 40-48, stiffness 10 and hook
    12.
    The school wants width 38-40, stiffness 8 and hook 8 by week 5. Gladys, Ida
    and Kitty would do. See "orders".
    The hotel wants width 43-45, stiffness 10 and hook 10 by week 8. Fergus would
    do. See "orders".
    """)
  expect not reply_after(2, "{in_week(each(1, 15))}look").contains("wants")
}

test "those that would do are named in rail order, even if they're dressed or tangled" {
  page = reply_after(19, "keep a b c d e;close;hang;move m before k;look")
  expect page.contains("Edith      38     13    11  ribbon, in Dennis's clump of 3")
  expect page.ends_with("""
    by week 5. Edith (clump
    of 3), Mabel, Kitty and Lionel would do. See "orders".
    """)
}

test "a tangled hanger that would do is followed by the size of its clump" {
  typed = "{keep_founders};close;close;close"
  expect reply_after(3, typed).ends_with("""
    The school wants width 37-39, stiffness 8 and hook 8 by week 5. Kitty (clump
    of 2), Sybil (clump of 2), Norris and Mabel would do. See "orders".
    """)
  expect reply_after(3, "{typed};trade kitty with school")
    .starts_with("The school takes Kitty and Sybil, and sends")
}

test "a clump's note outlasts a sort, and goes when it's untangled" {
  typed = "{keep_founders};close;close;close;sort stiffness"
  expect reply_after(3, typed).ends_with(
    "Kitty (clump\nof 2), Sybil (clump of 2), Norris and Mabel would do. See \"orders\"."
  )
  expect reply_after(3, "{typed};untangle sybil;look")
    .ends_with("by week 5. Kitty, Sybil,\nNorris and Mabel would do. See \"orders\".")
}

test "if no hanger would do, the paragraph only says what's wanted" {
  expect reply_after(1, "close")
    .ends_with("\nThe school wants width 46-48, stiffness 8 and hook 8 by week 5. See \"orders\".")
}

test "a trade swaps the hanger for the customer's, and puts its garment in the basket" {
  expect reply_after(6, "close;trade Edith with School").lines() == [
    "The school takes Edith, and sends Queenie: width 42, stiffness 16, hook 5. You",
    "have 2 pulls left.",
    ` A  B  P  C  O  D  Q  F  G  N  H  I  J  K  L  M`,
    `=?==?==?==?==?==?==?==?==?==?==?==?==?==?==?==?===============================`,
    `/_\/_\/XXXX\/_\/_\/_\/_\/_\/_\/_\/_\/#\/#\/#\/#\`,
    `                                    |#||#||#||#|`,
    "In the basket: tee, blouse and cardigan.",
  ]
}

test "an order that's filled is no longer open, that week or later" {
  typed = "close;trade e with school;{"close;".repeat(each(0, 1))}"
  expect reply_after(6, "{typed}trade l with school") == "The school has no order open."
  expect not reply_after(6, "{typed}look").contains("school")
  expect statuses_after(6, typed) == "filled coming coming coming"
  expect statuses_after(6, "{typed}{in_week(14)}").starts_with("filled missed missed missed")
}

test "the customer's hanger is like any other, even that night" {
  typed = "close;trade e with school"
  expect reply_after(6, "{typed};look").contains("Queenie     42     16     5  gets the tee\n")
  expect reply_after(6, "{typed};close").starts_with("Out of habit, you hang the tee on Queenie,")
  expect reply_after(6, "{typed};keep q;look").contains("16     5  ribbon, may breed, crowded\n")
}

test "a tangled hanger that fits takes its whole clump with it, fit or not" {
  typed = "keep a b c d e;close"
  expect reply_after(19, "{typed};trade d with school") == "Dennis is too limp for the school."
  expect reply_after(19, "{typed};trade e with school").lines() == [
    "The school takes Dennis, Norris and Edith, and sends Percy: width 42,",
    "stiffness 16, hook 5. You have 2 pulls left.",
    ` A  O  B  C  P  F  G  H  I  J  K  L  M`,
    `=?==?==?==?==?==?==?==?==?==?==?==?==?========================================`,
    `/XXXX\/*\/*\/_\/#\/_\/_\/#\/#\/_\/#\/#\`,
    `               |#|      |#||#|   |#||#|`,
  ]
}

test "a full rail can trade, and the newcomer gets the initial that was freed" {
  typed = "close;close;trade b with school"
  expect reply_after(6719, typed).starts_with("The school takes Boris, and sends Beryl: width 42,")
  expect reply_after(6719, "{typed};look").starts_with("Week 3 of 16 | 26 of 26 hangers |")
}

test "a customer doesn't send back the name that it took, and later names go on from there" {
  typed = "{keep_founders};close;close;give z;close;give z;close;trade olive with school"
  expect reply_after(21, typed).starts_with("The school takes Olive, and sends Otto: width 42,")
  expect reply_after(21, "{typed};keep olive") == `No hanger answers to "olive".`
  expect reply_after(21, "{typed};keep o;give z;close").contains("* Otto and Mabel had Zelda:")
}

test "a customer doesn't send back any name from the clump that it took" {
  // The next free name is Kitty, and a week later it's Sybil.
  typed = "{keep_founders};close;give d u;close;give t;close;{each("", "give q;close;")}"
  expect reply_after(1017, "{typed}trade sybil with school")
    .starts_with("The school takes Kitty and Sybil, and sends Keith: width 42,")
}

test "a newborn may get the name of a hanger that left that week" {
  expect reply_after(21, "{keep_founders};close;close;give z;close;give z;close;give olive;close")
    .contains("* Lionel and Mabel had Olive:")
}

test "a trade is refused for the first reason that applies" {
  expect reply_after(1, each("trade g", "trade g h with school", "trade z h with zoo"))
    == "Put it like this: trade H with CUSTOMER"
  expect reply_after(1, "trade z with zoo")
    == `No customer answers to "zoo". Type "orders" for the list.`
  expect reply_after(1, "trade z with hotel") == `No hanger answers to "z".`
  expect reply_after(1, "trade g with school") == "The school has no order open."
}

test "a flaw is told before the lack of a pull" {
  replies = ["g", "d", "o", "e", "a"].map(
    name => reply_after(601, "close;give b c i;trade {name} with school")
  )
  expect replies == [
    "Gladys is too wide for the school.",
    "Dennis is too narrow for the school.",
    "Olive is too limp for the school.",
    "Edith is too open in the hook for the school.",
    "You have no pulls left this week.",
  ]
}

test "an order's points count when the door closes, and in that week alone" {
  typed = "close;trade e with school"
  expect reply_after(6, "{typed};look").contains("| 2 pulls left | score 7\n")
  page = reply_after(6, "{typed};close")
  expect page.contains("""
    (hook 7, needs 8).
    * The school paid 4 points.

    6 of 7 garments stayed up, and the week scores 10.
    """)
  expect page.contains("| 3 pulls left | score 17\n")
  for week in 3..=16 {
    expect not reply_after(6, "{typed};{in_week(week - 1)}close").contains("school")
  }
}

test "two orders can be filled in the week that they share" {
  page = reply_after(2, "{in_week(5)}trade f with hotel;trade g with school;close")
  expect page.contains("""
    * Trevor lost hold of the rail, and dropped the blazer (hook 5, needs 10).
    * The school paid 4 points.
    * The hotel paid 6 points.

    5 of 8 garments stayed up, and the week scores 14.
    """)
}

test "a whole game, in which one order is missed and three are filled" {
  typed = "keep b d;move d after b;close;release d;keep n b;close;release b;keep s n;close;"
    + "release n;keep x s;close;trade b with hotel;close;trade a with school;orders;close;close;"
    + "trade s with theater;keep s x;close;close;close;trade x with museum;keep x s;close;"
    + "release s x;close;close;close;close;close"
  var state = Game.new(76)
  told = replies_to(edit state, typed).join("\n")
  expect told.lines().filter(line => line.starts_with("* The ") and line.size < 30) == [
    "* The school gave up waiting.",
    "* The hotel paid 6 points.",
    "* The theater paid 8 points.",
    "* The museum paid 12 points.",
  ]
  expect state.history.map(week => week.points())
    == [5, 6, 7, 7, 13, 7, 7, 15, 7, 7, 19, 9, 9, 9, 9, 9]
  expect told.ends_with("""
    Your wardrobe saw 13 births, 28 falls and 0 stretchings.
    You filled 3 of 4 orders.
    Final score: 145. Your title: Competent Adult.
    """)
}

test "the help and the rules tell of orders and trades" {
  expect reply_after(1, each("help", "rules")).contains(each("orders", "trade"))
  expect reply_after(1, "rules").contains("order pays its points once")
}
