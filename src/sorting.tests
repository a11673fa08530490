// Sorting the rail, as the player sees it.
import ./game { Game }
import ./sketch { rail_of, sketch_of }
import ./typing { reply_after, reply_to }

fn rail_after(typed: Str) -> Text {
  var state = Game.new(1)
  _ = reply_to(edit state, typed)
  sketch_of(state.rail)
}

test "the greatest goes on the left, and sorting again moves nothing" {
  expect rail_after(each("sort width", "sort width;sort width")) == "A G E C D H K F I J B L M"
  expect rail_after("sort stiffness") == "G M I J H L B F K A C E D"
}

test "an earlier sort breaks the ties of a later one" {
  expect rail_after("sort stiffness;sort hook") == "M G J I H L K A B F C E D"
  expect rail_after("sort stiffness;sort hook;SORT Stiff") == "M G J I H L K B F A C E D"
}

test "a sort needs no pull, and the rail isn't kept sorted" {
  expect rail_after("give c d e;sort stiffness") == "G M I J H L B F K A"
  expect rail_after("give c d e;sort stiffness;move a before g;look") == "A G M I J H L B F K"
}

test "garments and ribbons go along, and what's set aside stays so" {
  expect reply_after(2, "keep a b;hang;unhang shirt;sort hook") == """
    Week 1 of 16 | 13 of 26 hangers | 3 pulls left | score 0

     G  I  K  F  M  A  H  C  D  L  E  J  B
    =?==?==?==?==?==?==?==?==?==?==?==?==?========================================
    /#\\/#\\/#\\/#\\/_\\/*\\/#\\/_\\/#\\/_\\/_\\/_\\/*\\
    |#||#||#||#|      |#|   |#|

    Hanger  Width  Stiff  Hook
    Gladys     38     10    12  cardigan
    Ida        38     12    11  kilt
    Kitty      39     12    11  sweater
    Fergus     45     11    10  flannel
    Mabel      44      8     9  may breed
    Agnes      39      8     7  ribbon, may breed
    Horace     42      3     6  blouse, WILL FALL: too wide
    Clara      43      2     5
    Dennis     35      7     5  tee
    Lionel     40      3     5  may breed, may tangle
    Edith      41      2     3  may breed, may tangle
    Jasper     38      5     3  may breed, may tangle
    Boris      44      4     2  ribbon, may breed, may tangle

    In the basket: shirt (set aside).
    In week 4 comes the blazer, which needs width 42-47, stiffness 11 and hook 10.
    """
}

test "the new neighbors are the ones that breed" {
  var state = Game.new(1)
  expect reply_to(edit state, "keep g m;sort stiffness;close").contains("""
    --- Week 1, in the dark ---
    * Clara and Edith had Olive: width 41, stiffness 7, hook 5.
    * Edith and Dennis had Norris: width 43, stiffness 5, hook 1.
    * Agnes stretched
    """)
  expect sketch_of(state.rail) == "G M I J:kilt H L:blouse B F K A C O E N D"
}

test "the answer is what look prints, even if nothing moves or the rail is empty" {
  drawing = each("", "A", "CAB", "E:tee DB A C")
  var state = game.game_with(rail_of(drawing), week: 2)
  reply = reply_to(edit state, "sort {each("width", "stiffness", "hook")}")
  expect reply == reply_to(edit state, "look") and reply.contains("The school wants")
  expect sketch_of(state.rail) == drawing
}

test "any other wording is refused" {
  var state = Game.new(3)
  line = each("sort", "sort name", "sort width hook", "sort by width", "sort stiff hook", "sort w")
  expect reply_to(edit state, line) == "Put it like this: sort width|stiffness|hook"
  expect state.rail == Game.new(3).rail
}

test "the help lists sort just after move" {
  expect reply_after(1, "help").contains("""
    move H... before|after H   arrange the rail
    sort width|stiffness|hook  arrange the rail, greatest first
    """)
}

test "the rules say that sorting is free, and what it does with a clump" {
  expect reply_after(1, "rules").contains(each("sorting are free", `"sort" keeps a clump whole`))
}
