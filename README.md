# The Wardrobe Herd

A terminal game about coat hangers that breed in the dark. In 16 weeks a wedding gown will need a
better hanger than any you own, so you'll have to breed one. But only bare hangers breed, and if you
hang your clothes on the best ones, the worst ones multiply.

    stet build
    tmp/main              # a new wardrobe
    tmp/main --seed 1     # the same one every time

Type one command on each line, and call a hanger by its name or its initial. `help` lists the
commands, and `rules` explains breeding, tangles and the score. A game isn't saved.

The roster's notes say what `close` would do now, once habit has hung the basket. To keep a garment
out of habit's reach for the week, `unhang` it.

`sort width`, `sort stiffness` and `sort hook` arrange the rail with the greatest on the left, for
free. Ties stay in their order. A clump moves as one, to where its greatest hanger belongs.

Four customers want your best hangers too. `orders` lists what each one wants, and when. While an
order is open, `trade H with CUSTOMER` swaps a hanger that fits it for new stock, and earns its
points when you close the door. A tangled hanger takes its whole clump with it, so the order marks
it, as in "Kitty (clump of 2) and Norris would do."

Here is a first week with seed 1. It pairs off two good hangers, hangs the laundry, moves a dressed
hanger in to keep the riffraff away from them, and gives three bad ones away:

    keep g j
    move g j before a
    hang
    move h after j
    give c d e
    close

The report begins:

    --- Week 1, in the dark ---
    * Gladys and Jasper had Norris: width 42, stiffness 11, hook 11.
    * Agnes stretched the cardigan until it grew horns and oozed to the floor
      (width 47, needs 35-40).

## What's proved
The proofs cover what happens in the wardrobe. Reading what you type, including which hanger a name
means, is only tested, and so is all that's printed. It isn't proved that the game never
crashes.

All through a game:
- No two hangers share an initial, and there's always a free one for a newborn.
- Each garment that has arrived is in the basket or on just one hanger. The others are in neither.
- A garment that's set aside is in the basket, so habit never hangs it. `unhang` sets aside any
  garment that has arrived, and nothing else does. That lasts just until you hang it by hand or the
  week ends.
- An order adds its points to the score once, at the end of the week in which you fill it. One that
  you don't fill adds nothing. A customer gives up just when the order's last week ends unfilled.

While the door is open:
- Giving a hanger away removes its whole clump, and leaves the rest of the rail as it was. You can
  give away any one hanger while you have one of the week's pulls left, and it costs one.
- A trade goes through just when the order is in its weeks and unfilled, the hanger that you named
  fits it, and you have a pull left. It costs one, and draws no chance.
- A trade takes just that hanger or its whole clump. It leaves one bare hanger in that place, with
  the customer's shape and no ribbon, and the rest of the rail as it was.
- The customer's hanger never has the name of one that the same trade took, and there's always a
  name for it, even on a full rail.
- Hanging, unhanging, keeping, releasing, moving and untangling leave the same hangers on the rail,
  with the same names and shapes.
- A sort is never refused, and changes nothing but the rail's order. It leaves the same hangers, each
  with its garment and ribbon, and each clump just as it was. It costs no pull, and draws no chance.
- After a sort, the greatest is on the left and ties are in their old order, with each clump ranked
  as its greatest hanger. Sorting again by the same measure moves nothing. That `sort width`
  goes by width, and so on, is only tested.
- A command that's refused changes nothing. Nor does one that only shows something, such as `look`.

Over each week, from the hanging by habit to the wearing of clothes afterward:
- Habit only dresses bare, untangled hangers that have no ribbon, and leaves the rest alone.
- Every birth is to two hangers that you left bare, untangled and side by side, and that habit
  didn't dress.
- A young hanger's width, stiffness and hook are each within 2 of its parents' range.
- A garment stays up if its hanger suits it, and never otherwise. It may then be worn.
- No hanger vanishes or changes, and the only new ones are those that were born.
- A clump may grow, but it never comes apart.
- The week's record has just the births, falls and new or grown clumps that happened, and the herd
  as it ended up. Each fall is blamed on a flaw that its hanger has. Each garment that you own is
  recorded once, as up, fallen, never hung or set aside.

If the week passes straight after you read the roster:
- Each "gets the" comes true, and habit hangs nothing else.
- Just the garments marked "WILL FALL" fall, each for the flaw that was given.
- No listed hanger breeds unless it said "may breed", or snags unless it said "crowded" or "may
  tangle". That those three notes appear only where they should is only tested.

## What's only tested
- That bare neighbors do breed, that young draw evenly on both parents, and that crowds, and only
  crowds, tangle. The odds of births, snags and wearing are tested too.
- That hangers keep their order over a week, with each young between its parents.
- The rest of what each command does, such as where a move puts a clump, which hangers get ribbons
  and which ones habit picks, and the rest of the refusals and pulls. Random games compare all of
  these with a plain model.
- What each garment needs, and when it arrives.
- Each order's terms: its weeks, the shape that it wants, its points and the hanger that it sends.
  Also which name that hanger gets, which flaw a refusal blames, and who is said to fit.
- That a hanger's "(clump of N)" says how many a trade of it takes, and that one with no note goes
  alone. Random games try each of those trades.
- The three new pulls each week, the points for clothes, and the titles.
- That each command does the job that it names, and that `close` passes just one week.
- The balance. Over 100 seeds, a script that only hangs the laundry nearly always ends with a worse
  herd, and never hangs the gown. One that pairs off its best hangers always improves the herd, and
  hangs the gown about four times in ten.

## What's checked as it runs
The game stops with an error if its own code plays on after the wedding, hangs a garment on a clump,
loses track of a hanger in a move or a trade, sorts a clump with no hangers, or goes out of range in
an index or a sum. No test has made it do so.
