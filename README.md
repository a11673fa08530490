# The Wardrobe Herd

This is a terminal game about coat hangers that breed in the dark. In 16 weeks a wedding gown will
need a better hanger than any you own, so you'll have to breed one. But only bare hangers breed, and
if you hang your clothes on the best ones, the worst ones multiply.

## Your first week
Build the game with Stet, and start it:

    stet build
    tmp/main --seed 1

A seed gives you the same wardrobe every time. Leave it out to get a new one.

The game draws the rail, and lists its thirteen hangers in a roster. Type one command on each line,
and call a hanger by its name or its initial. Try these:

    keep g j
    move g j before a
    hang
    move h after j
    give c d e
    close

The first two tie ribbons on Gladys and Jasper, who are good hangers, and put them side by side. The
next two hang the laundry, and move a dressed hanger in to keep the riffraff away from the pair. The
last two give three bad hangers away, and shut the door for a week. The report then begins:

    --- Week 1, in the dark ---
    * Gladys and Jasper had Norris: width 42, stiffness 11, hook 11.
    * Agnes stretched the cardigan until it grew horns and oozed to the floor
      (width 47, needs 35-40).

From here, `help` lists the commands, and `rules` explains the game. A game isn't saved, and it ends
at once if you type `quit` or your input ends.

## How to play
### Clothes
Each hanger has a width, a stiffness and a hook. It suits a garment if its width is in the garment's
range, and its stiffness and hook are at least what the garment needs. `clothes` lists those needs.
A garment on any other hanger falls in the night, and a knit on one that's too wide is stretched
before it falls.

`hang` and `close` both hang the basket by habit, which takes the best hangers that have no ribbon.
You can choose for yourself, as in `hang shirt on g`. To keep a garment out of habit's reach for the
week, `unhang` it.

### Breeding and tangles
Two bare neighbors may have one young a week, which takes after them both. Nothing is born once the
rail holds 26. `keep` ties a ribbon on a hanger so that it stays bare, and `release` unties it.
`drift` shows how the herd has changed.

Five or more empty hangers in a row are a crowd, and may tangle into clumps. Tangled hangers don't
breed, and hold no clothes.

The roster's notes say what `close` would bring now, once habit has hung the basket. They tell you
who gets each garment, what will fall, and who may breed or tangle.

### Arranging the rail
Moving and sorting are free. `move` puts hangers before or after another. `sort width`,
`sort stiffness` and `sort hook` put the greatest on the left, and leave ties in their order. A
clump always moves as one, and a sort puts it where its greatest hanger belongs.

You also have three pulls a week. It costs one to `give` a hanger away, to `trade` it or to
`untangle` a clump. A tangled hanger takes its whole clump with it, for the same one pull.

### Orders
Four customers want your best hangers too. `orders` lists what each one wants, and when. While an
order is open, `look` names the hangers that fit it, and `trade H with CUSTOMER` swaps one of them
for new stock. A tangled one is marked, as in "Kitty (clump of 2) and Norris would do."

### The score
Each week scores 1 for each garment that stayed up, less 1 for each knit that was stretched. The
gown earns 30 more. An order pays its points when you close the door on the week in which you filled
it, and one that you miss costs nothing.

## What's proved and what's only tested
The proofs cover what happens in the wardrobe. Reading what you type is only tested, and so is all
that's printed. That includes which hanger a name means, that each command does the job that it
names, and that `close` passes just one week.

It's proved that a command that's refused changes nothing, and nor does one that only shows
something, such as `look`.

### Hangers and their names
It's proved that no two hangers share an initial, and that each answers to its name and its initial
in lowercase. A name is always found for a newborn or a customer's hanger. Over a week, no hanger
vanishes or changes its name or shape, and the only new ones are those that were born.

Which name a newcomer gets is only tested.

### Clothes and habit
It's proved that each garment that has arrived is in the basket or on just one hanger, and that the
others are in neither. A garment stays up if its hanger suits it, and never otherwise, though it may
then be worn. Habit only dresses bare, untangled hangers that have no ribbon, and leaves the rest
alone.

It's also proved that `unhang` sets aside any garment that has arrived, and that nothing else does.
That garment stays in the basket, out of habit's reach, just until you hang it by hand or the week
ends.

Which hangers habit picks is only tested. So are what each garment needs, when it arrives, and the
odds that it's worn.

### Breeding and tangles
It's proved that every birth is to two hangers that you left bare, untangled and side by side, and
that habit didn't dress. A young hanger's width, stiffness and hook are each within 2 of its
parents' range. In the dark a clump may grow, but it never comes apart.

It's only tested that bare neighbors do breed, that young draw evenly on both parents, and that
crowds, and only crowds, tangle. The same goes for the odds of births and snags, and for hangers
keeping their order, with each young between its parents.

### Arranging the rail
It's proved that hanging, unhanging, keeping, releasing, moving and untangling leave the same
hangers on the rail, with the same names and shapes. Giving a hanger away removes its whole clump,
and leaves the rest of the rail as it was. You can give away any one hanger while you have a pull
left, and it costs one.

It's also proved that a sort is never refused, and changes nothing but the order of the rail. Each
hanger keeps its garment, its ribbon and its clump. Afterward the greatest is on the left and ties
are in their old order, with each clump ranked as its greatest hanger. Sorting again by the same
measure moves nothing.

The rest is only tested, by random games that compare each chore with a plain model. That covers
where a move puts a clump, which hangers get ribbons, that `sort width` goes by width and so on, and
the other refusals and pulls. It's also only tested that each week brings three new pulls.

### Orders
It's proved that a trade goes through just when the order is in its weeks and unfilled, the hanger
that you named fits it, and you have a pull left. It costs one pull, and draws no chance. It takes
just that hanger or its whole clump, and leaves the rest of the rail as it was. In their place it
puts one bare hanger with the customer's shape, no ribbon, and a name that none of them had.

It's also proved that an order adds its points to the score once, at the end of the week in which
you fill it, and otherwise adds nothing. A customer gives up just when the order's last week ends
unfilled.

Each order's weeks, wants and points are only tested, as are the hanger that it sends and the flaw
that a refusal blames. So is who "would do": random games try each of those trades, and check that
as many hangers leave as the note said.

### The roster and the report
If the week passes straight after you read the roster, it's proved that each "gets the" comes true,
and that habit hangs nothing else. Just the garments marked "WILL FALL" fall, each for the flaw that
was given. No listed hanger breeds unless it said "may breed", or snags unless it said "crowded" or
"may tangle". That those last three notes appear only where they should is only tested.

The report is worded from a record of the week. It's proved that the record has just what habit
hung, the births, falls and new or grown clumps that happened, and the herd as it ended up. It
blames each fall on a flaw that the hanger has, and lists each garment that you own once, as up,
fallen, never hung or set aside. That the report's words match the record is only tested.

### The score and the balance
The points for clothes, the titles and the balance are only tested. Over 100 seeds, a script that
only hangs the laundry nearly always ends with a worse herd, and never hangs the gown. One that
pairs off its best hangers never ends with a worse herd, and hangs the gown about four times in ten.

### Crashes
It isn't proved that the game never crashes. It checks itself as it runs, and stops with an error if
its own code plays on after the wedding, hangs a garment on a clump, loses track of a hanger in a
move or a trade, sorts a clump with no hangers, or goes out of range in an index or a sum. No test
has made it do so.

## Changing the game
SPEC.md is the owner's brief, and NOTES.md has the rules that must always hold and the finer ones.
Run both of these before you commit:

    stet prove --thorough
    stet test --thorough --scripts

In src/, start with session.stet, which answers each line. It reads the line with command.stet, and
acts through chores.stet and game.stet, which hold the main claims. The pages that it prints are in
view.stet, report.stet, order_book.stet, drift.stet, wedding.stet and manual.stet. To write a test,
type commands with typing.tests, or draw a rail with sketch.tests.
