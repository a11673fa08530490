# The Wardrobe Herd

A terminal game about coat hangers that breed in the dark. In 16 weeks a wedding gown will need a
better hanger than any you own, so you'll have to breed one. But only bare hangers breed, and if you
hang your clothes on the best ones, the worst ones multiply.

    stet build
    tmp/main              # a new wardrobe
    tmp/main --seed 1     # the same one every time

Type one command on each line, and call a hanger by its name or its initial. `help` lists the
commands, and `rules` explains breeding, tangles and the score. A game isn't saved.

Here is a first week with seed 1. It pairs off two good hangers, hangs the laundry, moves a dressed
hanger in to keep the riffraff away from them, and gives three bad ones away:

    keep g j
    move g j before a
    hang
    move h after j
    give c d e
    close

The report begins:

    --- Week 1, in the dark ---
    * Gladys and Jasper had Norris: width 42, stiffness 11, hook 11.
    * Agnes stretched the cardigan until it grew horns and oozed to the floor
      (width 47, needs 35-40).

## What's proved
While the door is closed:
- Every birth is to two hangers that were bare, untangled and side by side.
- A young hanger's width, stiffness and hook are each within 2 of its parents' range.
- A garment stays on its hanger if the hanger suits it, and never otherwise.
- No hanger vanishes, and the only new ones are those that were born.

While it's open:
- Giving a hanger away removes its whole clump, and leaves the rest of the rail as it was.
  Matching the name that you type to a hanger is only tested.
- Hanging, keeping, moving, giving or untangling changes nothing if it's refused.

## What's only tested
- That bare neighbors do breed, and that crowds, and only crowds, tangle.
- That the other commands lose no hanger, that each garment is in just one place, and that no two
  hangers share an initial.
- Which commands are refused, the three pulls a week, and the score.
- The hanging by habit just before the door closes, and the wearing of clothes just after it opens.
- Reading commands, and all that's printed.
- The balance. Over 100 seeds, a script that only hangs the laundry nearly always ends with a worse
  herd, and never hangs the gown. One that pairs off its best hangers always improves the herd, and
  hangs the gown about four times in ten.
