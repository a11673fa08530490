# Notes

## Open questions
None.

## Rules that must always hold
1. Only two empty hangers that I left next to each other can breed.
2. A young hanger's width, stiffness and hook are each within 2 of its parents' range.
3. A garment stays up if its hanger suits it, and never otherwise.
4. Giving away or trading a hanger takes just that hanger or, if it's tangled, its whole clump. A
   trade leaves just the promised hanger in its place.
5. Trades aside, no hanger appears unless it's born or vanishes unless I give it away.
6. A hanger never changes its name or its shape, and a clump only comes apart if I untangle it.
7. No two hangers share an initial. A customer's hanger never has the name of one that the same
   trade took, and no trade fails for want of a name.
8. I never lose a garment, and none hangs in two places.
9. Habit never hangs a garment that I set aside this week.
10. A command that's refused changes nothing.
11. A sort leaves the same hangers on the rail, each with the garment and ribbon that it had, and
    costs no pull. A second sort by the same measure moves nothing.
12. If I close straight after reading the roster, each "gets the" comes true, and just the garments
    marked "WILL FALL" fall. No listed hanger breeds unless it said "may breed", or snags unless it
    said "crowded" or "may tangle".
13. A report tells of all the births, clumps and falls that happened, and of no others.
14. If I trade a hanger straight after reading that it would do, just as many hangers leave as its
    note said, or just that one if it had no note.
15. An order pays its points just once, and only if I traded a hanger that fits it while it was open.
16. If I always use the best hangers for clothes, the herd tends to get worse. If I let the best
    ones breed, it tends to get better.

## Other rules
- A game lasts 16 weeks.
- A hanger suits a garment if its width is in the garment's range, and its stiffness and hook are at
  least what the garment needs. Widths run from 30 to 50, and the other two from 1 to 20.
- A hanger that's too wide stretches a knit, and then drops it.
- Tangled hangers don't breed, and hold no clothes.
- In the dark, hangers breed, then tangle, and then clothes fall. So a newborn can tangle at once,
  but a hanger that drops its garment neither breeds nor tangles that week.
- Each bare couple has an 80% chance of one young, which hangs between them. A hanger may breed with
  both neighbors. Nothing is born once the rail holds 26.
- Hangers keep their order and their ribbons in the dark, and a newborn has no ribbon.
- Five or more empty hangers in a row, tangled or not, are a crowd. Neighbors in a crowd snag with a
  chance of 15% plus 1% for each point of their two hooks.
- `hang` and `close` hang the basket by habit: the heaviest garment first, on the strongest bare
  hanger that suits it and has no ribbon. What nothing suits then takes the strongest that's left.
  A tie goes to the hanger on the left, and to the garment that `clothes` lists first.
- The roster's notes describe the night that `close` would bring now, after habit has hung the
  basket. A hanger that habit will dress "gets the" garment, and counts as dressed for the other
  notes. The picture, the basket and `clothes` show things as they are.
- A whole row of fewer than five empty hangers "may tangle" if its young could make it a crowd. That
  counts one young for each couple in it after habit, but no more than the rail has room for.
- `unhang` sets aside any garment that has arrived, wherever it is, until it's hung by hand or the
  week ends. Nothing else sets one aside. It stays in the basket, scores nothing and still counts
  among the week's garments. The report lists it apart from those that lacked a hanger.
- `hang` says "No hanger is free." only if it leaves a garment that isn't set aside.
- `keep` and `release` on a tangled hanger tie or untie the ribbons of its whole clump.
- A garment that's hung by hand may go on any untangled hanger, even one with a ribbon.
- A garment goes back to the basket if it falls, if another takes its hanger, or if its hanger is
  kept, given away or traded. Each one that stayed up has an even chance of being worn, and so going
  back.
- Giving away, trading or untangling a clump costs one of the week's three pulls, however large it
  is. Unused pulls are lost. Moving is free.
- `sort` rearranges the rail once, by width, stiffness (or "stiff") or hook, with the greatest on the
  left. A clump sorts as one, keeps its own order, and ranks as its greatest hanger by that measure.
  Hangers and clumps that tie stay in the order that they were in. It works with no pulls left,
  draws no chance, and leaves the basket and what's set aside alone. Its answer is what `look` would
  then print, even if nothing moved or the rail is empty.
- Four customers each have one order, and are always told of in this sequence. A hanger fits if its
  width is within 1 of the founder's, whatever has become of that founder, and its stiffness and
  hook are both at least the grade. Orders draw no chance.

  | Customer | Weeks | Founder | Grade | Points | Sends (width, stiffness, hook) |
  |-|-|-|-|-|-|
  | school | 2-5 | Agnes | 8 | 4 | 42, 16, 5 |
  | hotel | 5-8 | Boris | 10 | 6 | 42, 5, 16 |
  | theater | 8-11 | Clara | 12 | 8 | 47, 17, 13 |
  | museum | 11-14 | Dennis | 14 | 12 | 37, 14, 17 |

- An order is open in its weeks, both ends included, until it's filled. While it's open, the
  forecast names every hanger that fits it, even a dressed or tangled one, in rail order, and even
  if no pull is left to trade it. Each tangled one is followed by "(clump of N)", where N counts its
  whole clump, itself included, whether or not the others fit. A line may break inside that note.
- In a trade, only the hanger that's named has to fit, and not the rest of its clump. The customer's
  hanger comes bare, untangled and without a ribbon. It's no birth and no founder, but is like any
  other hanger from then on.
- The customer's hanger is named as a newborn would be once the others have gone, except that the
  names of all that this trade takes are passed over. It may share an initial with one of them, and
  later newcomers' names go on from the one that it got. A newborn, or another trade's hanger, may
  get the name of a hanger that left earlier, even in the same week.
- A trade is refused for the first of these: its wording, an unknown customer, an unknown hanger, an
  order that isn't open, a flaw (ranked as for garments), and having no pull left.
- Each week scores 1 for each garment that stayed up, less 1 for each knit that was stretched. The
  gown earns 30 more. Stretching does no lasting harm.
- An order's points count when the door closes, in the week that it was filled. A missed one costs
  nothing. The report's list ends with those that paid or gave up that week, and the ending says how
  many were filled.
- The final score earns one of five titles, which change at 95, 120, 150 and 185.
- A report's drift is the change in the herd's average since the founders. One of less than 0.5
  isn't mentioned, one of less than 1.5 is "a little", and one of 4 or more is "much".
- A game isn't saved, `quit` doesn't ask first, and the end of input ends the game quietly. Giving
  away the last hanger doesn't end it.
