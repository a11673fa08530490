# Notes

## Open questions
None.

## Rules that must always hold
1. Only two empty hangers that I left next to each other can breed.
2. A young hanger's width, stiffness and hook are each within 2 of its parents' range.
3. A garment stays up if its hanger suits it, and never otherwise.
4. Giving away or trading a hanger takes just that hanger or, if it's tangled, its whole clump. A
   trade leaves just the promised hanger in its place.
5. Trades aside, no hanger appears unless it's born or vanishes unless I give it away.
6. A hanger never changes its name or its shape, and a clump only comes apart if I untangle it.
7. No two hangers share an initial. A customer's hanger never has the name of one that the same
   trade took, and no trade fails for want of a name.
8. I never lose a garment, and none hangs in two places.
9. Habit never hangs a garment that I set aside this week.
10. A command that's refused changes nothing.
11. A sort leaves the same hangers on the rail, each with the garment and ribbon that it had, and
    costs no pull. A second sort by the same measure moves nothing.
12. If I close straight after reading the roster, each "gets the" comes true, and just the garments
    marked "WILL FALL" fall. No listed hanger breeds unless it said "may breed", or snags unless it
    said "crowded" or "may tangle".
13. A report tells of all the births, clumps and falls that happened, and of no others.
14. If I trade a hanger straight after reading that it would do, just as many hangers leave as its
    note said, or just that one if it had no note.
15. An order pays just once, and only if I traded a hanger that fits it while it was open.
16. If I always use the best hangers for clothes, the herd tends to get worse. If I let the best
    ones breed, it tends to get better.

## Other rules
### Hangers and their names
- Widths run from 30 to 50, and stiffness and hook from 1 to 20.
- A newborn or a customer's hanger gets the next name on a fixed list whose initial is free, even if
  an earlier hanger had it. Later names go on from there.
- A customer's hanger is named once the traded ones have gone, so it may share an initial with one
  of them. It's no birth and no founder, but is like any other hanger from then on.
- Giving away the last hanger doesn't end the game.

### Clothes
- Habit hangs the heaviest garment first, on the strongest bare hanger that suits it and has no
  ribbon. What nothing suits then takes the strongest that's left. A tie goes to the hanger on the
  left, and to the garment that `clothes` lists first.
- `hang` says "No hanger is free." only if it leaves a garment that isn't set aside.
- A garment that's hung by hand may go on any untangled hanger, even one with a ribbon.
- `unhang` takes a garment whether or not it's hanging. One that's set aside scores nothing, and
  still counts among the week's garments. The report lists it apart from those that lacked a hanger.
- A garment goes back to the basket if it falls, if another takes its hanger, or if its hanger is
  kept, given away or traded. Each one that stayed up has an even chance of being worn, and so going
  back. Stretching does no lasting harm.

### In the dark
- Hangers breed, then tangle, and then clothes fall. So a newborn can tangle at once, but a hanger
  that drops its garment neither breeds nor tangles that week.
- Each bare couple has an 80% chance of its young, and a hanger may breed with both neighbors.
- Hangers keep their ribbons, and a newborn has none.
- Tangled hangers count toward a crowd. Neighbors in a crowd snag with a chance of 15% plus 1% for
  each point of their two hooks.

### Arranging the rail
- `keep` and `release` on a tangled hanger tie or untie the ribbons of its whole clump.
- `sort` takes "stiff" for stiffness. It rearranges the rail just once, and a clump keeps its own
  order. Its answer is what `look` would then print, even if nothing moved or the rail is empty.
- Unused pulls are lost at the end of the week.

### Orders
- The customers are always told of in this sequence. An order is open in its weeks, both ends
  included, until it's filled. A hanger fits if its width is within 1 of the founder's, whatever has
  become of that founder, and its stiffness and hook are both at least the grade.

  | Customer | Weeks | Founder | Grade | Points | Sends (width, stiffness, hook) |
  |-|-|-|-|-|-|
  | school | 2-5 | Agnes | 8 | 4 | 42, 16, 5 |
  | hotel | 5-8 | Boris | 10 | 6 | 42, 5, 16 |
  | theater | 8-11 | Clara | 12 | 8 | 47, 17, 13 |
  | museum | 11-14 | Dennis | 14 | 12 | 37, 14, 17 |

- An open order names those that fit in rail order, even if they're dressed, or no pull is left. The
  N in "(clump of N)" counts the whole clump, and a line may break inside that note.
- In a trade, only the hanger that's named has to fit, and not the rest of its clump.
- A trade is refused for the first of these: its wording, an unknown customer, an unknown hanger, an
  order that isn't open, a flaw (ranked as for garments), and having no pull left.

### The roster, the report and the ending
- A hanger that "gets the" garment counts as dressed for the roster's other notes, though the
  picture, the basket and `clothes` don't show it so yet.
- A whole row of fewer than five empty hangers "may tangle" if its young could make it a crowd. That
  counts one young for each couple in it after habit, but no more than the rail has room for.
- The report's list ends with the customers who paid or gave up that week.
- A report's drift is the change in the herd's average since the founders. One of less than 0.5
  isn't mentioned, one of less than 1.5 is "a little", and one of 4 or more is "much".
- The ending says how many orders were filled. The final score earns one of five titles, which
  change at 95, 120, 150 and 185.
