# Notes

## Open questions
- Do tangled hangers breed? SPEC.md sets "bare neighbors" against "crowded ones", so here they
  don't, and they hold no clothes either until they're untangled.
- Does a stretched sweater stay up? A garment stays up only if its hanger suits it, so here a
  hanger that's too wide stretches a knit and then drops it.
- Does a clump count as one of the week's "few" hangers? Here it does: a week has three pulls,
  however many hangers each brings out.
- Does the game end? SPEC.md doesn't say. Here it lasts 16 weeks, which is one sitting, so nothing
  is saved.

## Rules that must always hold
1. Only two empty hangers that I left next to each other can breed.
2. A young hanger's width, stiffness and hook are each within 2 of its parents' range.
3. A garment stays up if its hanger suits it, and never otherwise.
4. Pulling out a tangled hanger brings out its whole clump, and nothing else.
5. No hanger appears unless it's born or vanishes unless I give it away, and I never lose a garment.
6. A command that's refused changes nothing.
7. If I always use the best hangers for clothes, the herd tends to get worse. If I let the best
   ones breed, it tends to get better.
