# Reviews

## 2027-01-08, at a26e19f
No bug found.

### What I tried
- 2,000 whole games of the built program, about 170,000 commands, against a separate model of the
  rules in NOTES.md. After each command I compared the rail, the roster's notes, the basket, the
  pulls, the score and the open orders, and after each week the report. The games had full and empty
  rails, sorts with clumps, trades with all four customers, trades of clumps and on a full rail, and
  gowns that stayed up. Nothing differed.
- The 19 given cases, which match byte for byte.
- Odd lines: wrong wordings, one name twice, a bad name among good ones, tabs, CRLF, control and
  non-UTF-8 bytes, no last newline, and a line of 18 MB, which took about a second.
- The least and greatest seeds, bad seeds, closed input, a folder as input, output that can't be
  written, and the game piped into itself.
- The balance that README.md gives. Habit made 99 of 100 herds worse, and careful breeding hung 44
  gowns.

### For the owner to decide
These are as README.md or NOTES.md describes them, but could cost a player something. The first two
start from `--seed 3`, `keep a b c d e f g h i j k l m` and three `close`s.
1. Should "would do" say that a hanger is tangled? The school's order says "Kitty, Sybil, Norris and
   Mabel would do", and `trade kitty with school` then takes Sybil too, the strongest on the rail.
   The roster does show their clump. A trade can't be undone.
2. Where should `sort` put a clump? This is the open question in NOTES.md. After `sort width`, the
   widths begin 48, 45, 47, 46, 43, 44, 44, 43, 39, 39, 43. Someone who looks for a width of 39
   finds the others ten rows further down, and could miss those two.
3. Should a game be saved? The end of input, such as a stray Ctrl-D, ends it without a word, and
   `quit` doesn't ask first. The only way back is to type it all again with the same seed.
