# Reviews
The owner has since settled all four questions in the two reviews of 2027-01-08, and NOTES.md has the
rules that came of them.

## 2027-01-08, at a26e19f
No bug found.

### What I tried
- 2,000 whole games of the built program, about 170,000 commands, against a separate model of the
  rules in NOTES.md. After each command I compared the rail, the roster's notes, the basket, the
  pulls, the score and the open orders, and after each week the report. The games had full and empty
  rails, sorts with clumps, trades with all four customers, trades of clumps and on a full rail, and
  gowns that stayed up. Nothing differed.
- The 19 given cases, which match byte for byte.
- Odd lines: wrong wordings, one name twice, a bad name among good ones, tabs, CRLF, control and
  non-UTF-8 bytes, no last newline, and a line of 18 MB, which took about a second.
- The least and greatest seeds, bad seeds, closed input, a folder as input, output that can't be
  written, and the game piped into itself.
- The balance that README.md gives. Habit made 99 of 100 herds worse, and careful breeding hung 44
  gowns.

### For the owner to decide
These are as README.md or NOTES.md describes them, but could cost a player something. The first two
start from `--seed 3`, `keep a b c d e f g h i j k l m` and three `close`s.
1. Should "would do" say that a hanger is tangled? The school's order says "Kitty, Sybil, Norris and
   Mabel would do", and `trade kitty with school` then takes Sybil too, the strongest on the rail.
   The roster does show their clump. A trade can't be undone.
2. Where should `sort` put a clump? This is the open question in NOTES.md. After `sort width`, the
   widths begin 48, 45, 47, 46, 43, 44, 44, 43, 39, 39, 43. Someone who looks for a width of 39
   finds the others ten rows further down, and could miss those two.
3. Should a game be saved? The end of input, such as a stray Ctrl-D, ends it without a word, and
   `quit` doesn't ask first. The only way back is to type it all again with the same seed.

## 2027-01-08, a second review, at b9d6765
No bug found.

### What I tried
- 4,000 whole games of the built program, checking what the first review doesn't list: the picture,
  `clothes`, the `drift` chart, the words for drift, the "Out of habit" line, the names of newcomers
  and the ending. Some herds were bred to the ends of each scale, and 649 games used up the list of
  names. Nothing differed, and no line was wider than 79 columns. No game earned the top title.
- Each of those games again, without its `look`s and other commands that only show something. The
  other answers were the same byte for byte.
- 56,000 commands other than `close` and `trade`, each typed a second time in capitals. The second
  never changed what `look` shows.
- The odds in NOTES.md. With room to spare, 80% of couples had young. Half of the garments that
  stayed up were worn, and there were 50,472 snags where 50,236 were expected, all in crowds. When
  room was short, neither end of the rail was favored.
- A terminal: slow typing, backspace, an arrow key, a long paste, Ctrl-C, Ctrl-D in the middle of a
  line, Ctrl-S, stopping and resuming, and sitting idle for 400 seconds. Also output whose reader
  stalled for as long.
- Reading the code against the tickets for the roster's notes, the orders and sorting.

### For the owner to decide
This follows the ticket's rule for names. The three questions above are still open too.
1. Should a customer's hanger get the name of the one that was just traded? With `--seed 21`, type
   `keep a b c d e f g h i j k l m`, `close`, `close`, `give z`, `close`, `give z`, `close` and
   `trade olive with school`. The answer is "The school takes Olive, and sends Olive: width 42,
   stiffness 16, hook 5." A player could mistake the new Olive for the old. A name came straight
   back in 34 of my 4,951 trades.
