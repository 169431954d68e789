# Reviews

## 2027-01-09, at e00803b: no bug found

### What I tried, on the built program
- **30,000 random robots,** half with gears, against a reference of my own, at poses up to 20 radians.
  No position, rate, axis or spin was wrong, and orientation kept to its 20 operations for each turn.
  One robot was refused (1 below), and one had a residue in place of a zero (3 below).
- **3,000 robots with random comments,** which had `\`, `??/`, `/*`, `#endif`, bad bytes and text that
  looks like a statement. A third had joints and tools of the same name. Each header matched a
  model, comments changed nothing without `--comments`, and GCC and G++ gave no warning.
- **The 15 given cases,** and about 150 odd numbers, gears, lines, comments and options. Also a link,
  a pipe and a folder as the file, a full disk, and the program piped into itself.
- **Large robots.** 1,000 free joints, 10,000 tools, 100,000 links and 50,000 gears in a row each took
  under 5 seconds. The slowest was a train of 1,000 gears with 16-digit ratios, at 11 seconds.

### For the owner to decide
None of these breaks a written rule. Lines of a description are separated by `;` here.
1. **Right formulas can be refused,** with exit code 3 and a message that seems to blame them. NOTES.md
   names ratios of about 3 million, as in `tool t on base; turning a about z; turning m about z;
   move x 0.01; gear m = 1e7 * a`. I saw it at 2 million too. It also happens in a way that NOTES.md
   doesn't name, where a subtraction leaves only a tiny ratio: `link l on base; turning a about z;
   turning counts about z; turning total about z; tool t on base; turning rel about z; move x 1;
   gear total = a + 7.5e-9 * counts; gear rel = total - a`.
2. **The check says little about an input in fine encoder counts,** as README.md warns. With
   `gear b = 7.5e-9 * counts` the formulas were right, but the summary sounds as sure as ever.
   Should a description be able to give a joint's range?
3. **A zero can be printed as a residue,** where terms cancel across different angles. `tool t on base;
   turn z 30; move x 0.2; turn z 120; move x 0.4; turn z -150; move y -0.3` gives y = 5.6e-17. I saw
   none in a chain whose fixed turns are all right angles.
4. **Two headers with the default name hide each other.** If a C file includes both, it compiles with
   no warning, and gets the first robot's numbers. Only NOTES.md says that each needs its own `--name`.
5. **A lone CR or a form feed just before `#` counts as a space.** So with `--comments`,
   `turning a about z<CR># the next joint` puts that comment on `q_a`, though an editor may show it
   on a line of its own. The same characters in the middle of a comment are refused.
6. **Two kinds of comment need care.** One that ends in `\` or `??/` gets ` //` added, which is NOTES.md's
   open question. I'd keep that. One with an unpaired U+202E is copied, and GCC then warns.
