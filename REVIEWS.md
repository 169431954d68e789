# Reviews

## 2027-01-09, at e00803b: no bug found

### What I tried, on the built program
- **30,000 random robots,** half with gears, against a reference of my own, at poses up to 20 radians.
  No position, rate, axis or spin was wrong, and orientation kept to its 20 operations for each turn.
  One robot was refused (1 below), and one had a residue in place of a zero (3 below).
- **3,000 robots with random comments,** which had `\`, `??/`, `/*`, `#endif`, bad bytes and text that
  looks like a statement. A third had joints and tools of the same name. Each header matched a
  model, comments changed nothing without `--comments`, and GCC and G++ gave no warning.
- **The 15 given cases,** and about 150 odd numbers, gears, lines, comments and options. Also a link,
  a pipe and a folder as the file, a full disk, and the program piped into itself.
- **Large robots.** 1,000 free joints, 10,000 tools, 100,000 links and 50,000 gears in a row each took
  under 5 seconds. The slowest was a train of 1,000 gears with 16-digit ratios, at 11 seconds.

### For the owner to decide
None of these breaks a written rule. Lines of a description are separated by `;` here.
1. **Right formulas can be refused,** with exit code 3 and a message that seems to blame them. NOTES.md
   names ratios of about 3 million, as in `tool t on base; turning a about z; turning m about z;
   move x 0.01; gear m = 1e7 * a`. I saw it at 2 million too. It also happens in a way that NOTES.md
   doesn't name, where a subtraction leaves only a tiny ratio: `link l on base; turning a about z;
   turning counts about z; turning total about z; tool t on base; turning rel about z; move x 1;
   gear total = a + 7.5e-9 * counts; gear rel = total - a`.
2. **The check says little about an input in fine encoder counts,** as README.md warns. With
   `gear b = 7.5e-9 * counts` the formulas were right, but the summary sounds as sure as ever.
   Should a description be able to give a joint's range?
3. **A zero can be printed as a residue,** where terms cancel across different angles. `tool t on base;
   turn z 30; move x 0.2; turn z 120; move x 0.4; turn z -150; move y -0.3` gives y = 5.6e-17. I saw
   none in a chain whose fixed turns are all right angles.
4. **Two headers with the default name hide each other.** If a C file includes both, it compiles with
   no warning, and gets the first robot's numbers. Only NOTES.md says that each needs its own `--name`.
5. **A lone CR or a form feed just before `#` counts as a space.** So with `--comments`,
   `turning a about z<CR># the next joint` puts that comment on `q_a`, though an editor may show it
   on a line of its own. The same characters in the middle of a comment are refused.
6. **Two kinds of comment need care.** One that ends in `\` or `??/` gets ` //` added, which is NOTES.md's
   open question. I'd keep that. One with an unpaired U+202E is copied, and GCC then warns.

## 2027-01-09, at aeadb3a: one small bug, and no wrong formula

### The bug: right formulas are refused well before NOTES.md says that they may be
The input is a snake of 41 segments, whose bend is set by its first three joints:

    python3 -c "
    print('tool t on base with orientation')
    for i in range(41):
      print(f'turning j{i} about z\nmove x 0.01')
      if i > 2: print(f'gear j{i} = 3 * j{i-1} - 3 * j{i-2} + j{i-3}')" | tmp/main

- **The right answer** is a header. NOTES.md says that refusals start at 100 joints geared in this way.
  The formulas are right: with each joint geared straight to `j0`, `j1` and `j2`, the same robot passes,
  and its header is byte for byte what this one gives with `--samples 1`.
- **The program** prints no code, and exits with 3: "the x_axis of `t` is [0.9695989186983835,
  0.2446996870838322, 0] by the formulas, but [0.9695989184337275, 0.24469968813250986, 0] by the matrices".
- Without `with orientation` this robot passes, and the first refusal is at 74 joints.
- NOTES.md says that gearing straight to the inputs avoids it. With orientation, that's refused too at
  159 joints, where no ratio is over 25,000. Joint i is then
  `(i-1)(i-2)/2 * j0 - i(i-2) * j1 + i(i-1)/2 * j2`.

It's small, since it takes an unusual robot, and the program says that it failed.

### What I tried, where the last review didn't
- **5,000 random robots against older builds,** from before `--comments` and from before orientation
  (rules 8 and 11). Every byte was the same.
- **190,000 damaged descriptions against a grammar of my own:** characters added, lost and changed, lines
  swapped and repeated, files cut short, and gear circles. Each mistake was refused with the right
  line, and each legal one gave the header of its plain spelling. Three had an angle of over a
  billion degrees, and exited with 3, as NOTES.md allows.
- **A search for the costliest orientation** (rule 9), over 20,000 chains, some shared with a second tool.
  The worst took 17.5 operations for each turn.
- **A search for zeros that aren't printed as 0.0,** over 53,000 chains. It found only the known
  residue, after two turns of 45 degrees.
- **Every Unicode character but the line breaks, in a comment,** at its start, in its middle and after
  a last `\`. Each was copied as NOTES.md says, and GCC kept every field.
- A UR5 from its Denavit-Hartenberg table, numbers that overflow and underflow, 4,000 turns of 45
  degrees, UTF-16, closed and nonblocking streams, a limit on the output's size, and a million samples.

### For the owner to decide
The six items above still stand. One more breaks no written rule:
1. **A tool on every segment of a snake makes very large code.** It grows with the cube of the length,
   where the joints' axes cross. 30 segments give 11,000 lines, which `gcc -O2` compiles in 9 seconds,
   and 50 give 47,000 lines and take it 88 seconds. 200 give a header of 177 MB. README.md's figures
   for size are for one tool.
