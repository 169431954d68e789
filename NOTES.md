# Notes

## Open questions about the spec
- **Which language is printed?** The spec doesn't say. It's C, since that's what bench controllers
  usually run.
- **Is a tool's position only where it is, or also which way it points?** Only where it is. To
  follow a direction, add a second tool one unit along it.
- **What's the effect of a geared joint?** It can't move alone, so it has no rate of its own. Its
  effect is counted in the rates of the joints that drive it.
- **Should the samples cover each joint's real range?** A description gives no ranges, so each input
  stays within pi of zero. An input in fine encoder counts then hardly moves. With
  `gear a = 7.5e-9 * counts` beside free joints, formulas whose ratio is 5% off can pass the check.
  The alternative is a line that gives a joint's range.
- **Must terms that cancel across different angles be dropped?** They may stay, and leave a residue
  near 1e-16 of the arm's size. Five moves of 1, with `turn z 72` before each, give y = 1.1e-16. A
  linkage geared to go out at angles a and 2a, and back at -a and -2a, has such a rate for a roll about
  its own axis. The alternative is exact algebra on sines, which is a new simplifier.
- **Should right formulas be refused when the matrices lose their digits?** They are, with exit code
  3. That starts at an angle's gear ratio of about 3 million, or at 100 joints in a row that are each
  geared as in `d = 3 * c - 3 * b + a`. Gearing each of those straight to the inputs avoids it. The
  alternative is a check in more than double precision.

## Rules that must always hold
1. The formulas put each tool where plain matrix multiplication puts it, and give each joint the
   effect that it really has, counting its gears.
2. Code that disagrees with the matrices at a sample pose is never printed. That's the C itself,
   and not just the formulas behind it.
3. Fixed right-angle turns produce exact zeros and ones, never 6e-17.
4. Each distinct sine or cosine is computed once, before its first use.
5. A joint outside a tool's chain never appears in that tool's formulas, unless it drives one inside.
6. A mistake in my description is refused with its line, and never guessed at.

## Other rules that a user would notice
- All tools share one function, so a sine that two of them need is computed once.
- A joint in a tool's chain that can't move it, such as a roll about the tool's own axis, still has
  a rate, so the structs keep their fields when a length changes. It's exactly zero, unless it only
  cancels across different angles, as above. A joint whose gear ratios cancel to zero drives nothing,
  and gives the tool no rate.
- A gear has no constant term. Write a joint's zero offset as a `turn` or a `move` beside it.
- Gear ratios are between radians and lengths, never degrees. A joint is geared at most once, and
  gears can't form a circle. A `gear` line may be anywhere in the file.
- A name is an ASCII letter, and then letters, digits or `_`. Links and tools share one set of names,
  and joints have another. A tool can be a parent, and there has to be at least one tool.
- Numbers are exact until the code is made, and have to be within a double's normal range.
- Turns are combined when only offsets, right angles and turns that cancel lie between them.
- A fixed turn that isn't a right angle becomes part of a parallel joint's angle, or else two rounded
  numbers.
- Sample poses and speeds are the same on every run, with each input within pi of zero. An angle or
  a gear ratio so large that doubles lose the answer fails the check.
- The include guard is `JOINTGEN_NAME_H`. Two robots in one C file each need their own `--name`, or
  the compiler skips the second header.
- A robot with no joints gets a function that takes only `out`.
- Lines end with LF or CR LF. Any other line break in the middle of a comment is a mistake: a lone CR,
  a vertical tab, a form feed, U+0085, U+2028 or U+2029.
- Only one mistake is reported: the first line that can't be read, or else a gear with an unknown
  joint or a circle. The check's summary goes to standard error.
