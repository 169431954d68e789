# Notes

## Open questions about the spec
- Should rule 2 give way to rule 13 where the C itself loses its digits? It adds up an angle one input
  at a time, and rounds each sum. After `gear m = 299000 * a`, take 300 pairs of joints about the same
  axis, geared as in `k = 0.68 * j`, with orientation. That's under the limit, but the C is over a
  billionth off at a sample, so for now it's refused. It takes a very large ratio and dozens of inputs
  with fractional ratios, all in one angle. The other choice is a looser check there.
- Is a CRC-32 enough for rule 12? Two different headers with one name get the same guard about once
  in 4 billion pairs, and C then skips the second. The guard's form leaves no room for more digits.

## Rules that must always hold
1. The formulas put each tool where plain matrix multiplication puts it, and give each joint the
   effect that it really has, counting its gears.
2. Code that disagrees with the matrices at a sample pose is never printed. That's the C itself,
   and not just the formulas behind it.
3. Fixed right-angle turns produce exact zeros and ones, never 6e-17.
4. Each distinct sine or cosine is computed once, before its first use.
5. A joint outside a tool's chain never appears in that tool's formulas, unless it drives one inside.
6. A mistake in my description is refused with its line, and never guessed at.
7. A tool's axes are where plain matrix multiplication puts them, and each spin is how that joint
   really turns them, counting its gears. Rules 2 to 5 hold for axes and spins too.
8. A description that doesn't ask for orientation gives exactly the code that it gave before there
   was a way to ask, apart from the include guard and any comments that `--comments` copies.
9. Without gears, a tool's orientation adds at most 20 multiplications, additions and subtractions
   for each turning joint in its chain, and 20 for each fixed turn there that isn't a multiple of 90
   degrees. A change of sign isn't counted.
10. A comment is only ever printed beside the joint or tool whose line it's on.
11. Without `--comments`, the header is exactly what it was before there was such an option, apart
    from the include guard.
12. One robot's header never silently stands in for another's.
13. Right formulas pass however their gears are written, so long as the sizes of the net ratios from
    the inputs to each tool's turning joints add up to at most 300,000.

## Other rules that a user would notice
- The printed language is C.
- A tool gets axes and spins only if its own line ends in `with orientation`. On a `link` line that's
  a mistake, as is `with` followed by nothing or by anything else. Both words are legal names.
- A tool with orientation has a spin for each of its rates, in the same order, even where it's zero.
  The header's two lines of comment on axes and spins appear only if some tool has them.
- A geared joint has no rate or spin of its own. Its effect is counted in those of its drivers.
- Terms that cancel only across different angles may stay, in axes and spins too, and leave a residue
  near 1e-16 of their size. Five moves of 1, with `turn z 72` before each, give y = 1.1e-16.
- Right formulas may be refused, with exit code 3, at a huge fixed angle, where the matrices lose
  their digits, or where a tool's reach or speed is too large for a double. A joint that's in no
  tool's chain may be geared past what a double holds.
- All tools share one function, so a sine that two of them need is computed once.
- A joint in a tool's chain that can't move it, such as a roll about the tool's own axis, still has
  a rate, so the structs keep their fields when a length changes. It's exactly zero, unless it only
  cancels across different angles, as above. A joint whose gear ratios cancel to zero drives nothing,
  and gives the tool no rate.
- A gear has no constant term. Write a joint's zero offset as a `turn` or a `move` beside it.
- Gear ratios are between radians and lengths, never degrees. A joint is geared at most once, and
  gears can't form a circle. A `gear` line may be anywhere in the file.
- A name is an ASCII letter, and then letters, digits or `_`. Links and tools share one set of names,
  and joints have another. A tool can be a parent, and there has to be at least one tool.
- Numbers are exact until the code is made, and have to be within a double's normal range.
- Turns are combined when only offsets, right angles and turns that cancel lie between them.
- A fixed turn that isn't a right angle becomes part of a parallel joint's angle, or else two rounded
  numbers.
- Sample poses and speeds are the same on every run. README.md says how widely each input is sampled.
  A double limits that to 1.4e305. If a tool has a turn and a slide whose inputs would be widened by
  factors that multiply to over 4e304, the limit for all inputs is 7e152.
- A robot with no joints gets a function that takes only `out`.
- Lines end with LF or CR LF. Any other line break is a mistake if its line has more than white space
  both before and after it, counting any comment: a lone CR, a form feed, a vertical tab, U+0085, U+2028
  or U+2029. Elsewhere a CR or a form feed is harmless, and the other four only at a comment's end.
- A line's comment is all that follows its first `#`, less the white space at both ends. That's
  Unicode's white space, so it includes a no-break space. If nothing is left, there's no comment.
- `--comments` copies the text as it's written, on one line however long, and even with a U+202E that
  GCC warns of. Each byte that isn't UTF-8 becomes one U+FFFD.
- A copied comment that ends in `\` or `??/` gets ` //` after it. So does one where only spaces and
  control characters follow those, since GCC looks past a NUL there.
- Only one mistake is reported: the first line that can't be read, or else a gear with an unknown
  joint or a circle. The check's summary goes to standard error.
