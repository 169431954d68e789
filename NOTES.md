# Notes

## Rules that must always hold
1. The formulas put each tool and its axes where plain matrix multiplication puts them. Each rate and
   spin is how that joint really moves and turns the tool, counting its gears.
2. Code that disagrees with the matrices at a sample pose is never printed. That's the C itself,
   and not just the formulas behind it.
3. Fixed right-angle turns produce exact zeros and ones, never 6e-17.
4. Each distinct sine or cosine is computed once, before its first use, however many tools need it.
5. A joint outside a tool's chain never appears in that tool's formulas, unless it drives one inside.
6. A mistake in my description is refused with its line, and never guessed at.
7. Without gears, a tool's orientation adds at most 20 multiplications, additions and subtractions
   for each turning joint in its chain, and 20 for each fixed turn there that isn't a multiple of 90
   degrees. A change of sign isn't counted.
8. A comment is only ever printed beside the joint or tool whose line it's on.
9. One robot's header never silently stands in for another's. A CRC-32 in the guard is enough for that.
10. Right formulas pass however their gears are written, so long as the sizes of the net ratios from
    the inputs to each tool's turning joints add up to at most 300,000. This gives way to rule 2 where
    the C itself loses its digits, adding many inputs with fractional ratios to one very large angle.

Rules 2 to 5 cover axes and spins as well as positions and rates.

## Other rules that a user would notice
Descriptions:
- A name is an ASCII letter, and then letters, digits or `_`. Links and tools share one set of names,
  and joints have another. A tool can be a parent, and there has to be at least one tool.
- `with orientation` on a `link` line is a mistake, as is `with` followed by nothing or by anything
  else. Both words are legal names.
- Numbers have to be within a double's normal range.
- A gear has no constant term. Write a joint's zero offset as a `turn` or a `move` beside it.
- Gear ratios are between radians and lengths, never degrees. A joint is geared at most once, and
  gears can't form a circle. A `gear` line may be anywhere in the file.
- Lines end with LF or CR LF. Any other line break is a mistake if its line has more than white space
  both before and after it, counting any comment: a lone CR, a form feed, a vertical tab, U+0085, U+2028
  or U+2029. Elsewhere a CR or a form feed is harmless, and the other four only at a comment's end.
- Only one mistake is reported: the first line that can't be read, or else a gear with an unknown
  joint or a circle.

The header:
- All tools share one function. For a robot with no joints, it takes only `out`.
- A joint in a tool's chain that can't move or turn it, such as a roll about the tool's own axis, still
  has a rate and any spin, so the structs keep their fields when a length changes. They're exactly zero,
  unless they only cancel across different angles.
- Turns are combined when only offsets, right angles and turns that cancel lie between them. A fixed
  turn that isn't a right angle becomes part of a parallel joint's angle, or else two rounded numbers.
- The two lines of comment on axes and spins appear only if some tool has them.

Copied comments:
- A line's comment is all that follows its first `#`. The white space that's trimmed is Unicode's, so
  it includes a no-break space. If nothing is left, there's no comment.
- A comment stays on one line however long it is, and keeps even a U+202E that GCC warns of. Each byte
  that isn't UTF-8 becomes one U+FFFD.
- A last `\` or `??/` gets its ` //` even if spaces and control characters follow it, since GCC looks
  past a NUL there.

The check:
- Sample poses and speeds are the same on every run. A double limits their size to 1.4e305. If a tool
  has a turn and a slide whose inputs would be widened by factors that multiply to over 4e304, the limit
  for all inputs is 7e152.
- Right formulas may be refused, with exit code 3, at a huge fixed angle, where the matrices lose
  their digits, or where a tool's reach or speed is too large for a double. A joint that's in no
  tool's chain may be geared past what a double holds.
