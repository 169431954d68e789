# Notes

## Open questions about the spec
- **Which language is printed?** The spec doesn't say. It's C, since that's what bench controllers
  usually run.
- **Is a tool's position only where it is, or also which way it points?** Only where it is. To
  follow a direction, add a second tool one unit along it.
- **What's the effect of a geared joint?** It can't move alone, so it has no rate of its own. Its
  effect is counted in the rates of the joints that drive it.

## Rules that must always hold
1. The formulas put each tool where plain matrix multiplication puts it, and give each joint the
   effect that it really has, counting its gears.
2. Code that disagrees with the matrices at a sample pose is never printed.
3. Fixed right-angle turns produce exact zeros and ones, never 6e-17.
4. Each distinct sine or cosine is computed once, before its first use.
5. A joint outside a tool's chain never appears in that tool's formulas, unless it drives one inside.
6. A mistake in my description is refused with its line, and never guessed at.
