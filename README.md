# jointgen

jointgen is for engineers who often change a robot arm's geometry, and need fresh formulas each time.
It reads a description of the arm's links and joints, and prints simplified, straight-line C for each
tool's position and for each joint's effect on it (the Jacobian). If you ask, it does the same for the
way a tool points. Before it prints anything, it checks the formulas against plain matrix
multiplication at sample poses, and reads its own C back to confirm that it's those formulas.

## A first example

The file examples/planar.robot describes a flat arm with a shoulder and an elbow:

```robot
link upper on base
  turning shoulder about z
  move x 0.4
tool tip on upper with orientation
  turning elbow about z
  move x 0.25
```

The program examples/planar.c bends the elbow by half a radian. It prints where the tip is, how fast
the tip moves with the elbow, and which way it points:

```c
#include <stdio.h>
#include "arm.h"

int main(void)
{
    struct arm_joints joints = { .q_shoulder = 0.0, .q_elbow = 0.5 };
    struct arm_tools tools;
    arm_kinematics(&joints, &tools);

    const double *at = tools.tool_tip.position;
    const double *rate = tools.tool_tip.per_elbow;
    const double *aim = tools.tool_tip.x_axis;
    printf("position:  %.3f %.3f %.3f\n", at[0], at[1], at[2]);
    printf("per elbow: %.3f %.3f %.3f\n", rate[0], rate[1], rate[2]);
    printf("x axis:    %.3f %.3f %.3f\n", aim[0], aim[1], aim[2]);
}
```

Run these commands from the top of the project. They build jointgen as tmp/main, make the header, and
then compile and run the program:

```sh
stet build
tmp/main examples/planar.robot > tmp/arm.h
cc -I tmp examples/planar.c -o tmp/planar -lm
tmp/planar
```

jointgen reports on standard error that the formulas matched the matrices, and the program prints:

```output
position:  0.619 0.120 0.000
per elbow: -0.120 0.219 0.000
x axis:    0.878 0.479 0.000
```

The file examples/surgical.robot describes a larger robot, with gears and two tools.

## Options and exit codes

With no file, jointgen reads standard input. `--name NAME` replaces `arm` in the C names, `--samples N`
checks N poses in place of 100, and `--comments` copies your comments on joints and tools into the
header. It exits with 1 for a mistake in the description, 2 for a wrong option or a failure to read
or write, and 3 if the formulas or their C fail the check.

## Describing a robot

| Line | Meaning |
|-|-|
| `link NAME on PARENT` | This starts a link at the end of an earlier one, or on `base`. The steps below it lead to its own end. |
| `tool NAME on PARENT` | This starts a link too, and formulas are printed for its end. |
| `tool NAME on PARENT with orientation` | This starts a tool that also gets axes and spins. |
| `move x 0.4` | This is a fixed offset, in any one unit of length. |
| `turn x 90` | This is a fixed turn, in degrees, by the right-hand rule. |
| `sliding NAME along z` | This is a sliding joint. |
| `turning NAME about z` | This is a turning joint, whose value is in radians. |
| `gear NAME = 1/2 * a - b` | This makes a joint follow others, from any link. |

Each step is in the frame that the steps before it leave. An axis is `x`, `y`, `z`, `-x`, `-y` or
`-z`, and fixed turns point a joint any other way. Numbers look like `-0.35`, `25e-3` or `360/7`.
`#` starts a comment, and indentation is up to you.

A tool's *chain* is all the steps from the base to its end. The joints that aren't geared are the
*inputs*. A geared joint has no field, rate or spin of its own, since its effect is counted in those
of the inputs that drive it.

Gears may go through any number of other gears, since only the net ratios matter. Add up the sizes of
the net ratios from all the inputs to one tool's turning joints. If that's over 300,000, the angles may
lose so many digits that right formulas are refused, with exit code 3.

Code that disagrees with the matrices is never printed, even under that limit. So the limit gives way
where the C itself loses its digits, by adding many inputs with fractional ratios to one very large
angle. For example, take a tool with orientation, `gear m = 299000 * a`, and then 300 pairs of joints
about the same axis, each geared as in `k = 0.68 * j`. Its C is over a billionth off, and is refused.

## Using the code

The header is C99, and links with `-lm`. Each tool has a `position`, and a *rate* named `per_JOINT`
for each input that's in its chain or drives a joint there. Each is x, y and z in the base's frame. A
tool's velocity is the sum of its rates, each times that joint's speed.

The include guard is `JOINTGEN_NAME_XXXXXXXX_H`. Its eight upper-case hexadecimal digits are the CRC-32,
as in zip, of every byte after the `#define` line, comments included. So including the same header
twice is harmless, but a stale one and a fresh one don't compile together. To use two robots in one
C file, give each its own `--name`.

## Which way a tool points

End a tool's line in `with orientation`, as the first example does. That applies to this tool alone,
and not to tools on it. After its position and its rates, the tool then has these vectors, all in the
base's frame:

| Vector | Meaning |
|-|-|
| `x_axis`, `y_axis`, `z_axis` | These are the unit axes of the frame that the tool's last step leaves. They're the columns of its rotation matrix. |
| `spin_JOINT` | This is the tool's angular velocity for each unit of that joint's speed, in radians, by the right-hand rule. There's one for each `per_JOINT`, and gears count in the same way. |

The tool's angular velocity is the sum of its spins, each times that joint's speed.

Without gears, orientation adds at most 20 multiplications, additions and subtractions for each turning
joint in the tool's chain, and 20 for each fixed turn there that isn't a multiple of 90 degrees.

## Your comments in the header

With `--comments`, the comment at the end of a `sliding`, `turning` or `tool` line is copied into the
header. Say that jaw.robot holds this:

    tool jaw on base  # Large needle driver
      turning yaw about z  # 0 faces the table

Then `tmp/main --comments jaw.robot` puts the comments on the joint's field, at the end of the tool's
struct, and above the tool's formulas:

    double q_yaw;  // radians: 0 faces the table
    } tool_jaw;  // Large needle driver
    // jaw: Large needle driver

A geared joint has no field, so its comment isn't printed. Nor are those on other lines. The text is
copied as it's written, less the white space at its ends. If it ends in `\` or `??/`, then ` //` is
added, since C would otherwise take the header's next line as comment too.

## The check

Each input and its speed are sampled within pi of zero. But if an input's net ratios to the joints in
tools' chains are all under 1 in size, and not all zero, as with one in encoder counts, it's sampled
widely enough that the largest moves its joint by up to pi, so far as a double can hold that.

The check can still miss four kinds of error:
- **A wrong ratio can pass if it's tiny beside the same input's largest,** to any joint in any tool's
  chain. An input that's in a chain itself has a ratio of 1 there. With `counts` in the chain and
  `gear elbow = 7.5e-9 * counts`, positions and rates whose ratio is 5% off can pass. Spins, if you ask
  for orientation, would show it.
- **A wrong ratio can pass if it's too small for a double to make up for,** such as 1e-320.
- **An error can pass if it's under a billionth** of how far or how fast the tool could go. That counts
  each slide's sampled travel, so it can hide a mistake in a length that's tiny beside pi.
- **An error passes if it only shows at other poses** than the samples.

## How sure it is

### What's proved

The proofs cover runs that finish, and take the claims of Stet's own libraries as given.

These things are proved about the check:
- **Only checked code is printed.** A header is printed only for the robot that was read, after its
  formulas have passed the check and its text has been read back. That run writes nothing else to
  standard output.
- **Positions and velocities pass only if they match the matrices** at every sample, for every tool.
  They have to be finite, and right to a billionth of how far and how fast the tool could go if none
  of its steps canceled.
- **Axes and spins have to match too.** Each entry of an axis has to be right to a billionth, and each
  spin to a billionth of how fast its joint could turn the tool if none of the turns canceled.
- **The samples obey the gears.** The check works out each joint's net ratio to each input for itself,
  in exact fractions. A geared joint's sample is the sum of the inputs times those ratios, in doubles.
  Turning a fraction into a double is only tested.

The check's other numbers are only tested. That covers choosing the inputs' samples, evaluating the
formulas, getting the expected values from the matrices, and working out how far and how fast a tool
could go or turn.

These are proved about the formulas, before they're written as C:
- **No outside joint is used.** A tool's formulas use a joint only if it's in the tool's chain, or
  drives one that is by ratios that don't cancel. The tool has a rate for just those joints, leaving
  out any that are geared.
- **Just the tools that ask have axes and spins,** with a spin for each rate, in the same order.
- **Each sine and cosine is derived once,** across all tools. Angles with a joint in them share one
  sine and one cosine if they're equal or opposite, give or take right angles. An operation on the
  same values, in the same order, is also derived once. That the C repeats no sine or cosine is
  checked on every run, and that it repeats nothing else is only tested.
- **Deriving the formulas never mixes up tools' comments.** Reading comments and printing them are
  only tested, as is all that happens to a joint's.

These are proved about a tool's chain, which is simplified in exact fractions before the formulas are
derived:
- **Every tool gets its whole chain,** with exactly the steps from the base to its end.
- **Lengths, angles and ratios are added and scaled exactly,** and equal sums are always seen as equal.
- **A geared joint is the sum of its drivers times their ratios.**
- **Right angles leave nothing to round.** However parallel turns add up, no turn is left that's a
  fixed multiple of 90 degrees. If all of a chain's fixed turns are right angles, no fixed angle is
  left at all. If it has no turning joint either, its position is the exact sum of its moves, each
  along the right axis, and its own axes point exactly the right way.

Exactness ends there. The formulas hold doubles, so a ratio of 1/3 is rounded, and terms that cancel
only across different angles may leave about 1e-16 of their size in place of a zero. Two things aren't
proved, but are checked at the samples: that the formulas follow the simplified chain, and that each
step points the right way in a chain with a turning joint or a fixed turn that isn't a right angle.

### What's checked on every run

- The formulas agree with the matrices at the samples, and use no outside joint, as above.
- The C, parsed by C's rules, does exactly the formulas' operations in their order. It sets each
  field once, defines each name once and before its use, and takes no sine or cosine twice. No
  comment runs on into the next line, or ends before its own line does. The include guard has the
  checksum of all that follows it. The reader that checks this is only tested.
- Each link's parent comes before it, and each derived line uses only earlier lines.

### What's only tested

- The formulas are right at other poses, zero terms are dropped, and parallel turns are combined.
- Right formulas pass the check up to the limit on gears, except where the C loses its digits.
- Orientation stays within its 20 operations for each turn.
- Each comment is printed beside its own joint or tool, and without `--comments` none is copied.
- Different headers get different guards, and a compiler refuses the two together. A CRC-32 is the
  same by chance for about one pair in 4 billion.
- A description and its numbers are read as they're written, and mistakes are refused with their
  lines. The check can't see a misreading, so generated robots are written out and read again.
- No name clashes with the include guard, and a real compiler reads the C in the same way as jointgen.
  test/compiled.py compiles it for 200 random robots, 50 of them with awkward comments, and compares
  its results with an independent reference. It skips itself if there's no `cc`.

To run the proofs and then the tests, use `stet prove --thorough` and `stet test --thorough --scripts`.

## Large robots

The code grows with a chain's length times the number of joints that move it. A chain of 100 free
joints gives 10,000 lines at once, and one of 1,000 gives a million, in 3 seconds and 550 MB, with
or without orientation. Each tool adds its own: a tool on each of 50 segments with crossing axes gives
47,000 lines.
