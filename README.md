# jointgen

Turns a description of a robot arm into simplified, straight-line C for each tool's position, and
for each joint's effect on it (the Jacobian). Before it prints anything, it checks the formulas
against plain matrix multiplication at sample poses.

Build it with `stet build`, which writes tmp/main, and then:

    tmp/main examples/surgical.robot > arm.h

With no file, it reads standard input. `--name NAME` replaces `arm` in the C names, and
`--samples N` checks N poses in place of 100. It exits with 1 for a mistake in the description, 2 for
a wrong option or a failure to read or write, and 3 if the formulas fail the check.

## Describing a robot

    link upper on base
      turning shoulder about z
      move x 0.4
    tool tip on upper
      turning elbow about z
      move x 0.25

| Line | Meaning |
|-|-|
| `link NAME on PARENT` | Starts a link at the end of an earlier one, or on `base`. The steps below it lead to its own end. |
| `tool NAME on PARENT` | The same, and formulas are printed for its end. |
| `move x 0.4` | A fixed offset, in any one unit of length. |
| `turn x 90` | A fixed turn, in degrees, by the right-hand rule. |
| `sliding NAME along z` | A sliding joint. |
| `turning NAME about z` | A turning joint, whose value is in radians. |
| `gear NAME = 1/2 * a - b` | Makes a joint follow others, from any link. It's then no longer an input. |

Each step is in the frame that the steps before it leave. An axis is `x`, `y`, `z`, `-x`, `-y` or
`-z`, and fixed turns point a joint any other way. Numbers look like `-0.35`, `25e-3` or `360/7`.
`#` starts a comment, and indentation is up to you.

## Using the code

For the robot above, this prints the tip's x, and how fast its y changes with the elbow:

    #include <stdio.h>
    #include "arm.h"

    int main(void)
    {
        struct arm_joints joints = { .q_shoulder = 0.0, .q_elbow = 0.0 };
        struct arm_tools tools;
        arm_kinematics(&joints, &tools);
        printf("%g %g\n", tools.tool_tip.position[0], tools.tool_tip.per_elbow[1]);  // 0.65 0.25
    }

The header is C99, and links with `-lm`. A tool's velocity is the sum of its `per_` vectors, each
times that joint's speed.

## How sure it is

**Proved**
- The only thing written to standard output is the C for formulas that have passed the check below.
  The check itself, and the wording of the C, are only tested.
- A fixed angle is split exactly into right angles and a rest, which is zero for a multiple of 90
  degrees. Those right angles turn the axes by exact zeros and ones, as the rotation formula says.
  Reading the numbers, adding them up and applying this along a chain are only tested.
- No two lines of the derived code do the same operation on the same operands, so no sine or cosine
  of a line is taken twice. That equal or opposite angles get the same line is only tested.

**Checked on every run**
- At each sample pose, every tool's position and velocity match the matrices, to a billionth of how
  far and how fast it could go.
- No tool's formulas use a joint outside its chain, unless that joint drives one inside.
- Each line of the derived code uses only earlier lines.

**Only tested**
- That the formulas are right at other poses, that zero terms are dropped and parallel turns
  combined, and that mistakes in a description are refused.
- The printed C. test/compiled.py compiles it for 150 random robots, and compares its results with
  an independent reference.

The code grows with a chain's length times the number of joints that move it. A chain of 100 free
joints gives 10,000 lines at once, and one of 1,000 gives a million, in 5 seconds and 540 MB.
