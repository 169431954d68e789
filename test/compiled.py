#!/usr/bin/env python3
"""Compiles the C that $PROGRAM prints for random robots, and runs it.

The program reads its own C back, but not with a real compiler, and its check shares its parser with
the formulas. This covers both, with a reference that shares nothing: quaternions, and complex-step
derivatives.
"""
import cmath
import math
import os
import random
import re
import shutil
import subprocess
import sys
from fractions import Fraction

ROBOT_COUNT = 150
COMMENTED_COUNT = 50
AXES = ["x", "y", "z", "-x", "-y", "-z"]
LENGTHS = ["0", "1", "-1", "0.1", "0.2", "-0.3", "2/3", "25e-3"]
ANGLES = ["90", "-90", "180", "270", "30", "-60", "45", "0.01", "360/7"]
RATIOS = ["1", "-1", "-1", "2", "-1/3", "0.68"]
# Keywords, macros and the printed code's own names make legal joint names too.
NAMES = ["double", "NAN", "in", "out", "sin", "t1", "s1", "linux"] + [f"j{n}" for n in range(60)]
# Most of these mean something to C, which has to take them all as comment.
COMMENTS = ["±170°", "D:\\drawings\\", "really??/", "\\ \0", "??/\0", "/* a", "*/ b", '"', "#error"]


class Robot:
    def __init__(self, rng):
        self.text, self.joints, self.gears, self.tools = "", [], {}, {}
        chains, self.oriented = {"base": []}, set()
        link_count = rng.randint(1, 6)
        for link in range(link_count):
            name, parent = f"l{link}", rng.choice(list(chains)[-2:])
            is_tool = link == link_count - 1 or rng.random() < 0.3
            if is_tool and rng.random() < 0.6:
                self.oriented.add(name)
            ending = " with orientation" if name in self.oriented else ""
            self.text += f"{'tool' if is_tool else 'link'} {name} on {parent}{ending}\n"
            chains[name] = chains[parent] + [self.add_step(rng) for _ in range(rng.randint(0, 7))]
            if is_tool:
                self.tools[name] = chains[name]

        order = rng.sample(self.joints, len(self.joints))
        for at, joint in enumerate(order):
            if at > 0 and rng.random() < 0.3:
                self.add_gear(rng, joint, rng.sample(order[:at], min(at, rng.randint(1, 2))))
        self.inputs = [joint for joint in self.joints if joint not in self.gears]

    def add_step(self, rng):
        is_turn, axis = rng.random() < 0.55, rng.choice(AXES)
        if rng.random() < (0.55 if is_turn else 0.25):
            joint = NAMES[len(self.joints)]
            self.joints.append(joint)
            self.text += f"turning {joint} about " if is_turn else f"sliding {joint} along "
            self.text += f"{axis}\n"
            return is_turn, axis, joint
        number = rng.choice(ANGLES if is_turn else LENGTHS)
        self.text += f"{'turn' if is_turn else 'move'} {axis} {number}\n"
        return is_turn, axis, float(Fraction(number)) * (math.pi / 180 if is_turn else 1)

    def add_gear(self, rng, joint, drivers):
        self.gears[joint] = {driver: rng.choice(RATIOS) for driver in drivers}
        terms = " + ".join(f"{ratio} * {driver}" for driver, ratio in self.gears[joint].items())
        self.text += f"gear {joint} = {terms.replace('+ -', '- ')}\n"

    def value(self, joint, pose):
        if joint not in self.gears:
            return pose[joint]
        return sum(float(Fraction(r)) * self.value(d, pose) for d, r in self.gears[joint].items())

    def movers(self, tool):
        """The joints that are in a tool's chain, or drive one that is."""
        found = [amount for _, _, amount in self.tools[tool] if isinstance(amount, str)]
        for joint in found:
            found.extend(self.gears.get(joint, []))
        return set(found)

    def position(self, tool, pose, point=(0, 0, 0)):
        for is_turn, axis, amount in reversed(self.tools[tool]):
            if isinstance(amount, str):
                amount = self.value(amount, pose)
            unit = [(-1 if axis[0] == "-" else 1) * (axis[-1] == name) for name in "xyz"]
            if is_turn:
                w, v = cmath.cos(amount / 2), [u * cmath.sin(amount / 2) for u in unit]
                t = [2 * entry for entry in cross(v, point)]
                point = [p + w * a + b for p, a, b in zip(point, t, cross(v, t))]
            else:
                point = [p + u * amount for p, u in zip(point, unit)]
        return point

    def rate(self, tool, pose, joint):
        nudged = {**pose, joint: pose[joint] + 1e-30j}
        return [entry.imag / 1e-30 for entry in self.position(tool, nudged)]

    def axes(self, tool, pose):
        origin = self.position(tool, pose)
        ends = [self.position(tool, pose, unit) for unit in [(1, 0, 0), (0, 1, 0), (0, 0, 1)]]
        return [[a - b for a, b in zip(end, origin)] for end in ends]

    def spin(self, tool, pose, joint):
        """Half the sum of each axis crossed with its own rate."""
        axes = self.axes(tool, {**pose, joint: pose[joint] + 1e-30j})
        parts = [cross([e.real for e in axis], [e.imag / 1e-30 for e in axis]) for axis in axes]
        return [sum(entries) / 2 for entries in zip(*parts)]


def cross(a, b):
    return [a[i - 2] * b[i - 1] - a[i - 1] * b[i - 2] for i in range(3)]


def calls_for(robot, name, header, rng):
    """Yields C that prints a vector, and the vector that's expected, for each tool."""
    pose = {joint: rng.uniform(-4, 4) for joint in robot.inputs}
    for tool in robot.tools:
        movers = robot.movers(tool)
        vectors = {"position": [entry.real for entry in robot.position(tool, pose)]}
        for joint in robot.inputs:
            rate = robot.rate(tool, pose, joint)
            if f"out->tool_{tool}.per_{joint}[0]" in header:
                assert joint in movers, f"{tool} has a rate for {joint}:\n{robot.text}"
                vectors[f"per_{joint}"] = rate
            else:
                assert max(map(abs, rate)) < 1e-12, f"{tool} lacks {joint}'s rate:\n{robot.text}"

        if tool in robot.oriented:
            rated = [joint for joint in robot.inputs if f"per_{joint}" in vectors]
            for label, axis in zip("xyz", robot.axes(tool, pose)):
                vectors[f"{label}_axis"] = [entry.real for entry in axis]
            for joint in rated:
                vectors[f"spin_{joint}"] = robot.spin(tool, pose, joint)
        assert re.findall(rf"out->tool_{tool}\.(\w+)\[0\]", header) == list(vectors), robot.text

        # A NaN would spoil any formula that used a joint from outside the chain.
        values = ", ".join(f".q_{j} = {pose[j] if j in movers else 'NAN'}" for j in robot.inputs)
        joints = f"&(struct {name}_joints){{{values}}}, " if robot.inputs else ""
        shows = "".join(f"show(out.tool_{tool}.{field}); " for field in vectors)
        call = f"{{ struct {name}_tools out; {name}_kinematics({joints}&out); {shows}}}\n"
        yield call, [(f"{tool}.{field} of\n{robot.text}", v) for field, v in vectors.items()]


def run(*command, text=""):
    result = subprocess.run(command, input=text, capture_output=True, encoding="utf-8")
    assert result.returncode == 0, f"{result.stderr}\n{text}"
    return result.stdout


def header_with_comments(robot, name, rng):
    text = "".join(f"{line}  # {rng.choice(COMMENTS)}\n" for line in robot.text.splitlines())
    return run(os.environ["PROGRAM"], "--name", name, "--comments", text=text)


def main():
    if not shutil.which("cc"):
        with open(os.environ["SKIP_FILE"], "w") as skip:
            skip.write("there's no C compiler")
        return

    rng = random.Random(1)
    headers, calls, expected = "", "", []
    for number in range(ROBOT_COUNT + COMMENTED_COUNT):
        robot, name = Robot(rng), f"robot{number}"
        if number < ROBOT_COUNT:
            header = run(os.environ["PROGRAM"], "--name", name, text=robot.text)
        else:
            header = header_with_comments(robot, name, rng)
        trigonometry = re.findall(r"\b(?:sin|cos)\(.*", header)
        assert len(trigonometry) == len(set(trigonometry)), header
        headers += header
        for call, vectors in calls_for(robot, name, header, rng):
            calls += call
            expected += vectors

    with open("robots.c", "w", encoding="utf-8") as source:
        source.write(headers + "#include <stdio.h>\n")
        source.write('static void show(double *v) { printf("%a %a %a\\n", v[0], v[1], v[2]); }\n')
        source.write(f"int main(void) {{\n{calls}}}\n")

    # These warnings also catch a value that's used before it's computed, or never used.
    run(*"cc -std=c99 -pedantic -Wall -Wextra -Werror robots.c -o robots -lm".split())
    lines = run("./robots").splitlines()
    assert len(lines) == len(expected)
    for line, (label, vector) in zip(lines, expected):
        found = [float.fromhex(word) for word in line.split()]
        if not all(abs(a - b) < 1e-11 for a, b in zip(found, vector)):
            sys.exit(f"found {found}, but expected {vector}, for {label}")


main()
