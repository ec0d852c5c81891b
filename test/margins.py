#!/usr/bin/env python3
"""Runs a line of twenty presses with margins through the built program, and checks its ranges."""
import os
import re
import subprocess
import time
from fractions import Fraction

STEPS = 20
KILOGRAMS, POINTS = Fraction("0.5"), Fraction("0.1")

# The water in the roots and then in each cake, and in the juice that each press loses.
CAKES = [f"{66 - 1.3 * step - step % 3 / 10:.1f}" for step in range(STEPS + 1)]
JUICES = [f"{93 - step % 7 * 1.1:.1f}" for step in range(STEPS)]


def drawing(product):
    lines = ["margins: 0.5 kg, 0.1%", "", f"roots 10000 kg {CAKES[0]}%"]
    for step in range(STEPS):
        lines += ["  |", "  v", f"[S{step}] --> juice{step} {JUICES[step]}%", "  |"]
        lines += [f"  | {CAKES[step + 1]}%"]
    return "\n".join(lines + ["  v", f"flour {product}"])


def run(what, text, exit_code):
    start = time.monotonic()
    done = subprocess.run(
        [os.environ["PROGRAM"], "--exact"], input=text, capture_output=True, text=True
    )
    print(f"{what}: {time.monotonic() - start:.1f} s")
    assert done.returncode == exit_code, (done.returncode, done.stderr)
    assert "no room" not in done.stdout
    return done.stdout


def ends(figure):
    return [Fraction(figure) - POINTS, Fraction(figure) + POINTS]


def flour(best):
    """A press keeps (juice - before) / (juice - after) of the weight. That only rises or only falls
    with each water figure, so the least and the most flour come from the ends of the margins."""
    roots = best(10000 - KILOGRAMS, 10000 + KILOGRAMS)
    weights = {water: roots for water in ends(CAKES[0])}
    for step in range(STEPS):
        weights = {
            after: best(
                weight * (juice - before) / (juice - after)
                for before, weight in weights.items()
                for juice in ends(JUICES[step])
            )
            for after in ends(CAKES[step + 1])
        }
    return best(weights.values())


least, most = flour(min), flour(max)
page = run("ranges", drawing(""), 0)
shown = re.search(r"^flour +out of S\d+ +(\S+)\.\.(\S+) kg", page, re.M)
assert [Fraction(end) for end in shown.groups()] == [least, most]
assert page.count(" solved ") == STEPS and "Gap" not in page
assert run("read back", page, 0) == page

page = run("gap", drawing(f"{int(most)} kg"), 0)
assert "== Results ==\n\nGap 1: " in page and page.count(" solved ") == STEPS

page = run("conflict", drawing(f"{int(most) + 2} kg"), 1)
assert f"the others allow at most {most} kg" in page

# With the water in one juice untested, one weighing is left, and it's that of the flour.
untested = f" juice9 {JUICES[9]}%", " juice9"
page = run("product first", drawing("(product)").replace(*untested), 0)
assert "  1. Weigh flour.\n     That settles the yield by weight.\n" in page and "  2. " not in page
page = run("product weighed", drawing(f"{int(most)} kg (product)").replace(*untested), 0)
assert re.search(r"from roots: \S+\.\.\S+% by weight", page) and "Measure next" not in page


def losses(margin):
    """Every second arrow is weighed, and each pair of steps loses a kilogram more than the last."""
    lines, weight = [f"margins: {margin}", "", "roots 10000 kg"], 10000
    for step in range(STEPS):
        lines += ["  |", "  v", f"[S{step}]", "  |"]
        if step % 2:
            weight -= step // 2 + 1
            lines += [f"  | {weight} kg"]
    return "\n".join(lines + ["  v", "flour"])


for what, margin, exit_code in [("gaps", "50 kg", 0), ("conflicts", "0.1 kg", 1)]:
    page = run(what, losses(margin), exit_code)
    assert page.count(": these figures ") == STEPS // 2
    if what == "gaps":
        assert re.findall(r"\((\d+) kg less\)", page) == [str(n + 1) for n in range(STEPS // 2)]
