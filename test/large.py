#!/usr/bin/env python3
"""Runs a long line of dryers through the built program, and checks its exact figures."""
import os
import re
import subprocess
import sys
import time
from fractions import Fraction

STEPS = int(sys.argv[1]) if len(sys.argv) > 1 else 50


def moisture(step):
    """The percentage of water in what leaves a step, as it's written in the drawing."""
    return f"{70 - 60 * (step + 1) / STEPS:.3f}"


def drawing(feed, product):
    """The steps run down the page. Each loses steam, and every tenth sends some material back."""
    lines = [f"      roots 70% {feed}", "          |", "          v"]
    for step in range(STEPS):
        has_loop, ends_loop = step % 10 == 0 and step + 1 < STEPS, step % 10 == 1
        left = "  +---> " if has_loop else "  +---- " if ends_loop else " " * 8
        side = "  |" if has_loop else "   "
        lines += [
            f"{left}[S{step}] --> steam{step} 100%",
            f"{side}       |",
            f"{side}       | {moisture(step)}%",
            f"{side}       v",
        ]
    return "\n".join(lines + [f"        flour {product}"])


def run(what, text, exit_code):
    start = time.monotonic()
    done = subprocess.run(
        [os.environ["PROGRAM"], "--exact"], input=text, capture_output=True, text=True
    )
    print(f"{what}: {time.monotonic() - start:.1f} s")
    assert done.returncode == exit_code, (done.returncode, done.stderr)
    assert "no room" not in done.stdout
    return done.stdout


# Only steam is lost, so all 300 kg of dry matter ends up in the flour, at 10% water.
page = run("solved", drawing("1000 kg", ""), 0)
weights = dict(re.findall(r"^(steam\d+|flour) +out of S\d+ +=(\S+) kg", page, re.M))
assert Fraction(weights["flour"]) == Fraction(1000, 3)
last = STEPS - 1
before_last = 300 / (1 - Fraction(moisture(last - 1)) / 100)
assert Fraction(weights[f"steam{last}"]) == before_last - Fraction(1000, 3)

# Each loop hides two things: how much dry matter goes back, and how wet it is.
assert page.count(". Weigh ") == 2 * (STEPS // 10)
assert run("read back", page, 0) == page

assert "from roots: 100/3% by weight" in run("nothing weighed", drawing("", ""), 0)

page = run("conflict", drawing("1000 kg", "333 kg"), 1)
assert "the others make it 1000/3 kg (1/3 kg more)" in page
