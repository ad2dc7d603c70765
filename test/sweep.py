#!/usr/bin/env python3
# Runs the built program's finest sweep on thousands of stars, and a coarse one on a million. The ends
# of two stretches are then tried, and have to show the same states.
import os, pathlib, random, subprocess

example = pathlib.Path(__file__).resolve().parent.parent / "example"


def run(*options):
    return subprocess.run(
        [os.environ["PROGRAM"], "stars", "--camera", "camera", "--blur", example / "blur.txt",
         "--target", "target", "--seconds", "1", "--out", "previews", *options],
        text=True, capture_output=True,
    ).stdout.split("\n\n")


def cells(table):
    return [line.split() for line in table.splitlines()[1:]]


def hundredths(degrees):
    return round(100 * float(degrees))


# The target is at the center, so it's never off. At angle 0, a bright star's spill runs through it.
def check(count, turn_with, step, limit):
    camera = (example / "camera.txt").read_text().replace("with camera", f"with {turn_with}")
    pathlib.Path("camera").write_text(camera)
    with open("stars", "w") as stars:
        print("target,10,0,19\nglare,10,0.005,3", file=stars)
        for index in range(count):
            ra, dec = (random.uniform(-0.1, 0.1) for _ in range(2))
            magnitude = max(22 - random.expovariate(0.4), 8)
            print(f"s{index},{10 + ra:.6f},{dec:.6f},{magnitude:.2f}", file=stars)

    _, _, table, verdict = run("--angles", "0", "--limit", str(limit), "--sweep", f"0:360:{step}")
    stretches = cells(table)
    assert {row[2] for row in stretches} == {"clear", "blocked"}, table
    assert ["blocked", "glare"] in [[row[2], row[4]] for row in stretches], table
    assert verdict.startswith("Safest angle: "), verdict
    for row, following in zip(stretches, stretches[1:] + stretches[:1]):
        assert (hundredths(row[1]) + hundredths(step)) % 36_000 == hundredths(following[0]), row
        assert row[2] != following[2] and (int(row[3]) > limit) == (row[2] == "blocked"), row
    assert sum((hundredths(row[1]) - hundredths(row[0])) % 36_000 + hundredths(step)
               for row in stretches) == 36_000

    ends = {angle: row for row in stretches[-2:] for angle in row[:2]}
    tried = cells(run("--angles", ",".join(ends))[0])
    assert [row[0] for row in tried] == list(ends)
    for angle, unwanted, *_ in tried:
        _, _, state, worst, _ = ends[angle]
        assert int(unwanted) <= int(worst) and (int(unwanted) > limit) == (state == "blocked"), angle


random.seed(1)
check(5000, "camera", 0.01, 20)
check(5000, "sky", 1, 20)
check(1_000_000, "camera", 30, 300_000)
