#!/usr/bin/env python3
# Sweeps crowded fields through the built program, and then two stars under very long spikes.
import pathlib, random, resource
from tool import rehearse, write_camera


def paragraphs(**options):
    return rehearse(target="target", seconds=1, **options).stdout.split("\n\n")


def cells(table):
    return [line.split() for line in table.splitlines()[1:]]


def hundredths(degrees):
    return round(100 * float(degrees))


# The target is at the center, so it's never off. At angle 0, a bright star's spill runs through it.
# The ends of two stretches are tried afterward, and have to show the same states as in the sweep.
def check_crowd(count, turn_with, step, limit):
    write_camera(supports_turn_with=turn_with)
    with open("stars", "w") as stars:
        print("target,10,0,19\nglare,10,0.005,3", file=stars)
        for index in range(count):
            ra, dec = (random.uniform(-0.1, 0.1) for _ in range(2))
            magnitude = max(22 - random.expovariate(0.4), 8)
            print(f"s{index},{10 + ra:.6f},{dec:.6f},{magnitude:.2f}", file=stars)

    _, _, table, verdict = paragraphs(angles="0", limit=limit, sweep=f"0:360:{step}")
    stretches = cells(table)
    assert {row[2] for row in stretches} == {"clear", "blocked"}, table
    assert ["blocked", "glare"] in [[row[2], row[4]] for row in stretches], table
    assert verdict.startswith("Safest angle: "), verdict
    for row, following in zip(stretches, stretches[1:] + stretches[:1]):
        assert (hundredths(row[1]) + hundredths(step)) % 36_000 == hundredths(following[0]), row
        assert row[2] != following[2] and (int(row[3]) > limit) == (row[2] == "blocked"), row
    assert sum((hundredths(row[1]) - hundredths(row[0])) % 36_000 + hundredths(step)
               for row in stretches) == 36_000

    ends = {angle: row for row in stretches[-2:] for angle in row[:2]}
    tried = cells(paragraphs(angles=",".join(ends))[0])
    assert [row[0] for row in tried] == list(ends)
    for angle, unwanted, *_ in tried:
        _, _, state, worst, _ = ends[angle]
        assert int(unwanted) <= int(worst) and (int(unwanted) > limit) == (state == "blocked"), angle


# This is on all cores together, so the scripts that run beside this one don't add to it.
def processor_seconds():
    return resource.getrusage(resource.RUSAGE_CHILDREN).ru_utime


# The spikes can cross the sensor, and turn with the sky, so they're drawn again at each angle.
def check_long_spikes():
    write_camera(width=4096, height=4096, supports="0 60 120", supports_turn_with="sky",
                 spike_length=4000)
    pathlib.Path("stars").write_text("t,100,0,21\nb,100,0.02,7\n")
    before = processor_seconds()
    report = rehearse(target="t", seconds=60, angles="0", limit="5%", sweep="0:360:0.1").stdout
    seconds = processor_seconds() - before
    assert seconds < 100, f"the sweep took {seconds:.0f} s of processor time"
    assert report == """\
angle  unwanted  signal  on_sensor  lost    peak
   90         0     764  378573986  1372  100000
    0   1587500     764  378573982  1376  100000

The stars give 378575358 electrons in all.
Recommended angle: 90 (0 unwanted electrons, 764 from the target)

 from     to    state    worst  blame
  0.7  179.3    clear        0      -
179.4  180.6  blocked  1587500      b
180.7  359.3    clear        0      -
359.4    0.6  blocked  1587500      b

Safest angle: 90 (give or take 89.3)
""", report


# These are the same spikes, on a sensor that they reach far beyond.
def check_spikes_past_the_edges():
    write_camera(width=200, height=200, capacity=10000, scale=1, zero_point=20, supports="0 60 120",
                 supports_turn_with="sky", spike_length=4000)
    pathlib.Path("stars").write_text("t, 10, 0, 17\nglare, 10, 0.02, 6\n")
    pathlib.Path("blur").write_text("0 1\n3 0\n")
    report = rehearse(blur="blur", target="t", seconds=100, angles="0", limit="5%",
                      sweep="0:360:1").stdout
    assert report == """\
angle  unwanted  signal  on_sensor      lost   peak
   90         0    1574   11481574  28330728  10000
    0    431250    1575   10436919  29375383  10000

The stars give 39812302 electrons in all.
Recommended angle: 90 (0 unwanted electrons, 1574 from the target)

from   to    state   worst  blame
   5  175    clear       0      -
 176  184  blocked  431250  glare
 185  355    clear       0      -
 356    4  blocked  431250  glare

Safest angle: 90 (give or take 85)
""", report


random.seed(1)
check_crowd(5000, "camera", 0.01, 20)
check_crowd(5000, "sky", 1, 20)
check_crowd(1_000_000, "camera", 30, 300_000)
check_long_spikes()
check_spikes_past_the_edges()
