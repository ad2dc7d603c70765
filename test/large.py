#!/usr/bin/env python3
# Runs the built program on a million stars, on the largest sensor with nearly the most charge, and
# with the largest circle. The sky is black, bright, or enough to overfill every pixel.
import pathlib, random
from tool import rehearse, write_camera


def check(side, magnitudes, angles, sky=None):
    write_camera(width=side, height=side)

    # The field is a little wider than the sensor.
    reach = 0.6 * side * 0.2 / 3600
    with open("stars", "w") as stars:
        for index, magnitude in enumerate(magnitudes):
            ra, dec = (random.uniform(-reach, reach) if index else 0 for _ in range(2))
            print(f"s{index},{10 + ra:.6f},{dec:.6f},{magnitude}", file=stars)

    report = rehearse(target="s0", seconds=1, angles=",".join(angles), sky=sky).stdout
    table, (total_line, *sky_lines, verdict) = (part.splitlines() for part in report.split("\n\n"))

    total = sum(round(10 ** (0.4 * (24 - magnitude))) for magnitude in magnitudes)
    assert total_line == f"The stars give {total} electrons in all.", (total, total_line)
    if sky is None:
        assert sky_lines == []
    else:
        each = round(0.2**2 * 10 ** (0.4 * (24 - sky)))
        assert sky_lines == [f"The sky gives {each * side**2} more, {each} in each pixel."], sky_lines
        total += each * side**2

    rows = [[int(cell) for cell in line.split()] for line in table[1:]]
    assert [str(row[0]) for row in rows] == angles
    for _, _, _, on_sensor, lost, peak in rows:
        assert on_sensor + lost == total and lost > 0 and peak == 100_000, table
    assert verdict.startswith(f"Recommended angle: {min(rows, key=lambda row: row[1])[0]} "), verdict


# The neighbors are 30,000 pixels from the target, so all of their light is in the circle.
def check_largest_circle():
    write_camera(width=65_536, height=65_536)
    away = 30_000 * 0.2 / 3600
    pathlib.Path("stars").write_text(f"s0,10,0,19\ns1,{10 + away},0,14\ns2,10,{-away},16.5\n")
    run = rehearse(target="s0", seconds=1, angles="45", aperture=32768)
    assert run.stdout.endswith("(11000 unwanted electrons, 100 from the target)\n"), run.stdout
    assert run.stderr == "", run.stderr


random.seed(1)
crowd = [19] + random.choices([19, 16.5, 14, 6.5], [900, 90, 9, 1], k=1_000_000)
check(4096, crowd, ["0", "30"])
check(65_536, [19] + [-11] * 46_000, ["20"])
check(4096, crowd, ["0"], sky=9)
check(65_536, [19] + [-11] * 28_000, ["20"], sky=-1)
check_largest_circle()
