#!/usr/bin/env python3
# Sweeps two stars through the built program, under spikes that cross the sensor and turn with the sky.
import os, pathlib, resource, subprocess

example = pathlib.Path(__file__).resolve().parent.parent / "example"


def sweep(blur, seconds, step):
    return subprocess.check_output(
        [os.environ["PROGRAM"], "stars", "--camera", "camera", "--blur", blur, "--target", "t",
         "--seconds", seconds, "--angles", "0", "--limit", "5%", "--sweep", f"0:360:{step}",
         "--out", "previews"],
        text=True,
    )


camera = (example / "camera.txt").read_text()
for old, new in [("width 1024", "width 4096"), ("height 640", "height 4096"),
                 ("supports 45 135", "supports 0 60 120"), ("with camera", "with sky"),
                 ("spike_length 400", "spike_length 4000")]:
    camera = camera.replace(old, new)
pathlib.Path("camera").write_text(camera)
pathlib.Path("stars").write_text("t,100,0,21\nb,100,0.02,7\n")

report = sweep(example / "blur.txt", "60", "0.1")
assert report == """\
angle  unwanted  signal  on_sensor  lost    peak
   90         0     764  378573986  1372  100000
    0   1587500     764  378573982  1376  100000

The stars give 378575358 electrons in all.
Recommended angle: 90 (0 unwanted electrons, 764 from the target)

 from     to    state    worst  blame
  0.7  179.3    clear        0      -
179.4  180.6  blocked  1587500      b
180.7  359.3    clear        0      -
359.4    0.6  blocked  1587500      b

Safest angle: 90 (give or take 89.3)
""", report

# This is processor time, on all cores together, so the scripts that run beside this don't add to it.
seconds = resource.getrusage(resource.RUSAGE_CHILDREN).ru_utime
assert seconds < 100, f"the sweep took {seconds:.0f} s of processor time"

# The same spikes on a sensor that they reach far beyond.
pathlib.Path("camera").write_text(
    "width 200\nheight 200\ncapacity 10000\nscale 1\nzero_point 20\nsupports 0 60 120\n"
    "supports_turn_with sky\nspike_light 0.01\nspike_length 4000\nspike_width 2.5\nspike_falloff 6\n"
)
pathlib.Path("stars").write_text("t, 10, 0, 17\nglare, 10, 0.02, 6\n")
pathlib.Path("blur").write_text("0 1\n3 0\n")
report = sweep("blur", "100", "1")
assert report == """\
angle  unwanted  signal  on_sensor      lost   peak
   90         0    1574   11481574  28330728  10000
    0    431250    1575   10436919  29375383  10000

The stars give 39812302 electrons in all.
Recommended angle: 90 (0 unwanted electrons, 1574 from the target)

from   to    state   worst  blame
   5  175    clear       0      -
 176  184  blocked  431250  glare
 185  355    clear       0      -
 356    4  blocked  431250  glare

Safest angle: 90 (give or take 85)
""", report
