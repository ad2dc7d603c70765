#!/usr/bin/env python3
# Sweeps two stars through the built program, under spikes that cross the sensor and turn with the sky.
import os, pathlib, resource, subprocess

example = pathlib.Path(__file__).resolve().parent.parent / "example"

camera = (example / "camera.txt").read_text()
for old, new in [("width 1024", "width 4096"), ("height 640", "height 4096"),
                 ("supports 45 135", "supports 0 60 120"), ("with camera", "with sky"),
                 ("spike_length 400", "spike_length 4000")]:
    camera = camera.replace(old, new)
pathlib.Path("camera").write_text(camera)
pathlib.Path("stars").write_text("t,100,0,21\nb,100,0.02,7\n")

report = subprocess.check_output(
    [os.environ["PROGRAM"], "stars", "--camera", "camera", "--blur", example / "blur.txt",
     "--target", "t", "--seconds", "60", "--angles", "0", "--limit", "5%", "--sweep", "0:360:0.1",
     "--out", "previews"],
    text=True,
)
assert report == """\
angle  unwanted  signal  on_sensor  lost    peak
   90         0     764  378573986  1372  100000
    0   1587500     764  378573982  1376  100000

The stars give 378575358 electrons in all.
Recommended angle: 90 (0 unwanted electrons, 764 from the target)

 from     to    state    worst  blame
  0.7  179.3    clear        0      -
179.4  180.6  blocked  1587500      b
180.7  359.3    clear        0      -
359.4    0.6  blocked  1587500      b

Safest angle: 90 (give or take 89.3)
""", report

# This is processor time, on all cores together, so the scripts that run beside this don't add to it.
seconds = resource.getrusage(resource.RUSAGE_CHILDREN).ru_utime
assert seconds < 100, f"the sweep took {seconds:.0f} s of processor time"
