# rehearse

Rehearses a telescope exposure at several camera angles, and recommends the one that keeps a faint
target clearest of its neighbors. It stamps each star onto a simulated sensor in whole electrons,
draws the spikes of the mirror supports, and spills overfull pixels along their columns.

    stet build -o tmp/rehearse
    tmp/rehearse example/stars.csv --camera example/camera.txt --blur example/blur.txt \
      --target quasar --seconds 60 --center 83.6,22 --angles 0,45,60,105 --out tmp/previews

That prints:

    angle  unwanted  signal  on_sensor       lost    peak
        0   2600001     776  430362426   36513480  100000
       45       776     772  365423232  101452674  100000
       60         0     764  332912202  133963704  100000
      105       off     off  292130750  174745156  100000

    The stars give 466875906 electrons in all.
    Recommended angle: 60 (0 unwanted electrons, 764 from the target)

At 0° a bright star's spill runs through the target, and at 45° a spike does. At 105° the target is
off the sensor. `unwanted` is the other stars' charge in a circle around the target, and `signal` is
the target's own. `lost` went past an edge, and `peak` is the fullest pixel.

Each angle gets a picture, such as angle-045.png, with the whole sensor on the left and a close-up
on the right. The target has a green ring, full pixels are orange, and the scale is logarithmic.

It exits with 1 if no angle keeps the target on the sensor, 2 for bad input, and 3 if it can't write.

## Inputs
In each file, `#` starts a comment. There's one of each in example/.

| Input | What it is |
|-|-|
| The star list | Lines of `name, ra, dec, magnitude`, with positions in degrees |
| `--camera` | The sensor's size, capacity and scale, the zero point, and the supports and their spikes. [example/camera.txt](example/camera.txt) explains each setting |
| `--blur` | Lines of a radius in pixels and a relative brightness, starting at radius 0. They're joined by straight lines, and it's dark past the last |
| `--center` | Where the middle of the sensor points, which the camera turns about. By default, the target |
| `--angles` | Degrees east of north of the sensor's top, as a list with ranges such as `0:180:15`. By default, every 15° |
| `--aperture` | The circle's radius in pixels. By default, 4 |

With the example's optics on a sensor of 4096 by 4096, an angle takes about 0.02 s for a thousand
stars, 0.1 s for 100,000 and 0.6 s for a million, on four cores.

## How sure it is
**Proved**
- Spilling a column leaves no pixel above capacity, and each unit is still in the column or is
  counted as lost. No pixel gives up charge that it had room for, and a column with no overfull pixel
  is left alone.
- A share of a star's charge is rounded to the nearest electron. Shares never shrink as their fraction
  grows, and go from nothing to the whole charge.
- Given the readings of the angles tried, the recommended one has the least unwanted charge of those
  that have a reading, and there's a recommendation unless none has. Taking them is only tested.
- If the target's circle counts as on the sensor, so is every pixel in it.

**Checked at every angle of every run,** which stops with a panic if either fails
- The charge on the sensor and the charge counted as lost add up to the stars' total.
- The fullest pixel isn't above capacity.

**Only tested**
- Depositing stars, and where spilled charge ends up. They're compared with the slow versions in
  src/plain.tests.
- Reading the inputs, placing stars on the sensor, the shapes of the stamps, and adding up the circle.
- The report and the pictures.
