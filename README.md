# rehearse

A night's faint target can be lost in the glare of a bright neighbor. This command rehearses the
exposure at several camera angles, and recommends the one that keeps the target clearest. It puts each
star's light on a simulated sensor in whole electrons, draws the spikes that the mirror supports cause,
and spills overfull pixels along their columns, half each way.

## Running it
From the top of this project, build the program and run it on the field in example/:

    stet build -o tmp/rehearse
    tmp/rehearse example/stars.csv --camera example/camera.txt --blur example/blur.txt \
      --target quasar --seconds 60 --center 83.6,22 --angles 0,45,60,105 --out tmp/previews

That prints:

    angle  unwanted  signal  on_sensor       lost    peak
        0   2521875     763  430362433   36513473  100000
       45       789     761  365423239  101452667  100000
       60         0     762  332912201  133963705  100000
      105       off     off  292130748  174745158  100000

    The stars give 466875906 electrons in all.
    Recommended angle: 60 (0 unwanted electrons, 762 from the target)

At 0° a bright star's spill runs through the target, and at 45° a spike does. At 105° some of the circle
that's measured around the target is off the sensor, so that angle has no reading and can't be
recommended. Of the others, the one with the least `unwanted` is recommended, and the first that was
tried wins a tie.

| Column | What it shows |
|-|-|
| `unwanted` | The charge in the circle, after spilling, when all the other stars are exposed without the target |
| `signal` | The charge in the circle when the target is exposed alone |
| `on_sensor` | The charge in all of the pixels together |
| `lost` | The charge that went past an edge |
| `peak` | The charge in the fullest pixel |

The circle has the same area at every angle, because a pixel on its edge counts in part. Each pixel
is divided into 8 by 8 squares, and counts for a sixty-fourth of its charge for each square whose
center is in the circle. The parts are added exactly and rounded once, to the nearest electron, with
a half going up. The recommendation compares the readings as they're printed.

Each angle gets a preview picture, such as tmp/previews/angle-045.png, with the whole sensor on the left
and a close-up on the right. The target has a green ring, full pixels are orange, and the scale is
logarithmic.

The program exits with 1 if no angle keeps the target on the sensor or a sweep finds none that's clear.
It exits with 2 for bad input, and with 3 if it can't write.

## Inputs
The first six of these are required.

| Input | What it is |
|-|-|
| The star list | A file with lines of `name, ra, dec, magnitude`, whose positions are in degrees |
| `--camera` | A file with the sensor's size, capacity and scale, the zero point, and the supports and their spikes. [example/camera.txt](example/camera.txt) explains each setting |
| `--blur` | A file with lines of a radius in pixels and a relative brightness, starting at radius 0. They're joined by straight lines, and it's dark past the last |
| `--target` | The name of a star in the list |
| `--seconds` | The exposure time, which has to be above 0 |
| `--out` | The folder for the pictures, which is made if it's missing |
| `--center` | The `RA,DEC` that the middle of the sensor points at, and that the camera turns about. By default, it's the target |
| `--angles` | The angles to try, in degrees east of north of the sensor's top. It's a list such as `0,22.5,90`, which may have ranges such as `0:180:15`. By default, it's every 15° |
| `--aperture` | The circle's radius in pixels. By default, it's 4 |
| `--limit` | The most unwanted charge that you accept, in whole electrons or as a percentage of the signal at the same angle, such as `2.5%`. It asks for a [sweep](#sweeping-for-clear-angles) |
| `--sweep` | The angles to sweep, as one range `FIRST:LAST:STEP`, which stops short of a whole turn. By default, it's `0:360:0.25` |
| `--sky` | The [sky's brightness](#a-bright-sky) in magnitudes per square arcsecond, such as `18.5`. By default, the sky is black |

In each file, `#` starts a comment. LF, CR LF and a lone CR each end one line, in any mix, and messages
number the lines that way. The stars and the sky may give at most 2^62 electrons together.

A blur is sampled at 16 points in each pixel, which can miss much of a very narrow core. So its samples
are added up for a star at each eighth of a pixel, across and down. It's refused as too narrow if the
greatest sum is more than 1.25 times the least, or if any is 0.

[NOTES.md](NOTES.md) has the finer rules, such as the formulas, the other ties and the largest sizes.

## Sweeping for clear angles
A rotator isn't exact, and a clean angle may be right beside a bad one. Give `--limit`, the most
unwanted charge that you accept, to see which ranges are clear and where there's most room.

    tmp/rehearse example/stars.csv --camera example/camera.txt --blur example/blur.txt \
      --target quasar --seconds 60 --center 83.6,22 --angles 4 --limit 5% --out tmp/previews

That prints:

    angle  unwanted  signal  on_sensor       lost    peak
    72.75         0     764  310862369  156013537  100000
        4         0     762  429313255   37562651  100000

    The stars give 466875906 electrons in all.
    Recommended angle: 72.75 (0 unwanted electrons, 764 from the target)

      from      to    state    worst  blame
       3.5   43.75    clear       31      -
        44      48  blocked     1090  glare
     48.25    97.5    clear        7      -
     97.75  132.25      off        -      -
     132.5  133.75    clear       24      -
       134     138  blocked     1088  glare
    138.25  178.25    clear        7      -
     178.5  183.25  blocked  3725000  glare
     183.5  223.75    clear       31      -
       224     228  blocked     1086  glare
    228.25   277.5    clear        7      -
    277.75  312.25      off        -      -
     312.5  313.75    clear       24      -
       314     318  blocked     1087  glare
    318.25  358.25    clear        7      -
     358.5    3.25  blocked  3725000  glare

    Safest angle: 72.75 (give or take 24.5)

Each swept angle is read just as a tried one is, and has the first of these states that fits. A
stretch is a longest run of swept angles with one state, and may run through 0°, as the last does here.

| State | What it means |
|-|-|
| `off` | The circle isn't wholly on the sensor |
| `blocked` | `unwanted` is above the limit |
| `saturated` | The circle has a full pixel, as in the warning below |
| `clear` | None of those |

`worst` is a stretch's greatest `unwanted`. `blame` is the neighbor that reads most at a blocked
stretch's worst angle when it's exposed alone, spill included. It's only named if that's at least a
tenth of `worst`. Otherwise `blame` is `-`, as when it takes a double star's spill to reach the circle.

The safest angle is the clear one that's farthest from the nearer end of its stretch. It's tried
once, ahead of `--angles`, so it gets a row and a picture, and wins a tie. The recommendation still goes
by `unwanted` alone, so it may be another angle, with less room. If no swept angle is clear, the last
line says so.

**Nothing between the steps is checked.** A spike or a spill that crosses the circle between two swept
angles is missed, even inside the "give or take". A bright star that's far from the target crosses it
quickest, so use a finer step for those. There's a [warning](#warnings) for some such spills, but its
silence doesn't promise that the angles between the steps are clear.

## A bright sky
The sky is black unless you give `--sky`, its brightness in magnitudes per square arcsecond.

    tmp/rehearse example/stars.csv --camera example/camera.txt --blur example/blur.txt \
      --target quasar --seconds 60 --center 83.6,22 --angles 0,45,60,105 --sky 18.5 --out tmp/previews

That prints:

    angle  unwanted  signal  on_sensor       lost    peak
        0   2512292     763  678764941   37147765  100000
       45       789     761  614234319  101678387  100000
       60         0     762  581787881  134124825  100000
      105       off     off  541051648  174861058  100000

    The stars give 466875906 electrons in all.
    The sky gives 249036800 more, 380 in each pixel.
    Recommended angle: 60 (0 unwanted electrons, 762 from the target)

The sky gives every pixel `seconds × scale² × 10^(0.4 × (zero_point − MAGNITUDE))` electrons, rounded
to a whole number. Any finite magnitude will do. `peak`, `on_sensor` and whether a pixel is full all
include the sky's charge. `unwanted`, `signal`, `--limit` and the pictures' shades go by the charge
above it.

**The sky takes up room in each pixel.** While no pixel overflows, it just adds to `peak` and
`on_sensor`. But `peak` stops at capacity, as it does here. A bright star's spill then reaches further,
and more of it is `lost`. Where a spill crosses the circle, `unwanted` can go up, or down as it does here
at 0°, since a full pixel has less above the sky. A sky that fills the pixels by itself leaves nothing
above it, so the readings are 0, the target is saturated and the picture is all orange.

## Warnings
A warning is one line on standard error. It doesn't change the report, the recommendation or the
exit code.
- **A comment that reads as a star.** A line of the star list that begins with `#` is a comment, so a
  neighbor named `#1` is left out. If any such lines would be valid stars without their leading `#`
  signs, one warning gives the first one's number and how many there are.
- **A saturated target.** At the recommended angle, a pixel that counts toward the circle, even in
  part, is at capacity when all the stars are exposed together. Other angles give no warning.
- **A sweep that's too coarse for a spill.** Let d be a neighbor's distance from the target in pixels,
  before positions are rounded. The step is too coarse for that neighbor if all of these hold:
  - d is at most the sensor's height.
  - Its charge is more than d times the room that the sky leaves in a pixel, which is never below 0.
  - d times the step, in radians, is more than the circle's diameter.

  One warning names the farthest such neighbor, or the first listed of any that tie. It gives the
  largest step in hundredths of a degree that isn't too coarse, or 0.01 if none is. The rule doesn't
  look at spikes, or at a spill that takes several stars, so silence doesn't promise that the angles
  between the steps are clear.

## How long it takes
These times are for the example's optics on a sensor of 4096 by 4096, on four cores. An angle takes about
0.02 s for a thousand stars, 0.1 s for 100,000 and 0.8 s for a million. The default sweep takes about
0.3 s for 5,000 stars and 20 s for a million. If the supports turn with the sky, it takes 3 s more.

Spikes that turn with the sky are drawn again at each angle, and that takes longer for each star up to
about 64. With `supports 0 60 120` and `spike_length 4000`, `--sweep 0:360:0.1` takes about 5 s for two
stars and 20 s for ten. A crowded field is slow: 5,000 stars took 62 s for the default sweep, and 230 s
for that finer one.

## What is proved, and what is only tested
The proofs hold for every input, but they start from each star's charge and position, the sky's charge,
and the camera's shapes for the blur and the spikes at each angle. Given those, **this is proved:**

- Every electron is in a pixel or is counted as lost, and no pixel ends above capacity.
- Before it spills, each pixel has the sky's charge and its part of every star's blur and spikes, even
  from a star that's off the sensor. Rounding changes each shape's charge, and each pixel's part of that,
  by less than an electron, though those errors can add up in a reading.
- Only excess charge spills. It stays in its column, goes half each way, and never passes a pixel that
  ends with room.
- Every tried or swept angle uses the camera's spikes for that very angle, drawn for all of its stars.
- An angle has a reading just if its whole circle is on the sensor. `unwanted`, `signal` and saturation
  are then as described above, and an evenly lit circle reads the same wherever it falls.
- The sky's own light is never in a reading, and the sky can only change one by taking up room.
- Each of your angles, and the safest, is tried once. If any has a reading, the first with the least
  `unwanted` is recommended.
- Each swept angle reads exactly as it would if you tried it, and is in exactly one stretch, which has
  that reading's state. If any is clear, the safest is a clear one with the room that's reported, and no
  clear angle has more. **Nothing is proved of the angles between the steps.**
- A star that's blamed gives at least a tenth of its stretch's `worst` by itself.

**The rest is only tested,** often by comparing random fields with the slow, simple versions in
src/plain.tests. Those borrow the program's shapes and its rounding, which have tests of their own.

- Only tests cover reading your options and files, passing on what they say, and refusing a narrow blur.
  The same goes for turning magnitudes into electrons, and for finding where a star lands, or that it's
  behind the telescope or too far off to land at all.
- Only tests cover drawing the blur and the spikes, each with its direction and its share of the light,
  and picking the drawing that fits a star's position in its pixel. They also check that rounding is fair
  to a crowd of faint stars.
- Only tests show that `peak` is the fullest pixel, and that your angles are tried in your order.
- Only tests show that the report's stretches are in order and as long as they can be, that `worst` is
  the greatest reading, and that a tie for the safest angle is settled rightly. They also show that the
  neighbor that reads most is the one that's blamed, whenever it gives a tenth.
- Only tests cover the report's text, the warnings, the exit codes and the pictures.

The proofs don't rule out a crash, or running out of memory. As it runs, the program checks that no total
overflows, no index is out of range and no shape's light is negative or infinite, and it stops if a check
fails.

`stet prove` checks the proofs, and `stet test --scripts` runs the tests. To read the code, start with
src/main.stet and then src/rehearsal.stet.
