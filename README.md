# rehearse

Rehearses a telescope exposure at several camera angles, and recommends the one that keeps a faint
target clearest of its neighbors. It stamps each star onto a simulated sensor in whole electrons,
draws the spikes of the mirror supports, and spills overfull pixels along their columns.

    stet build -o tmp/rehearse
    tmp/rehearse example/stars.csv --camera example/camera.txt --blur example/blur.txt \
      --target quasar --seconds 60 --center 83.6,22 --angles 0,45,60,105 --out tmp/previews

That prints:

    angle  unwanted  signal  on_sensor       lost    peak
        0   2521875     763  430362433   36513473  100000
       45       789     761  365423239  101452667  100000
       60         0     762  332912201  133963705  100000
      105       off     off  292130748  174745158  100000

    The stars give 466875906 electrons in all.
    Recommended angle: 60 (0 unwanted electrons, 762 from the target)

At 0° a bright star's spill runs through the target, and at 45° a spike does. At 105° the target is
off the sensor. `unwanted` is the other stars' charge in a circle around the target, and `signal` is
the target's own. `lost` went past an edge, and `peak` is the fullest pixel.

The circle has the same area at every angle, because a pixel on its edge counts in part. Each pixel
is divided into 8 by 8 squares, and counts for a sixty-fourth of its charge for each square whose
center is in the circle. The parts are added exactly and rounded once, to the nearest electron, with
a half going up. The recommendation compares the readings as they're printed.

Each angle gets a picture, such as angle-045.png, with the whole sensor on the left and a close-up
on the right. The target has a green ring, full pixels are orange, and the scale is logarithmic.

It exits with 1 if no angle keeps the target on the sensor or a sweep finds none that's clear, 2 for
bad input, and 3 if it can't write.

## Sweeping for clear angles
A rotator isn't exact, and a clean angle may be right beside a bad one. Give `--limit`, the most
unwanted charge that you accept, to see which ranges are clear and where there's most room.

    tmp/rehearse example/stars.csv --camera example/camera.txt --blur example/blur.txt \
      --target quasar --seconds 60 --center 83.6,22 --angles 4 --limit 5% --out tmp/previews

That prints:

    angle  unwanted  signal  on_sensor       lost    peak
    72.75         0     764  310862369  156013537  100000
        4         0     762  429313255   37562651  100000

    The stars give 466875906 electrons in all.
    Recommended angle: 72.75 (0 unwanted electrons, 764 from the target)

      from      to    state    worst  blame
       3.5   43.75    clear       31      -
        44      48  blocked     1090  glare
     48.25    97.5    clear        7      -
     97.75  132.25      off        -      -
     132.5  133.75    clear       24      -
       134     138  blocked     1088  glare
    138.25  178.25    clear        7      -
     178.5  183.25  blocked  3725000  glare
     183.5  223.75    clear       31      -
       224     228  blocked     1086  glare
    228.25   277.5    clear        7      -
    277.75  312.25      off        -      -
     312.5  313.75    clear       24      -
       314     318  blocked     1087  glare
    318.25  358.25    clear        7      -
     358.5    3.25  blocked  3725000  glare

    Safest angle: 72.75 (give or take 24.5)

Each swept angle is read just as a tried one is, and has the first of these states that fits. A
stretch is a longest run of swept angles with one state, and may run through 0°, as the last does here.

| State | What it means |
|-|-|
| `off` | The circle isn't wholly on the sensor |
| `blocked` | `unwanted` is above the limit |
| `saturated` | The circle has a full pixel, as in the warning below |
| `clear` | None of those |

`worst` is a stretch's greatest `unwanted`. `blame` is the neighbor that reads most at a blocked
stretch's worst angle when it's exposed alone, spill included. It's only named if that's at least a
tenth of `worst`. Otherwise `blame` is `-`, as when it takes a double star's spill to reach the circle.

The safest angle is the clear one that's farthest from the nearer end of its stretch. It's tried
ahead of `--angles`, so it gets a row and a preview. The recommendation still goes by `unwanted`
alone, so it may be another angle, with less room. If no swept angle is clear, the last line says so.

**Nothing between the steps is checked.** A spike or a spill that crosses the circle between two swept
angles is missed, even inside the "give or take". A bright star that's far from the target crosses it
quickest, so use a finer step for those. There's a [warning](#warnings) for some such spills, but its
silence doesn't promise that the angles between the steps are clear.

## The sky's glow
The sky is black unless you give `--sky`, its brightness in magnitudes per square arcsecond.

    tmp/rehearse example/stars.csv --camera example/camera.txt --blur example/blur.txt \
      --target quasar --seconds 60 --center 83.6,22 --angles 0,45,60,105 --sky 18.5 --out tmp/previews

That prints:

    angle  unwanted  signal  on_sensor       lost    peak
        0   2512292     763  678764941   37147765  100000
       45       789     761  614234319  101678387  100000
       60         0     762  581787881  134124825  100000
      105       off     off  541051648  174861058  100000

    The stars give 466875906 electrons in all.
    The sky gives 249036800 more, 380 in each pixel.
    Recommended angle: 60 (0 unwanted electrons, 762 from the target)

The sky gives every pixel `seconds × scale² × 10^(0.4 × (zero_point − MAGNITUDE))` electrons, rounded
to a whole number. `peak` and `on_sensor` include that. `unwanted`, `signal`, `--limit` and the previews
go by the charge above it. Any finite magnitude will do, so long as the stars and the sky give no more
than 2^62 electrons together.

**The sky takes up room in each pixel.** While no pixel overflows, it just adds to `peak` and
`on_sensor`. But `peak` stops at capacity, as it does here. A bright star's spill then reaches further,
and more of it is `lost`. Where a spill crosses the circle, `unwanted` can go up, or down as it does here
at 0°, since a full pixel has less above the sky. A sky that fills the pixels by itself leaves nothing
above it, so the readings are 0, the target is saturated and the preview is all orange.

## Warnings
A warning is one line on standard error. It doesn't change the report, the recommendation or the
exit code.
- **A comment that reads as a star.** A line of the star list that begins with `#` is a comment, so a
  neighbor named `#1` is left out. If any such lines would be valid stars without their leading `#`
  signs, one warning gives the first one's number and how many there are.
- **A saturated target.** At the recommended angle, a pixel that counts toward the circle, even in
  part, is at capacity when all the stars are exposed together. Other angles give no warning.
- **A sweep that's too coarse for a spill.** Let d be a neighbor's distance from the target in pixels,
  before positions are rounded. The step is too coarse for that neighbor if all of these hold:
  - d is at most the sensor's height.
  - Its charge is more than d times the room that the sky leaves in a pixel, which is never below 0.
  - d times the step, in radians, is more than the circle's diameter.

  One warning names the farthest such neighbor, or the first listed of any that tie. It gives the
  largest step in hundredths of a degree that isn't too coarse, or 0.01 if none is. The rule doesn't
  look at spikes, or at a spill that takes several stars, so silence doesn't promise that the angles
  between the steps are clear.

## Inputs
In each file, `#` starts a comment. LF, CR LF and a lone CR each end one line, in any mix, and messages
number the lines that way. There's one of each file in example/.

| Input | What it is |
|-|-|
| The star list | Lines of `name, ra, dec, magnitude`, with positions in degrees |
| `--camera` | The sensor's size, capacity and scale, the zero point, and the supports and their spikes. [example/camera.txt](example/camera.txt) explains each setting |
| `--blur` | Lines of a radius in pixels and a relative brightness, starting at radius 0. They're joined by straight lines, and it's dark past the last |
| `--center` | Where the middle of the sensor points, which the camera turns about. By default, the target |
| `--angles` | Degrees east of north of the sensor's top, as a list with ranges such as `0:180:15`. By default, every 15° |
| `--aperture` | The circle's radius in pixels. By default, 4 |
| `--limit` | Whole electrons, or a percentage of the signal at the same angle, such as `2.5%`. Without it, there's no sweep |
| `--sweep` | The angles to sweep, as one range `FIRST:LAST:STEP`, which stops short of a whole turn. By default, `0:360:0.25` |
| `--sky` | The sky's brightness in magnitudes per square arcsecond, such as `18.5`. By default, it's black |

A blur is sampled at 16 points in each pixel, which can miss much of a very narrow core. So its sampled
brightness is added up over all of its pixels, for a star at each eighth of a pixel, across and down.
It's refused as too narrow if the greatest sum is more than 1.25 times the least, or if any is 0.

With the example's optics on a sensor of 4096 by 4096, an angle takes about 0.02 s for a thousand
stars, 0.1 s for 100,000 and 0.8 s for a million, on four cores. The default sweep takes about 0.3 s for
5,000 stars and 20 s for a million. If the supports turn with the sky, it takes 3 s more.

Spikes that turn with the sky are drawn again at each angle, and that takes longer for each star up to
about 64. With `supports 0 60 120` and `spike_length 4000`, `--sweep 0:360:0.1` takes about 5 s for two
stars and 20 s for ten. A crowded field is still slow: 5,000 stars took 62 s for the default sweep, and
230 s for that finer one.

## How sure it is
**Proved,** for every input. The proofs start from each star's charge and place, the sky's charge in
a pixel, and the stamps, which are the shapes of the blur and the spikes. Working those out from your
options and files is only tested. The report is made from the proved results, but printing it is only
tested too. The proofs don't rule out a panic, or running out of memory.

The exposure:
- Every electron from the listed stars and the sky is in a pixel or is counted as lost. `on_sensor` is
  the sum of the pixels, and `lost` is the rest. No pixel ends above capacity, and nor does `peak`.
- Before it spills, a pixel has just the sky's charge and its part of every star's blur and spikes,
  even from a star that's off the sensor. [src/model.stet](src/model.stet) has the exact rule. Only a
  star with no place, such as one behind the telescope, is left out, and it's counted as lost.
- Spikes that turn may be drawn for only some of the places in a pixel, but no star is ever given a
  stamp that wasn't drawn. That each is the same as when they're all drawn is only tested.
- A star's blur and spikes have all of its charge between them, and no pixel's part is negative.
  Rounding changes each shape's charge, and each pixel's part of that, by less than an electron. Those
  errors can add up in a reading, which has many pixels and stars.
- A pixel's excess spills along its own column, half down and half up, with an odd unit going down.
  No pixel gives up charge that it had room for, nothing passes a pixel that ends with room, and a
  column with no overfull pixel is left alone.

The readings:
- `unwanted` is the charge above the sky in the target's circle, counted by squares and rounded as
  above, when all the other stars are exposed without the target. `signal` is the same for the target
  alone.
- An angle has those two readings if the whole circle is on the sensor, and only then.
- The sky's own light is never in a reading, and if no pixel overflows, the sky changes no reading.
  Otherwise it can, by taking up room: the circle reads what it would under a black sky, if each
  pixel's capacity were less by the sky's charge.
- A circle whose pixels all have the same charge reads the same wherever it falls.
- The target counts as saturated if a pixel that counts toward the circle is at capacity with all the
  stars exposed, and only then.
- No star reads more alone than a group that it's in. The search for `blame` relies on that to skip
  most stars.

The angles:
- The angles that are tried are a sweep's safest, which goes first, and those of `--angles`. Each is
  tried once.
- The recommended angle has the least `unwanted` of the tried angles that have a reading, and of any
  that tie it's the first. There's a recommendation unless none has a reading.
- A sweep has the angles of its range, stopping short of a whole turn. Each reads exactly as it would if
  it were tried, and is in exactly one stretch, whose state is what that reading shows. The limit is
  compared exactly.
- If any swept angle is clear, there's a safest one, and it's clear. Its "give or take" is the distance
  to the nearer end of its stretch, or 180 if that goes all the way round, and no clear swept angle has
  more. **That doesn't prove the angles between the steps clear.**
- A star that's blamed gives at least a tenth of its stretch's `worst` by itself, at an angle of that
  stretch that reads `worst`. That it's the neighbor that gives most, and that one is named whenever it
  gives a tenth, are only tested.

**Checked as it runs,** which stops with a panic if one fails
- No running total overflows, and no index is out of range.
- A shape's brightness is never negative or NaN, and its total is finite and above zero.
- No spike's or blur's part of the light is negative.

**Only tested**
- Reading the options and the files, and passing on what they say, such as the target, the circle's
  radius, the limit and the sky. Drawn files give the same answer however their lines end.
- Finding the comments that read as stars, and turning a star's or the sky's magnitude into electrons.
- Where a star lands, and that it has no place only if it's behind the telescope or very far off.
  Drawn stars, across a wide field, are compared with another formula for the projection.
- The shapes of the stamps, whose formulas are in NOTES.md, and how the spikes turn and share their
  light.
- Which blurs are too narrow. Drawn cores are compared with sums that are worked out another way.
- That rounding to whole electrons is fair, so that a crowd of faint stars puts its charge where its
  light falls.
- Which pixel a star is in, and which stamp its place in that pixel picks.
- That `peak` is the fullest pixel.
- That the angles of `--angles` are tried in the order that you gave.
- That the report's stretches are as long as they can be and in order, that `worst` is a stretch's
  greatest reading, and which of several angles with equal room is the safest. Parts of these have
  claims in src/chart.stet.
- The report's text, the warnings, the exit codes and the pictures.

The tests also compare whole trials of drawn fields, with both readings, against the slow versions in
src/plain.tests. Those use the program's stamps and its choice of how each star rounds, but none of
its other code. Drawn blurs, of bright stars and of faint crowds, are compared with their unrounded
light. Drawn fields' sweeps are compared with a trial of each angle, and their blame with an exposure
of each neighbor. Those trials and sweeps are run under a black sky, and under one that may fill the
pixels.
