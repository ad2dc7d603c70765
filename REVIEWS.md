# Reviews

## 2027-01-09, at 39422b5
I found no wrong answer, panic or lost file, and one case that's much too slow.

**What I tried**
- 500 drawn fields against a separate model in floats, written from README.md and NOTES.md. They had
  poles, RA 0 and 360, both kinds of supports, spills, and skies up to 1.5 times capacity. Every row
  agreed to within 80 electrons plus 10^-13 of the exposure, on capacities of 10^7 and up, and the
  previews decoded. Each field's sweep agreed with a trial of each angle, and its `blame` with a run of
  each neighbor alone.
- The edges of `--angles`, `--sweep`, `--limit`, `--sky`, `--aperture`, `scale` and `capacity`.
- Star lists with CR LF, repeated lines, two lists joined, and lists from a pipe or a link. Odd and
  linked `--out` folders, a link in a preview's place, a full disk for the report, and six runs into
  one folder at once.
- A million stars, crowds with hundreds of blocked stretches, and the largest sensor, blur and spike.

Below, "the large camera" is example/camera.txt with `width` and `height` 4096. Every run has
`--blur example/blur.txt --seconds 60`.

### Bugs
1. **A sweep of two stars takes minutes if long spikes turn with the sky.**
   - Input: the large camera with `supports 0 60 120`, `supports_turn_with sky` and
     `spike_length 4000`, so that a spike can cross the sensor. The stars are `t,100,0,21` and
     `b,100,0.02,7`. Run `--target t --angles 0 --limit 5% --sweep 0:360:0.1`.
   - Right answer: this report in seconds. It's an ordinary camera behind a rotator, and README.md
     advises a finer step. With `supports_turn_with camera`, the same run takes 0.3 s.
   - What it did: took 135 s on four cores, or 57 s with the default step. The only figure that
     README.md gives for such supports is "3 s more", for the example's optics.

### For the owner to decide
Each of these does what README.md or NOTES.md says, but could hurt a user.
1. **The default sweep can miss a spill, and call the whole circle clear.** Take the large camera,
   `t,100,0,21` and `b,100.00044,0.2,4`, with
   `--target t --center 100,0.1 --angles 0.13 --limit 5%`. It says `0 359.75 clear` and
   `Safest angle: 0 (give or take 180)`, though the same report's row for 0.13° has 3,065,625 unwanted
   electrons against a signal of 763. Should it warn when the step is too coarse for the field, or when
   a tried angle contradicts its stretch? Likewise, on the example's field `--sweep 60:70:360` reads
   one angle, and says "give or take 180".
2. **A sky that fills the sensor gets a recommendation, and exits with 0.** On the example's field,
   `--center 83.6,22 --angles 0,45,60 --sky 12.45` gives
   `Recommended angle: 0 (0 unwanted electrons, 0 from the target)`. That's the angle with the spill
   through the target. Only the warning on standard error shows that the exposure is useless.
3. **The sky can turn a clean angle into a ruined one,** which bears on NOTES.md's open question. Take
   the large camera, `t,100,0,21` and `b,100,0.025,7.4`, with `--target t --angles 0`. `unwanted` is 0
   with `--sky 14`, and 1,218,754 with `--sky 13`, as the spill reaches further. That looks right for a
   real sensor, but the ticket has the sky changing only `peak` and `on_sensor`.
4. **The limits allow a camera that needs more memory than most machines have.** One support with
   `spike_length 65536` and `spike_width 64` took 8.8 GB. Nothing limits the number of supports. I
   didn't run it out of memory.

## 2027-01-09, second review, at 63859d8
I found one bug, on rare input, and no panic. The program hasn't changed since the review above, so
that one's bug and questions are still open.

**What I tried,** where that review didn't look
- The previews of 150 drawn fields, dot by dot, against a separate model: both panels, the rings, the
  spills, the sky and `peak`. The sensors had sides from 1 to 65,536, and the circles used every zoom.
  All agreed, to within the shade of 30 electrons.
- Names that are empty, very long, not Latin or have control characters. Lists in Latin-1 or UTF-16,
  with CR alone, or cut short. Stars and a `--center` that are 90° or 180° away.
- Repeated and negative options, the largest numbers in `--sweep`, and closed or full standard streams.
- 30 runs that were interrupted or killed, which left no broken preview or stray file. One, two and four
  cores, which gave the same bytes.
- Blurs with very narrow cores, thin spikes, and `blame` for a spill that two stars make together.
- Speed with clusters, the widest blur, a profile of 51,201 lines and circles of up to 2000 pixels. The
  slowest was 66 s, to sweep a cluster of 100,000 stars with `--aperture 50`.

Below, every run has `--camera example/camera.txt --seconds 60`, and `--blur example/blur.txt` unless it
gives another.

### Bugs
1. **Stars on lines that end in CR alone can vanish, and a ruined angle is then called clean.**
   - Input: the target's line, joined to a catalog that starts with a comment and has the old Mac line
     endings, as in a spreadsheet's "Macintosh" CSV. Make it with
     `(grep quasar, example/stars.csv; grep -v -e quasar, -e ^name example/stars.csv | tr '\n' '\r')`,
     and run `--target quasar --center 83.6,22 --angles 0,45,60`.
   - Right answer: 60°, as it is for the same lines with LF, or else a refusal or a warning. A neighbor's
     light always counts (rule 5), and even one star that's commented out gets a warning.
   - What it did: left out all 73 neighbors, and said
     `Recommended angle: 0 (0 unwanted electrons, 763 from the target)`, with no warning and exit code 0.
     0° really has 2,521,875. The example's list with CR throughout is refused, as having no such target.

### For the owner to decide
None of these is ruled out by README.md or NOTES.md, but each could hurt a user.
1. **With a very narrow core, the blur's 16 points decide the recommendation.** Take the blur `0 1`,
   `0.15 1e-6`, `60 1e-6`, `61 0`, which has two thirds of its light in the core and the rest in an even
   halo. With `t,100,0,21` and `b,100,0.002,12`, `--target t --angles 19,41` recommends 41°, at the edge
   of a spike, with 2710 against 16,439. The halo is really the same at both. `signal` is 7, of the
   target's 951 electrons. That core alone would be refused as too narrow, but the halo lets it through.
   The halo's reading varies by 80% for a core of radius 0.2, 14% for 0.3 and 3% for 0.5, so this takes
   pixels that are much coarser than the seeing. Should such a profile be refused, or get a warning?
2. **`blame` can name a star that has next to no part in it.** Take `t,100,0,21`, `a,100,0.004,9.2`,
   `b,100,0.0041,9.2` and `faint,100.0005,0,22`, with `--target t --angles 0 --limit 5%`. The double
   star's spill reaches the circle, though neither's does alone. The row is
   `356.25 3.75 blocked 2328129 faint`. Without `faint`, `worst` is just 4 less.
3. **A blur file that's cut short at a line's end is accepted, and hides a neighbor's wings.** With
   `t,100,0,21` and `b,100,0.001,11`, `--target t --angles 90` reads 1491. With only the first 15 lines
   of example/blur.txt, it reads 0. Should a profile that ends above 0 get a warning?
4. **A repeated option drops the earlier one without a word.** On the example's field,
   `--angles 0 --angles 45` tries only 45°. Someone who meant both gets the best of just the last list.
5. **Old previews look like new ones.** A second run into a folder leaves the first run's other angles
   there, and nothing in a picture or its name says which field or exposure it's of.
