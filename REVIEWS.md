# Reviews

## 2027-01-09, at 39422b5
I found no wrong answer, panic or lost file, and one case that's much too slow.

**What I tried**
- 500 drawn fields against a separate model in floats, written from README.md and NOTES.md. They had
  poles, RA 0 and 360, both kinds of supports, spills, and skies up to 1.5 times capacity. Every row
  agreed to within 80 electrons plus 10^-13 of the exposure, on capacities of 10^7 and up, and the
  previews decoded. Each field's sweep agreed with a trial of each angle, and its `blame` with a run of
  each neighbor alone.
- The edges of `--angles`, `--sweep`, `--limit`, `--sky`, `--aperture`, `scale` and `capacity`.
- Star lists with CR LF, repeated lines, two lists joined, and lists from a pipe or a link. Odd and
  linked `--out` folders, a link in a preview's place, a full disk for the report, and six runs into
  one folder at once.
- A million stars, crowds with hundreds of blocked stretches, and the largest sensor, blur and spike.

Below, "the large camera" is example/camera.txt with `width` and `height` 4096. Every run has
`--blur example/blur.txt --seconds 60`.

### Bugs
1. **A sweep of two stars takes minutes if long spikes turn with the sky.**
   - Input: the large camera with `supports 0 60 120`, `supports_turn_with sky` and
     `spike_length 4000`, so that a spike can cross the sensor. The stars are `t,100,0,21` and
     `b,100,0.02,7`. Run `--target t --angles 0 --limit 5% --sweep 0:360:0.1`.
   - Right answer: this report in seconds. It's an ordinary camera behind a rotator, and README.md
     advises a finer step. With `supports_turn_with camera`, the same run takes 0.3 s.
   - What it did: took 135 s on four cores, or 57 s with the default step. The only figure that
     README.md gives for such supports is "3 s more", for the example's optics.

### For the owner to decide
Each of these does what README.md or NOTES.md says, but could hurt a user.
1. **The default sweep can miss a spill, and call the whole circle clear.** Take the large camera,
   `t,100,0,21` and `b,100.00044,0.2,4`, with
   `--target t --center 100,0.1 --angles 0.13 --limit 5%`. It says `0 359.75 clear` and
   `Safest angle: 0 (give or take 180)`, though the same report's row for 0.13° has 3,065,625 unwanted
   electrons against a signal of 763. Should it warn when the step is too coarse for the field, or when
   a tried angle contradicts its stretch? Likewise, on the example's field `--sweep 60:70:360` reads
   one angle, and says "give or take 180".
2. **A sky that fills the sensor gets a recommendation, and exits with 0.** On the example's field,
   `--center 83.6,22 --angles 0,45,60 --sky 12.45` gives
   `Recommended angle: 0 (0 unwanted electrons, 0 from the target)`. That's the angle with the spill
   through the target. Only the warning on standard error shows that the exposure is useless.
3. **The sky can turn a clean angle into a ruined one,** which bears on NOTES.md's open question. Take
   the large camera, `t,100,0,21` and `b,100,0.025,7.4`, with `--target t --angles 0`. `unwanted` is 0
   with `--sky 14`, and 1,218,754 with `--sky 13`, as the spill reaches further. That looks right for a
   real sensor, but the ticket has the sky changing only `peak` and `on_sensor`.
4. **The limits allow a camera that needs more memory than most machines have.** One support with
   `spike_length 65536` and `spike_width 64` took 8.8 GB. Nothing limits the number of supports. I
   didn't run it out of memory.
