# Notes

## Rules that must always hold
1. Every unit of charge, from my stars or the sky, is either on the sensor or counted as lost past
   its edge.
2. No pixel ends above capacity.
3. Charge spills only from an overfull pixel, only along its column, and never past a pixel that
   has room.
4. The recommended angle has the least contamination among those tried that keep my target on the
   sensor. If any angle keeps it there, I get a recommendation.
5. A neighbor's blur, spikes and spill always count as contamination, even if the neighbor is off the
   sensor. My target's own light never does, and the sky's counts neither as that nor as signal.
6. A star lands where its coordinates and the angle put it, to a fraction of a pixel.
7. The circle measures the same area at every angle, so equal charge in each of its pixels gives an
   equal reading.
8. Every swept angle reads exactly as it would if I tried it, and is in exactly one stretch, whose
   state is what that reading shows.
9. If any swept angle is clear I get a safest one, and no clear angle has more room.
10. A star that's blamed gives at least a tenth of its stretch's `worst` by itself.
11. How my lines end never changes the answer.

## Other rules
These are the ones that neither SPEC.md nor README.md gives.

### Options and files
- An option that's given twice keeps the last, with no warning. So `--angles 0 --angles 45` tries only 45°.
- An angle has at most two decimal places. One that's repeated, even a whole turn later, is tried once.
- `--limit` is whole electrons from 0 to 2^62, or a percentage from 0 to 10000 with at most two decimal
  places. It's compared with the readings as they'd be printed.
- `--sweep` is refused without `--limit`, and so is a lone number in place of FIRST:LAST:STEP.
- The target's name has to be in the star list exactly once. Other names may repeat.
- The spikes turn with the camera unless the camera file says otherwise. With `supports none`, the
  spike settings are ignored.
- README.md's limit on a narrow blur can also refuse a thin ring, or a small disk with a hard edge. It
  doesn't apply to spikes.
- If the stars alone pass 2^62 electrons, the message names a star, even with `--sky`.
- The spec gives no limits. These keep the arithmetic exact and the stamps in memory: 65,536 pixels
  on a side or in a spike's length or falloff, 64 in its width, and 512 in the blur's radius. The
  longest and widest spike can take 9 GB for each support.

### The exposure
- A star gives `seconds × 10^(0.4 × (zero_point − magnitude))` electrons, rounded to a whole number.
  There's no photon or read noise, or dark current.
- Every listed star counts toward the total, so one that misses the sensor is lost whole.
- Positions and the circle's radius are rounded to an eighth of a pixel.
- Each support draws one spike through the star, at right angles to itself. The supports share
  `spike_light` equally, and the blur gets the rest.
- A spike's brightness is taken once in each pixel, at its center. If that's `a` pixels from the star
  along the spike, and `c` across it, the brightness is
  `(1 − |c| / spike_width) × (1 − (a / spike_length)²) / (1 + (a / spike_falloff)²)`. It's dark from
  `spike_width` across, and from `spike_length` along.
- The blur's brightness in a pixel is the sum of the profile on a grid at 1/8, 3/8, 5/8 and 7/8 of the
  pixel's width and height. The profile is dark at its last radius, as well as past it.
- A pixel's part of a blur or a spike is its brightness over that of all the shape's pixels, on the
  sensor or off it. So no light is lost where a shape ends.
- That part is kept to about 2^-52 of the shape's light. That's finer than an electron for a star of up
  to 10^15, and about a thousand at the limit of 2^62.
- A pixel's part of a star is rounded up or down to whole electrons, so that it's right on average.
  Which way looks random, but depends only on the star's charge and its position on the sensor. So the
  same input gives the same report, and angles with equal light can differ by a few electrons, or by
  about the square root of the reading if it's from a crowd of faint stars.
- An odd unit of excess spills down. Charge that's going down settles before any goes up.

### Sweeps
- A sweep goes all the way round if one more step would reach or pass FIRST + 360. If it does, and its
  last and first stretches have the same state, they're one, listed last. A sweep with only one state
  is one stretch, from its first angle to its last.
- A blocked stretch's blame is found at its first angle, counting from `from`, that reads `worst`. Each
  neighbor is exposed under the sky, and of those that tie, the first in the star list is taken. Its
  reading is compared exactly with a tenth of `worst`.
- Room is measured along the stretch, to its first or last swept angle. If the sweep goes all the way
  round and is all clear, every angle's room is 180.
- Of clear angles with equal room, the safest has the least `unwanted`, and then was swept first.
- A swept angle that isn't the safest gets no row, preview or warning, unless `--angles` has it.

### Warnings and previews
- The warning of commented stars comes once the list has been read, so it's also given if the run
  then fails, as when the target is one of them. Only one run of `#` signs is taken off a line, so
  `# #1, 10, 0, 10` gives none.
- The warning of a coarse sweep comes after the report, and before that of a saturated target. It goes
  by the step as it was given, whatever the range, and by the circle's radius once that's rounded. A
  star that's behind the telescope has no distance, so it gives none.
- A preview's shade for some charge above the sky is the same under any sky.
- In the picture of a sensor that's over 1024 pixels on a side, each dot shows the fullest of a
  square of pixels.
- A run replaces the previews of the angles that it tries, and leaves other files alone.
