# Notes

## Open questions about the spec
None.

## Rules that must always hold
1. Every unit of charge, from my stars or the sky, is either on the sensor or counted as lost past
   its edge.
2. No pixel ends above capacity.
3. Charge spills only from an overfull pixel, only along its column, and never past a pixel that
   has room.
4. The recommended angle has the least contamination among those tried that keep my target on the
   sensor. If any angle keeps it there, I get a recommendation.
5. My target's own light never counts as contamination, and a neighbor's blur, spikes and spill
   always do, even if the neighbor is off the sensor.
6. A star lands where the sky and the angle put it, to a fraction of a pixel.
7. The circle measures the same area at every angle, so equal charge in each of its pixels gives an
   equal reading.
8. Every swept angle is in exactly one stretch, whose state is what trying that angle would show.
9. If any swept angle is clear I get a safest one, and no clear angle has more room.
10. The sky's own light never counts as unwanted charge or as my target's signal.
11. Without `--sky` the sky is black, and the report has no line about it.
12. How my lines end never changes the answer.
13. Every swept angle reads exactly as it would if I tried it.
14. A star that's blamed gives at least a tenth of its stretch's `worst` by itself.

## Other rules
- `unwanted` is what the other stars leave in the circle, after spilling, when they're exposed
  without the target. `signal` is the same for the target alone. Both, and each neighbor's reading
  for `blame`, are exposed under the sky, and count only the charge above it.
- The target is on the sensor if its whole circle is.
- The camera file says whether the spikes turn with the camera. By default, they do.
- Excess charge spills half each way along its column.
- Of angles that tie, the first that was tried is recommended.
- An angle has at most two decimal places. One that's repeated, even a whole turn later, is tried once.
- `--limit` is whole electrons from 0 to 2^62, or a percentage from 0 to 10000 with at most two decimal
  places. It's compared exactly with the readings as they'd be printed, and one that equals it is
  accepted.
- `--sweep` needs `--limit`, and all three of FIRST:LAST:STEP, so a lone number is refused. It stops
  short of FIRST + 360, and goes all the way round if one more step would reach or pass that.
- If a sweep goes all the way round, and its last and first stretches have the same state, they're
  one, listed last. A sweep with only one state is one stretch, from its first angle to its last.
- A blocked stretch's blame is found at its first angle, counting from `from`, that reads `worst`. Of
  neighbors that tie there, it goes to the first in the star list. Its reading is compared exactly with
  a tenth of `worst`, and one that equals that is named.
- Room is measured along the stretch, to its first or last swept angle. If the sweep goes all the way
  round and is all clear, every angle's room is 180.
- Of clear angles with equal room, the safest has the least `unwanted`, and then was swept first.
- The safest angle is tried first, and only once, so it wins a tie for the recommendation. The other
  swept angles get no row, preview or warning, unless `--angles` has them.
- The warning of a coarse sweep comes after the report, and before that of a saturated target. It goes
  by the step as it was given, whatever the range, and by the circle's radius once that's rounded. A
  star that's behind the telescope has no distance, so it gives none.
- The target's name has to be in the star list exactly once. Other names may repeat.
- The warning of commented stars comes once the list has been read, so it's also given if the run
  then fails, as when the target is one of them. Only one run of `#` signs is taken off a line, so
  `# #1, 10, 0, 10` gives none.
- A star gives `seconds × 10^(0.4 × (zero_point − magnitude))` electrons, rounded to a whole number.
  There's no photon or read noise, or dark current.
- The sky gives every pixel `seconds × scale² × 10^(0.4 × (zero_point − MAGNITUDE))` electrons at every
  angle, rounded once in the same way.
- The sky falls with the stars' light, and they spill together. So if that overfills a pixel, `peak`
  stops at capacity, a spill reaches further and can change `unwanted` and `signal`, and what runs off
  a column is `lost`.
- Whether a pixel is full goes by all of its charge, the sky's included. A sky that fills the pixels by
  itself is accepted. Nothing is then above it, so both readings are 0 and the target is saturated.
- A preview's shade for some charge above the sky is the same under any sky.
- If the stars alone pass 2^62 electrons, the message names a star, even with `--sky`.
- A pixel's part of a star is rounded up or down to whole electrons, so that it's right on average.
  Which way looks random, but depends only on the star's charge and its place on the sensor. So the
  same input gives the same report, and angles with equal light can differ by a few electrons, or by
  about the square root of the reading if it's from a crowd of faint stars.
- Every listed star counts toward the total, so one that misses the sensor is lost whole.
- Positions and the circle's radius are rounded to an eighth of a pixel.
- A pixel's part of a blur or a spike is kept to about 2^-52 of that shape's light. That's finer
  than an electron for a star of up to 10^15, and about a thousand at the limit of 2^62.
- Each support draws one spike through the star, at right angles to itself. The supports share
  `spike_light` equally, and the blur gets the rest. With `supports none`, the spike settings are
  ignored.
- A spike's brightness is taken once in each pixel, at its center. If that's `a` pixels from the star
  along the spike, and `c` across it, the brightness is
  `(1 − |c| / spike_width) × (1 − (a / spike_length)²) / (1 + (a / spike_falloff)²)`. It's dark from
  `spike_width` across, and from `spike_length` along.
- The blur's brightness in a pixel is the sum of the profile at 16 points: a grid at 1/8, 3/8, 5/8 and
  7/8 of the pixel's width and height. The profile is dark at its last radius, as well as past it.
- A pixel's part of a blur or a spike is its brightness over that of all the shape's pixels, on the
  sensor or off it. So no light is lost where a shape ends.
- README.md's limit on a narrow profile goes by the sums of those points. So it can also refuse a thin
  ring, or a small disk with a hard edge. It doesn't apply to spikes.
- An odd unit of excess spills down. Charge that's going down settles before any goes up.
- In the picture of a sensor that's over 1024 pixels on a side, each dot shows the fullest of a
  square of pixels.
- A run replaces the previews of the angles that it tries, and leaves other files alone.
- The spec gives no limits. These keep the arithmetic exact and the stamps in memory: 65,536 pixels
  on a side or in a spike's length or falloff, 64 in its width, 512 in the blur's radius, and 2^62
  electrons in an exposure, stars and sky together. The longest and widest spike can take 9 GB for each
  support.
