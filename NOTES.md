# Notes

## Open questions about the spec
- **What is "unwanted charge"?** Here it's what the other stars leave in a circle around the target,
  after spilling, when they're exposed without the target. The other reading, the exposure with
  everything less the target alone, would call a saturated target perfectly clean.
- **When is the target "on the sensor"?** Here its whole circle has to be. If only its center had
  to be, an angle could win by pushing half of the circle over the edge.
- **Do the spikes turn with the camera?** They do when the whole telescope rolls, and they don't
  behind an instrument rotator. The camera file says which, and the default is that they do.
- **Which way does a full pixel spill?** Here half goes each way along its column.

## Rules that must always hold
1. Every unit of my stars' charge is either on the sensor or counted as lost past its edge.
2. No pixel ends above capacity.
3. Charge spills only from an overfull pixel, only along its column, and never past a pixel that
   has room.
4. The recommended angle has the least contamination among those tried that keep my target on the
   sensor. If any angle keeps it there, I get a recommendation.
5. My target's own light never counts as contamination, and a neighbor's blur, spikes and spill
   always do, even if the neighbor is off the sensor.
6. A star lands where the sky and the angle put it, to a fraction of a pixel.
