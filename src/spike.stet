// The spike that a mirror support draws: a line through the star, at right angles to the support.
import ./stamp { Phase, StampSet }

// All three are in pixels. A spike is half as bright at `width / 2` from its middle, and about half
// as bright at `falloff` from the star. It fades out at `length` on each side of the star.
pub data Shape { length: F64, width: F64, falloff: F64 }
  where length >= 1.0 and width >= 1.0 and falloff >= 1.0

// The support's direction is in degrees counterclockwise from the top of the sensor. The spike is
// only drawn for stars at those phases.
pub fn Shape.draw(self, support_degrees: F64, phases: Set<Phase>) -> StampSet {
  claim result.phases == phases

  radians = support_degrees.to_radians()
  (along_x, along_y) = (radians.cos(), -radians.sin())
  radius = @length + @width

  StampSet.draw(
    radius,
    x => {
      if along_x == 0.0 { return (-radius, radius) }
      one_side = ((x * along_y - @width) / along_x).clamp(-radius, radius)
      other_side = ((x * along_y + @width) / along_x).clamp(-radius, radius)
      (min(one_side, other_side), max(one_side, other_side))
    },
    (x, y) => @brightness(x * along_x + y * along_y, x * along_y - y * along_x),
    phases,
  ) catch _ {
    panic("a shape of this size lights the pixel that its star is in")
  }
}

// Diffraction makes a spike fade with the square of the distance.
fn Shape.brightness(self, along: F64, across: F64) -> F64 {
  taper = max(1.0 - (along / @length).powi(2), 0.0)
  cross_section = max(1.0 - across.abs() / @width, 0.0)
  cross_section * taper / (1.0 + (along / @falloff).powi(2))
}
