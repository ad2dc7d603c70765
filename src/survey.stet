// Exposes the whole sensor, and accounts for its charge.
import ./charge { Charge }
import ./sensor { Scene, Strip }

// `on_sensor` is added up from the finished pixels, and `lost` is counted as it crosses an edge.
// Neither is worked out from the other, so their sum is a check on the exposure.
pub data Survey { on_sensor: Charge, lost: Charge, peak: Charge }

pub fn survey(scene: Scene) -> Survey {
  var whole = Survey { on_sensor: 0, lost: scene.lost_past_sides(), peak: 0 }
  for part in scene.map_strips(0, scene.sensor.width, strip => survey_strip(strip)) {
    whole.on_sensor += part.on_sensor
    whole.lost += part.lost
    whole.peak = max(whole.peak, part.peak)
  }

  whole
}

fn survey_strip(strip: Strip) -> Survey {
  var on_sensor: Charge = 0, peak: Charge = 0
  for pixels in strip.columns {
    for pixel in pixels {
      on_sensor += pixel
      peak = max(peak, pixel)
    }
  }

  Survey { on_sensor, lost: strip.lost, peak }
}
