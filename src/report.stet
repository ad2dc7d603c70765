// The tables that are printed at the end.
import unicode
import ./charge { Charge }
import ./findings { Findings, Row }
import ./recommendation { Recommendation }
import ./rehearsal { SkyCharge, Trial }

pub fn text(
  total_charge: Charge,
  sky: SkyCharge?,
  trials: [Trial],
  best: Recommendation?,
  findings: Findings?,
) -> Text {
  header: List<Text> = ["angle", "unwanted", "signal", "on_sensor", "lost", "peak"]
  table = aligned(header, trials.map(trial => row(trial)))
  tried =
    "{table}\nThe stars give {total_charge} electrons in all.\n{sky_line(sky)}{verdict(best)}\n"
  if findings is some(found) { "{tried}\n{sweep_text(found)}" } else { tried }
}

fn aligned(header: List<Text>, rows: List<List<Text>>) -> Text {
  unicode.format_table([header] + rows, List.filled(header.size, unicode.Align.right))
}

fn row(trial: Trial) -> List<Text> {
  (unwanted, signal): (Text, Text) = match trial.reading {
    some(reading) => ("{reading.unwanted}", "{reading.signal}")
    none => ("off", "off")
  }

  ["{trial.angle}", unwanted, signal, "{trial.on_sensor}", "{trial.lost}", "{trial.peak}"]
}

fn sky_line(sky: SkyCharge?) -> Text {
  given = sky else return ""
  "The sky gives {given.total} more, {given.per_pixel} in each pixel.\n"
}

fn verdict(best: Recommendation?) -> Text {
  chosen = best else return "No angle that was tried keeps the target on the sensor."
  reading = chosen.reading
  "Recommended angle: {chosen.angle} ({reading.unwanted} unwanted electrons, {reading.signal} from the target)"
}

fn sweep_text(findings: Findings) -> Text {
  header: List<Text> = ["from", "to", "state", "worst", "blame"]
  table = aligned(header, findings.rows.map(stretch => stretch_row(stretch)))
  safest = findings.safest else return "{table}\nNo angle in the sweep is clear.\n"
  "{table}\nSafest angle: {safest.angle} (give or take {safest.room})\n"
}

fn stretch_row(stretch: Row) -> List<Text> {
  worst: Text = if stretch.worst is some(found) { "{found.unwanted}" } else { "-" }
  ["{stretch.from}", "{stretch.to}", stretch.state.name, worst, stretch.blame else "-"]
}
