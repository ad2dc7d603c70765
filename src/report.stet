// The table that's printed at the end.
import unicode
import ./charge { Charge }
import ./rehearsal { Recommendation, Trial }

pub fn text(total_charge: Charge, trials: [Trial], best: Recommendation?) -> Text {
  header: List<Text> = ["angle", "unwanted", "signal", "on_sensor", "lost", "peak"]
  rows = [header] + trials.map(trial => row(trial))
  table = unicode.format_table(rows, List.filled(header.size, unicode.Align.right))
  "{table}\nThe stars give {total_charge} electrons in all.\n{verdict(best)}\n"
}

fn row(trial: Trial) -> List<Text> {
  (unwanted, signal): (Text, Text) = match trial.reading {
    some(reading) => ("{reading.unwanted}", "{reading.signal}")
    none => ("off", "off")
  }

  ["{trial.angle}", unwanted, signal, "{trial.on_sensor}", "{trial.lost}", "{trial.peak}"]
}

fn verdict(best: Recommendation?) -> Text {
  chosen = best else return "No angle that was tried keeps the target on the sensor."
  reading = chosen.reading
  "Recommended angle: {chosen.angle} ({reading.unwanted} unwanted electrons, {reading.signal} from the target)"
}
