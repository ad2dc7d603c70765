// The most unwanted charge that the observer accepts, and the state that it gives an angle.
import ./charge { StarCharge }
import ./rehearsal { Reading }

type Percent = Decimal(2)

// Hundredths of a percent, up to 10000%.
pub type BasisPoints = Int where 0 <= it <= 1_000_000

pub type Limit = electrons(StarCharge) | of_signal(BasisPoints)

pub type State = off | blocked | saturated | clear

// Reads whole electrons, or a percentage such as 2.5%.
pub fn parse(text: Str) -> Limit? {
  if text.strip_suffix("%") is some(number) {
    return :of_signal(try BasisPoints.of((try Percent.read(number)).units))
  }

  :electrons(try StarCharge.of(try text.to_int()))
}

fn Limit.is_exceeded_by(self, reading: Reading) -> Bool {
  match self {
    :electrons(most) => reading.unwanted > most
    :of_signal(points) => i128(reading.unwanted) * 10_000 > i128(reading.signal) * points
  }
}

spec fn Limit.accepts(self, reading: Reading) -> Bool {
  match self {
    :electrons(most) => reading.unwanted <= most
    :of_signal(points) => reading.unwanted <= reading.signal * points / 10_000
  }
}

pub fn Limit.state_of(self, reading: Reading?) -> State {
  claim (result == :off) == (reading is none)
  claim if reading is some(found) {
    (result == :blocked) == (not @accepts(found))
      and (result == :clear) == (@accepts(found) and not found.is_saturated)
  }

  match reading {
    none => :off
    some(found) if @is_exceeded_by(found) => :blocked
    some(found) if found.is_saturated => :saturated
    some(_) => :clear
  }
}
