// What a drawing says, with its layout left behind.
import ./ratio { Ratio }

pub data Sheet { steps: List<Text>, streams: List<Stream>, readings: List<Reading> }

// `from` and `to` are positions among the steps. A feed has no `from`, and an outlet has no `to`.
pub data Stream { name: Text, from: Size?, to: Size?, is_product: Bool = false }

// Moisture is the water's share of the whole weight, as a percentage.
pub table Kind | unit: Str | long_unit: Str {
  weight       | " kg"     | " kg"
  moisture     | "%"       | "% water"
}

// A measurement that's written beside an arrow. The true value is within `margin` of it.
pub data Reading { stream: Size, kind: Kind, value: Ratio, margin: Ratio = Ratio.of(0) }

pub fn Sheet.reading(self, stream: Size, kind: Kind) -> read Reading? {
  @readings.first_where(reading => reading.stream == stream and reading.kind == kind)
}

// Returns the sheet with every figure taken to be exact.
pub fn Sheet.without_margins(self) -> Sheet {
  claim result.steps == @steps and result.streams == @streams
  claim result.readings.size == @readings.size and every at, reading in result.readings {
    reading.margin.numerator.value() == 0
      and Reading { ..reading, margin: @readings[at].margin } == @readings[at]
  }

  Sheet { ..self, readings: @readings.map(reading => Reading { ..reading, margin: Ratio.of(0) }) }
}

pub fn Sheet.is_pure_water(self, stream: Size) -> Bool {
  @reading(stream, :moisture)?.value == Ratio.of(100)
}

// Pure water that leaves is usually steam or run-off, which nobody can put on a scale.
pub fn Sheet.is_lost_water(self, stream: Size) -> Bool {
  @streams[stream].to is none and @is_pure_water(stream)
}

// A moisture figure comes from a sample, so its stream can't be empty. Otherwise "nothing flows"
// would explain away a step that takes in 65% water and gives out 60%. But 100% just says what a
// stream is made of, and a stream that's weighed at 0 kg is meant to be empty.
pub fn Sheet.is_sample(self, reading: Reading) -> Bool {
  reading.kind == :moisture and not reading.value.is_hundred() and not @readings.any(other => {
    other.stream == reading.stream and other.kind == :weight and other.value.is_zero()
  })
}
