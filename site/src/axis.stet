// The range of serial numbers that bands are drawn across.
import ../../share/bands { Serial, last_serial }

// Each pump takes up the same width, and both ends are included.
pub data Axis { low: Serial, high: Serial } where low <= high

const most_ticks = 7

// Returns an axis with round ends that shows all of `serials`, and some pumps on either side.
pub fn Axis.around(serials: [Serial]) -> Axis {
  (some(first), some(last)) = (serials.min(), serials.max())
    else return Axis { low: 1, high: 1_000 }
  margin: Int = max((last - first) / 12, if first == last { 100 } else { 5 })
  step = round_step(last - first + 2 * margin)
  Axis {
    low: max(1, (first - margin).floor_div(step) * step),
    high: min(last_serial, (last + margin).ceil_div(step) * step),
  }
}

// Widens the axis only if it has to, so that the bands hold still as pumps are looked up.
pub fn Axis.including(self, serial: Serial?) -> Axis {
  if serial is some(pump) and not @has(pump) { Axis.around([@low, @high, pump]) } else { self }
}

// Applies the ends that someone has typed, unless they're the wrong way round.
pub fn Axis.zoomed(self, from: Serial?, to: Serial?) -> Axis {
  (low, high) = (from else @low, to else @high)
  if low < high { Axis { low, high } } else { self }
}

// Returns 1, 2 or 5 times a power of ten.
fn round_step(span: Int) -> Int {
  var power = 1
  loop {
    for step in [power, 2 * power, 5 * power] {
      if step * most_ticks >= span { return step }
    }

    power *= 10
  }
}

pub fn Axis.has(self, serial: Int) -> Bool { @low <= serial <= @high }

pub fn Axis.ticks(self) -> List<Int> {
  step = round_step(@high - @low)
  var ticks = List<Int>()
  for n in Int(@low).ceil_div(step)..=@high / step { ticks.push(n * step) }
  ticks
}

// How far along the axis a pump begins, in percent.
pub fn Axis.offset(self, serial: Int) -> F64 { @width_of(serial - @low) }

pub fn Axis.width_of(self, pumps: Int) -> F64 { 100.0 * F64(pumps) / F64(@high - @low + 1) }

// Returns the pump that's this fraction of the way along.
pub fn Axis.serial_at(self, fraction: F64) -> Serial {
  @low + (fraction * F64(@high - @low + 1)).floor().to_int_clamped(0, @high - @low)
}
