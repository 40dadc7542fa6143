test "an axis has round ends, and needn't start at 1" {
  expect Axis.around([240_900, 240_100]) == Axis { low: 240_000, high: 241_000 }
  expect Axis { low: 1, high: 1_000 }.ticks() == [200, 400, 600, 800, 1_000]
}

test "an axis shows every change, with a pump before it and a few ticks" (serials: List<Serial>) {
  axis = Axis.around(serials)
  expect serials.all(serial => axis.has(serial) and axis.has(max(1, serial - 1)))
  expect 2 <= axis.ticks().size <= 8
}

test "a click on a pump finds that pump" (serial: Serial, other: Serial) {
  axis = Axis.around([serial, other])
  expect axis.serial_at((axis.offset(serial) + axis.width_of(1) / 2.0) / 100.0) == serial
}

test "a zoom that's the wrong way round is ignored" {
  axis = Axis { low: 100, high: 500 }
  expect axis.zoomed(200, none) == Axis { low: 200, high: 500 }
  expect axis.zoomed(300, 200) == axis and axis.zoomed(600, none) == axis
}
