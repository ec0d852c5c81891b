import ./model { sheet_of }

// 10 kg at 60% water goes into a press, and cake and juice come out.
fn press_passes(flow: [Int]) -> Bool {
  press = Sheet {
    steps: ["Press"],
    streams: [
      Stream { name: "mash", from: none, to: 0 },
      Stream { name: "cake", from: 0, to: none },
      Stream { name: "juice", from: 0, to: none },
    ],
    readings: [
      Reading { stream: 0, kind: :weight, value: Ratio.of(10) },
      Reading { stream: 0, kind: :moisture, value: Ratio.of(60) },
    ],
  }

  passes(press, press.readings, flow.map(value => Integer.from_int(value)))
}

test "a sound flow passes, at any scale" {
  expect press_passes([4, 6, 3, 2, 1, 4, 1])
  expect press_passes([8, 12, 7, 5, 1, 7, 2])
}

test "each kind of wrong answer is caught" {
  expect not press_passes([4, 6, 3, 2, 0, 4, 1])   // Dry matter is lost.
  expect not press_passes([4, 6, 3, 2, 1, 3, 1])   // Water is lost.
  expect not press_passes([4, 6, 3, 2, 2, 3, 1])   // Water has become dry matter.
  expect not press_passes([4, 6, 5, 2, -1, 4, 1])  // The juice is negative.
  expect not press_passes([2, 3, 1, 2, 1, 1, 1])   // The weight was changed.
  expect not press_passes([5, 5, 3, 2, 2, 3, 1])   // The moisture was changed.
  expect not press_passes([0, 0, 0, 0, 0, 0, 0])   // A kilogram is nothing.
}

test "a sample can't be of an empty stream, but steam or a stream of 0 kg can be empty" {
  (juice, is_sound) = each(("- 95", false), ("- 100", true), ("0 95", true))
  sheet = sheet_of(["mash - Press 10 60", "cake Press - - -", "juice Press - {juice}"])
  flow = [4, 6, 4, 6, 0, 0, 1].map(value => Integer.from_int(value))
  expect passes(sheet, sheet.readings, flow) == is_sound
}

test "a margin takes in its ends, and nothing past them" {
  sheet = sheet_of(["in - Grate 10±2 50±10", "out Grate - - -"])
  (dry, water) = (each(0..12), each(0..12))
  flow = [dry, water, dry, water, 1].map(value => Integer.from_int(value))
  weight = dry + water
  expect passes(sheet, sheet.readings, flow)
    == (8 <= weight <= 12 and 4 * weight <= 10 * water <= 6 * weight)
}
