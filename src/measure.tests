const graduated = Pipette { name: "10", smallest: 1, largest: 10, step: 0.1, tolerance: 0.05 }
const bulb = Pipette { name: "5", smallest: 5, largest: 5, step: 5, tolerance: 0.015 }
const narrow = Pipette { name: "8 to 10", smallest: 8, largest: 10, step: 1, tolerance: 0.1 }

test "a volume beyond the range is split evenly" {
  expect split([graduated], 0, 10_000) == [Transfer { pipette: 0, volume: 10_000, times: 1 }]
  expect split([bulb, graduated], 1, 20_200) == [
    Transfer { pipette: 1, volume: 6800, times: 1 },
    Transfer { pipette: 1, volume: 6700, times: 2 },
  ]
}

test "a volume that's too small, between marks or in a gap is refused" {
  expect split([graduated], 0, 900) is none
  expect split([graduated], 0, 1050) is none
  expect split([narrow], 0, 12_000) is none
}

test "the nearest volumes skip what the pipette can't reach" {
  expect nearest_volumes(graduated, 1234.5) == [1200, 1300]
  expect nearest_volumes(graduated, 3.0) == [1000]
  expect nearest_volumes(narrow, 12_000.0) == [10_000, 16_000]
  expect nearest_volumes(bulb, 12_000.0) == [10_000, 15_000]
  expect nearest_volumes(graduated, 1e15).is_empty()
}

test "a dose may stop at a full stroke, if it loses less than a stroke's tolerance" {
  loose = Pipette { ..graduated, tolerance: 0.15 }
  expect dose_volumes(loose, 20_150.0) == [20_100, 20_200, 20_000]
  expect dose_volumes(loose, 20_250.0) == [20_200, 20_300]
  expect dose_volumes(loose, 20_050.0) == [20_000, 20_100]
  expect dose_volumes(graduated, 20_150.0) == [20_100, 20_200]
}

test "the nearest volumes can be delivered, and nothing between them can" (ideal: u16) {
  pipette = each(graduated, bulb, narrow)
  nearest = nearest_volumes(pipette, F64(ideal))
  expect nearest.all(volume => split([pipette], 0, volume) is not none)

  below = if nearest.size == 2 { nearest[0] } else { 0 }
  above = nearest[nearest.size - 1]
  expect below <= ideal < above
  for volume in below + 1..above { expect strokes_for(pipette, volume) is none }
}
