import ./example
import ./helpers { cylinder }
import ./trial { Milliliters, Tolerance }
import ./water_model { Effort, Tolerances }

fn strokes_of(rack: Rack, volume: Int) -> List<(Int, Int)> {
  transfers = rack.measure(volume) else panic("it can be measured")
  transfers.map(transfer => (Int(transfer.times), Int(transfer.volume)))
}

test "water is measured coarsely first, and then finely" {
  rack = Rack.new(example.trial().pipettes, 250_000)
  expect strokes_of(rack, 97_630) == [(1, 97_000), (1, 630)]
  expect strokes_of(rack, 247_000) == [(2, 100_000), (1, 47_000)]
  expect strokes_of(rack, 0).is_empty()
}

test "the coarse pipette leaves enough for the fine one" {
  expect strokes_of(Rack.new(example.trial().pipettes, 100_000), 97_030)
    == [(1, 96_000), (1, 930), (1, 100)]
}

test "of two pipettes that would do, the finer one is used" {
  rack = Rack.new(example.trial().pipettes, 100_000)
  expect rack.measure(10_000) == [Transfer { pipette: 1, volume: 10_000, times: 1 }]
}

test "what no mix of marks adds up to is refused" {
  rack = Rack.new(example.trial().pipettes, 100_000)
  expect rack.measure(each(90, 50_005, -100)) is none
  expect Rack.new([], 1000).measure(1000) is none
}

type Small = Int where 1 <= it <= 9

test "it needs as few strokes, or as little tolerance, as trying every mark does" (
  scales: [(Small, Small, Small)],
) {
  pipettes = scales.first_items(3).map(((step, first_mark, marks)) => Pipette {
    name: "P",
    smallest: Milliliters.units(step * first_mark),
    largest: Milliliters.units(step * (first_mark + marks - 1)),
    step: Milliliters.units(step),
    tolerance: Tolerance.units(step),
  })

  rack = Rack.new(pipettes, 200)
  exact_rack = Rack.new(pipettes, 200, :least_tolerance)
  tolerances = Tolerances.new(pipettes, 200)

  var fewest: List<Int?> = [0]
  for volume in 1..=200 {
    var counts = List<Int>()
    for stroke in 1..=volume {
      if pipettes.any(pipette => has_mark(pipette, stroke)) and fewest[volume - stroke] is some(n) {
        counts.push(n + 1)
      }
    }

    fewest.push(counts.min())
    expect rack.measure(volume).map(found => measure.stroke_count(found)) == fewest[volume]
    expect effort_of(rack, volume) == water_model.with_any(pipettes, volume)
    expect effort_of(exact_rack, volume).map(effort => effort.1) == tolerances.of(volume)
    for transfer in rack.measure(volume) else [] {
      expect has_mark(pipettes[transfer.pipette], transfer.volume)
    }
  }
}

fn has_mark(pipette: Pipette, volume: Int) -> Bool {
  pipette.smallest.units <= volume <= pipette.largest.units and volume % pipette.step.units == 0
}

fn effort_of(rack: Rack, volume: Int) -> Effort? {
  transfers = try rack.measure(volume)
  tolerance = transfers.sum(each => each.times * rack.pipettes[each.pipette].tolerance.units)
  (measure.stroke_count(transfers), tolerance)
}

test "up to 5,000 mL, it takes the fewest and finest strokes" {
  pipettes = example.trial().pipettes + [cylinder]
  rack = Rack.new(pipettes, 5_000_000)
  for volume in 0..=5_000_000 by 15_625 {
    expect effort_of(rack, volume) == water_model.with_any(pipettes, volume)
    expect effort_of(rack, volume / 10 * 10) == water_model.with_any(pipettes, volume / 10 * 10)
  }
}

test "the least tolerance may take more strokes, but no more than it has to" {
  bulb = Pipette { name: "Bulb 5", smallest: 5, largest: 5, step: 5, tolerance: 0.015 }
  rack = Rack.new(example.trial().pipettes + [bulb, cylinder], 250_000, :least_tolerance)
  expect strokes_of(rack, 211_000) == [(2, 100_000), (2, 5000), (1, 1000)]
}

test "the loosest pipette can measure 5 liters, a microliter at a time" {
  loose = Pipette { name: "P", smallest: 0.001, largest: 0.001, step: 0.001, tolerance: 5000 }
  expect strokes_of(Rack.new([loose], 5_000_000, each(Aim.all)), 5_000_000) == [(5_000_000, 1)]
}
