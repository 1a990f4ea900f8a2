// A slow model of measuring a volume. It judges measure and rack, so it mustn't call them.
import ./trial { Pipette }

// The strokes, and then the sum of their tolerances, in tenths of a microliter. Less is better.
pub type Effort = (Int, Int)

pub fn with_one(pipette: Pipette, volume: Int) -> Effort? {
  if volume % pipette.step.units != 0 { return none }
  var strokes = volume / pipette.largest.units
  if strokes * pipette.largest.units < volume { strokes += 1 }
  if volume < strokes * pipette.smallest.units { return none }
  (strokes, strokes * pipette.tolerance.units)
}

// Returns the least effort with which any of the pipettes together deliver exactly this volume.
pub fn with_any(pipettes: [Pipette], volume: Int) -> Effort? {
  share_out(pipettes.sorted_by(pipette => (-pipette.largest.units, pipette.tolerance)), volume)
}

// Tries each share for the largest pipette, from the most down, until the others would need too
// many strokes for the rest.
fn share_out(largest_first: [Pipette], volume: Int) -> Effort? {
  if volume == 0 { return (0, 0) }
  first = try largest_first.first()
  others = largest_first[1..]
  next = others.first() else return with_one(first, volume)

  var common_step = 0
  for pipette in largest_first { common_step = common_step.gcd(pipette.step.units) }
  if volume % common_step != 0 { return none }

  finest = others.map(pipette => pipette.tolerance.units).min() else panic("there's a next one")
  var best: Effort? = none
  for mark in reverse 0..=volume / first.step.units {
    share = mark * first.step.units
    own = with_one(first, share) else continue
    if best is some(so_far) {
      if share / first.largest.units + (volume - share) / next.largest.units > so_far.0 { break }

      fewest = (volume - share).ceil_div(next.largest.units)
      if (own.0 + fewest, own.1 + fewest * finest) >= so_far { continue }
    }

    rest = share_out(others, volume - share) else continue
    both = (own.0 + rest.0, own.1 + rest.1)
    best = min(both, best else both)
  }

  best
}

// `least[n]` is the least tolerance with which any strokes add up to n × `unit` microliters.
pub type Tolerances { unit: Int, least: List<Int?> }

// Tries each mark on top of each volume that has been reached. The coarse scales go first, since
// they reach few volumes.
pub fn Tolerances.new(pipettes: [Pipette], limit: Int) -> Tolerances {
  var unit = limit
  for pipette in pipettes { unit = unit.gcd(pipette.step.units) }

  var least: List<Int?> = [0]
  least.grow_to(limit / unit + 1, none)
  for pipette in pipettes.sorted_by(pipette => -pipette.step.units) {
    (first, last) = (pipette.smallest.units / unit, pipette.largest.units / unit)
    step = pipette.step.units / unit
    for from in 0..least.size {
      so_far = least[from] else continue
      sum = so_far + pipette.tolerance.units
      for to in from + first..=min(from + last, least.size - 1) by step {
        least[to] = min(sum, least[to] else sum)
      }
    }
  }

  Tolerances { unit, least }
}

pub fn Tolerances.of(self, volume: Int) -> Int? {
  if volume % @unit == 0 { @least[volume / @unit] } else { none }
}
