// Measuring a volume with one pipette. Volumes here are whole microliters, so that sums are exact.
import ./trial { Pipette }

// No single bath or batch holds more than 5 liters.
const max_microliters = 5_000_000

// An ideal volume is a float, so it may miss a whole number of microliters by less than this.
pub const noise = 1e-7

pub type Microliters = Int where 1 <= it <= max_microliters
pub type Times = Int where 1 <= it <= max_microliters

// `pipette` is a position in the trial's list.
pub data Transfer { pipette: Size, volume: Microliters, times: Times }

pub spec fn is_on_scale(transfer: Transfer, pipettes: [Pipette]) -> Bool {
  pipettes.get(transfer.pipette) is some(pipette)
    and pipette.smallest.units <= transfer.volume <= pipette.largest.units
    and transfer.volume % pipette.step.units == 0
}

pub spec fn can_be_set(transfers: [Transfer], pipettes: [Pipette]) -> Bool {
  every transfer in transfers { is_on_scale(transfer, pipettes) }
}

pub spec fn volume_of(transfers: [Transfer]) -> Int {
  transfers.sum(transfer => transfer.volume * transfer.times)
}

pub fn total(transfers: [Transfer]) -> Int {
  claim result == volume_of(transfers)

  transfers.sum(transfer => transfer.volume * transfer.times)
}

pub fn stroke_count(transfers: [Transfer]) -> Int { transfers.sum(transfer => Int(transfer.times)) }

// Returns how far that many strokes may be off, in microliters. A pipette tends to be off the same
// way each time, so they add up in full.
pub fn stroke_tolerance(pipette: Pipette, strokes: Int) -> F64 {
  F64(pipette.tolerance.units * strokes) / 10.0
}

// In tenths of a microliter, so that the sum doesn't depend on how the strokes are grouped.
pub spec fn tolerance_of(transfers: [Transfer], pipettes: [Pipette]) -> Int {
  transfers.sum(
    transfer => (pipettes.get(transfer.pipette)?.tolerance.units else 0) * transfer.times
  )
}

pub fn tolerance(transfers: [Transfer], pipettes: [Pipette]) -> F64 {
  claim identical(result, F64(tolerance_of(transfers, pipettes)) / 10.0)

  F64(transfers.sum(transfer => pipettes[transfer.pipette].tolerance.units * transfer.times)) / 10.0
}

// Whether some number of strokes adds up to the volume. The fewest are the likeliest to be in
// range.
pub spec fn can_deliver(pipette: Pipette, volume: Int) -> Bool {
  volume % pipette.step.units == 0
    and volume.ceil_div(pipette.largest.units) * pipette.smallest.units <= volume
}

// Returns the fewest times that the pipette has to be filled to deliver the volume, if it can.
pub fn strokes_for(pipette: Pipette, volume: Microliters) -> Times? {
  claim (result is not none) == can_deliver(pipette, volume)
  claim if result is some(strokes) { strokes == volume.ceil_div(pipette.largest.units) }

  strokes = volume.ceil_div(pipette.largest.units)
  if volume % pipette.step.units != 0 or strokes * pipette.smallest.units > volume { return none }
  strokes
}

// Delivers the volume with one pipette, in strokes that are as equal as its scale allows.
pub fn split(pipettes: [Pipette], index: Size, volume: Microliters) -> List<Transfer>? {
  require index < pipettes.size

  claim (result is not none) == can_deliver(pipettes[index], volume)
  claim if result is some(transfers) { volume_of(transfers) == volume }
  claim if result is some(transfers) {
    tolerance_of(transfers, pipettes)
      == pipettes[index].tolerance.units * volume.ceil_div(pipettes[index].largest.units)
  }

  claim if result is some(transfers) {
    every transfer in transfers { is_on_scale(transfer, pipettes) }
  }

  strokes = try strokes_for(pipettes[index], volume)
  step = pipettes[index].step.units
  marks = volume / step
  shorter = marks / strokes * step
  longer_count = marks % strokes

  // Without this, the proof that the strokes are in range takes a long search.
  proof equal_shares(pipettes[index], volume, strokes)
  rest = Transfer { pipette: index, volume: shorter, times: strokes - longer_count }
  if longer_count == 0 { return [rest] }
  [Transfer { pipette: index, volume: shorter + step, times: longer_count }, rest]
}

// Returns the nearest volumes below and above `ideal` that the pipette can deliver.
pub fn nearest_volumes(pipette: Pipette, ideal: F64) -> List<Microliters> {
  claim every volume in result { can_deliver(pipette, volume) }

  // Any other volume that it can deliver is further away, on its side.
  claim if ideal.floor().to_int(0, max_microliters) is some(whole) {
    every other: Microliters {
      if can_deliver(pipette, other) {
        any volume in result { other <= volume <= whole or whole < volume <= other }
      }
    }
  }

  (smallest, largest, step) = (pipette.smallest.units, pipette.largest.units, pipette.step.units)
  whole = ideal.floor().to_int(0, 2 * max_microliters) else return []
  mark_below = whole / step * step
  mark_above = mark_below + step

  // With n strokes it reaches from n × smallest to n × largest, which may leave gaps.
  below = min(mark_below, mark_below / smallest * largest)
  above = max(mark_above, mark_above.ceil_div(largest) * smallest)
  proof multiple_is_on_scale(largest, step, mark_below / smallest)
  proof multiple_is_on_scale(smallest, step, mark_above.ceil_div(largest))
  proof delivers_in(pipette, mark_below / smallest, below)
  proof delivers_in(pipette, mark_above.ceil_div(largest), above)
  [below, above].filter_map(volume => Microliters.of(volume))
}

// Returns the volumes that are worth trying for a dose. One that's right on a mark has a neighbor
// on either side. Stopping at the last full stroke may beat the nearest ones, since it saves a
// stroke's tolerance.
pub fn dose_volumes(pipette: Pipette, ideal: F64) -> List<Microliters> {
  claim every volume in nearest_volumes(pipette, ideal) { result.has(volume) }
  claim every volume in result { can_deliver(pipette, volume) }

  var nearest = nearest_volumes(pipette, ideal)
  if (ideal - ideal.round()).abs() < noise {
    for nudged in [ideal - noise, ideal + noise] {
      for volume in nearest_volumes(pipette, nudged) { nearest.push_unique(volume) }
    }
  }

  lowest = nearest.min() else return nearest
  excess = lowest % pipette.largest.units
  full = Microliters.of(lowest - excess) else return nearest
  if 0.0 < F64(excess) < stroke_tolerance(pipette, 1) { nearest + [full] } else { nearest }
}

// A proof about doses needn't look at how these are found.
pub spec fn is_dose_volume(pipette: Pipette, ideal: F64, volume: Microliters) -> Bool {
  opaque
  dose_volumes(pipette, ideal).has(volume)
}

proof fn multiple_is_on_scale(mark: Int, step: Int, times: Int) {
  require step > 0, mark % step == 0

  claim times * mark % step == 0
}

proof fn delivers_in(pipette: Pipette, strokes: Int, volume: Int) {
  require volume % pipette.step.units == 0
  require strokes * pipette.smallest.units <= volume <= strokes * pipette.largest.units

  claim can_deliver(pipette, volume)
}

proof fn equal_shares(pipette: Pipette, volume: Int, strokes: Int) {
  require strokes > 0, volume % pipette.step.units == 0
  require strokes * pipette.smallest.units <= volume <= strokes * pipette.largest.units

  spec step = pipette.step.units
  spec shorter = volume / step / strokes * step
  claim shorter % step == 0 and (shorter + step) % step == 0
  claim pipette.smallest.units <= shorter <= pipette.largest.units
  claim volume / step % strokes == 0 or shorter + step <= pipette.largest.units
}
