// Measuring an exact volume with any mix of the listed pipettes. Water needs this, since it has to
// make up exactly what the doses leave.
import ./measure { Microliters, Transfer, is_on_scale, volume_of }
import ./trial { Pipette }

const unreachable = Int.max_value()

// What comes first when there's more than one way to measure a volume. The other breaks a tie.
pub type Aim = fewest_strokes | least_tolerance

// `costs[n]` is the least cost of delivering n × `unit` microliters. Every mark on every pipette is
// a multiple of `unit`.
pub type Rack {
  pub readonly pipettes: List<Pipette>,
  aim: Aim,
  unit: Microliters,
  costs: List<Int>,
}

// What an aim puts first weighs this much more than the other. The weights are large, but keep the
// cost of 5 liters within an Int for any pipette.
const stroke_weight = 1_000_000_000
const tolerance_weight = 30_000

fn Aim.stroke_cost(self, pipette: Pipette) -> Int {
  match self {
    :fewest_strokes => stroke_weight + pipette.tolerance.units
    :least_tolerance => tolerance_weight * pipette.tolerance.units + 1
  }
}

// The rack can measure volumes up to `limit`.
pub fn Rack.new(pipettes: [Pipette], limit: Microliters, aim: Aim = :fewest_strokes) -> Rack {
  claim result.pipettes == pipettes

  var unit: Microliters = if pipettes.first() is some(first) { first.step.units } else { limit }
  for pipette in pipettes { unit = unit.gcd(pipette.step.units) }

  var costs = List.filled(limit / unit + 1, unreachable)
  costs[0] = 0

  // The coarse scales go first, since they reach few volumes.
  var spacing = 0
  for pipette in pipettes.sorted_by(pipette => -pipette.step.units) {
    spacing = spacing.gcd(pipette.step.units / unit)
    add_pipette(edit costs, pipette, unit, spacing, aim.stroke_cost(pipette))
  }

  Rack { pipettes, aim, unit, costs }
}

// Lowers each cost that a stroke of this pipette improves. The volumes that are one stroke below a
// given one form a window, so a sliding minimum finds the best without trying every mark. Only the
// positions that are a multiple of `spacing` can be reached so far.
fn add_pipette(
  edit costs: List<Int>,
  pipette: Pipette,
  unit: Microliters,
  spacing: Int,
  stroke_cost: Int,
) {
  (shortest, longest) = (pipette.smallest.units / unit, pipette.largest.units / unit)
  step = pipette.step.units / unit
  var window = Deque<Int>()  // positions, in rising order of cost
  for offset in 0..min(step, costs.size) by spacing {
    window.clear()
    for at in offset + shortest..costs.size by step {
      entering = at - shortest
      while window.last() is some(last) and costs[last] >= costs[entering] { window.pop_back() }
      window.push_back(entering)
      if window[0] < at - longest { window.pop_front() }

      before = costs[window[0]]
      if before != unreachable { costs[at] = min(costs[at], before + stroke_cost) }
    }
  }
}

fn Rack.cost(self, volume: Int) -> Int? {
  if volume < 0 or volume % @unit != 0 { return none }
  cost = @costs[volume / @unit]
  if cost == unreachable { none } else { cost }
}

pub spec fn Rack.reaches(self, volume: Int) -> Bool {
  0 <= volume < @costs.size * @unit
    and volume % @unit == 0
    and @costs[volume / @unit] != unreachable
}

pub fn Rack.can_measure(self, volume: Int) -> Bool {
  claim result == @reaches(volume)

  @cost(volume) is not none
}

// Returns how far `measure` may be off, in microliters, without working out its strokes. Each
// 30,000 strokes overstate that by a tenth of a microliter, so it's only for comparing volumes.
pub fn Rack.least_tolerance(self, volume: Int) -> F64? {
  require @aim is :least_tolerance

  @cost(volume).map(cost => F64(cost / tolerance_weight) / 10.0)
}

// Delivers exactly this volume, in the way that best meets the rack's aim.
pub fn Rack.measure(self, volume: Int) -> List<Transfer>? {
  claim (result is not none) == @reaches(volume)
  claim if result is some(transfers) { volume_of(transfers) == volume }
  claim if result is some(transfers) {
    every transfer in transfers { is_on_scale(transfer, @pipettes) }
  }

  if not @can_measure(volume) { return none }
  var transfers = List<Transfer>(), left = volume
  while left != 0 {
    invariant volume_of(transfers) + left == volume

    var transfer = @largest_best_stroke(left)
    while @is_best_start(left, transfer.pipette, transfer.volume, transfer.times + 1) {
      transfer.times += 1
    }

    left -= transfer.volume * transfer.times
    transfers.push(transfer)
  }

  transfers
}

// Whether a cheapest way to deliver `volume` begins with these strokes.
fn Rack.is_best_start(self, volume: Int, pipette: Size, stroke: Int, times: Int) -> Bool {
  rest = @cost(volume - stroke * times) else return false
  @cost(volume) == rest + @aim.stroke_cost(@pipettes[pipette]) * times
}

fn Rack.largest_best_stroke(self, volume: Int) -> Transfer {
  claim is_on_scale(result, @pipettes)

  var found = List<Transfer>()
  for index, pipette in @pipettes {
    step = pipette.step.units
    for mark in reverse pipette.smallest.units / step..=min(pipette.largest.units, volume) / step {
      if @is_best_start(volume, index, mark * step, 1) {
        found.push(Transfer { pipette: index, volume: mark * step, times: 1 })
        break
      }
    }
  }

  found.max_by(transfer => transfer.volume) else panic("each cost comes from some stroke")
}
