// Choosing the doses of one bath from the solutions that are at hand.
import ./accuracy { DoseError }
import ./measure { Microliters }
import ./mixing { Source }
import ./plan { Dose, Factor, Filling, Problem, Solution }
import ./rack { Rack }
import ./trial { Bath, ErrorPercent, Ingredient, Trial }

// The solutions that are at hand, for each of the trial's stocks.
pub type Shelf = List<List<Source>>

// One way to deliver a dose that would ideally be `ideal` microliters.
pub data Draw { pipette: Size, volume: Microliters, strokes: Int, ideal: F64, tolerance: F64 }

pub fn Draw.error(self, source_scatter: F64) -> F64 {
  DoseError(@ideal, F64(@volume), @tolerance, source_scatter).expected()
}

// The draws for one ingredient, from each dilution of one stock.
data Offer { stock: Size, draws: Map<Factor, List<Draw>> }

// All that could go into a bath, worked out once, since the search tries many shelves on it.
pub type Demand { bath: Bath, allowed: ErrorPercent, offers: List<List<Offer>> }

pub fn Demand.new(trial: Trial, bath: Bath) -> Demand {
  offers = bath.recipe.map(ingredient => offers_for(trial, bath, ingredient))
  Demand { bath, allowed: trial.settings.allowed_error, offers }
}

fn offers_for(trial: Trial, bath: Bath, ingredient: Ingredient) -> List<Offer> {
  var offers = List<Offer>()
  for index, stock in trial.stocks {
    if stock.dye != ingredient.dye { continue }
    of_stock = bath.ideal_microliters(ingredient, stock)
    var draws = Map<Factor, List<Draw>>()
    draws[1] = draws_near(trial, of_stock, bath.volume.units)
    for factor in mixing.factors {
      draws[factor] = draws_near(trial, of_stock * F64(factor), bath.volume.units)
    }

    offers.push(Offer { stock: index, draws })
  }

  offers
}

fn draws_near(trial: Trial, ideal: F64, room: Int) -> List<Draw> {
  var draws = List<Draw>()
  for index, pipette in trial.pipettes {
    for volume in measure.dose_volumes(pipette, ideal) {
      if volume > room { continue }
      strokes = measure.strokes_for(pipette, volume) else panic("it can deliver these volumes")
      tolerance = measure.stroke_tolerance(pipette, strokes)
      draws.push(Draw { pipette: index, volume, strokes, ideal, tolerance })
    }
  }

  draws
}

pub fn Demand.needs(self, dye: Str) -> Bool {
  @bath.recipe.any(ingredient => ingredient.dye == dye)
}

// `cost` is a measure of the dose's error and work.
pub data Choice { solution: Solution, draw: Draw, cost: F64 }

// One more stroke is worth it if it saves this share of the allowed error.
const stroke_cost = 0.4

fn for_each_draw(offers: [Offer], shelf: Shelf, visit: fn(Solution, Draw, F64)) {
  for offer in offers {
    for source in shelf[offer.stock] {
      draws = offer.draws.get(source.factor) else panic("every factor has its draws")
      solution = Solution { stock: offer.stock, factor: source.factor }
      for draw in draws { visit(solution, draw, draw.error(source.scatter)) }
    }
  }
}

// Returns the draws that are exact enough for one ingredient, with the best first.
fn Demand.choices(self, offers: [Offer], shelf: Shelf) -> List<Choice> {
  var choices = List<Choice>()
  for_each_draw(offers, shelf, (solution, draw, error) => {
    if accuracy.is_allowed(error, @allowed) {
      cost = error / F64(@allowed) + stroke_cost * F64(draw.strokes)
      choices.push(Choice { solution, draw, cost })
    }
  })

  choices.sort_by(choice => choice.cost)
  choices
}

// A search for one choice for each ingredient, such that the rest of the bath can be measured as
// water. `least[n]` is the room that the ingredients from n on take at the least.
data Fitting {
  choices: List<List<Choice>>,
  least: List<Int>,
  picked: List<Choice> = [],
  dead_ends: Set<(Int, Int)> = Set(),
}

fn Demand.fitting(self, shelf: Shelf) -> Fitting? {
  choices = @offers.map(offers => @choices(offers, shelf))
  var least = List.filled(choices.size + 1, 0)
  for at, candidates in reverse choices {
    smallest = try candidates.min_by(choice => choice.draw.volume)
    least[at] = least[at + 1] + smallest.draw.volume
  }

  Fitting { choices, least }
}

// Picks the remaining ingredients. It tries everything before it gives up, so adding a solution to
// the shelf never spoils a bath.
fn Fitting.complete(edit self, rack: Rack, room: Int) -> Bool {
  at = @picked.size
  if at == @choices.size { return rack.can_measure(room) }
  if room < @least[at] or @dead_ends.has((at, room)) { return false }

  for index in 0..@choices[at].size {
    choice = @choices[at][index]
    @picked.push(choice)
    if @complete(rack, room - choice.draw.volume) { return true }
    @picked.pop()
  }

  @dead_ends.add((at, room))
  false
}

// Returns a choice for each ingredient, if the bath can be made from this shelf.
pub fn Demand.pick(self, shelf: Shelf, rack: Rack) -> List<Choice>? {
  if not rack.can_measure(@bath.volume.units) { return none }
  var fitting = try @fitting(shelf)
  if fitting.complete(rack, @bath.volume.units) { fitting.picked } else { none }
}

pub fn Demand.fill(self, shelf: Shelf, rack: Rack) -> Filling? {
  picked = try @pick(shelf, rack)
  doses = picked.map(choice => Dose {
    solution: choice.solution,
    transfers: measure.split(rack.pipettes, choice.draw.pipette, choice.draw.volume)
      else panic("a draw is a volume that its pipette can deliver"),
  })

  room = @bath.volume.units - picked.sum(choice => Int(choice.draw.volume))
  Filling {
    doses,
    water: rack.measure(room) else panic("the picks leave room that can be measured"),
  }
}

// Says why a bath can't be made from this shelf. Call it only for one that can't.
pub fn Demand.problem(self, trial: Trial, shelf: Shelf, rack: Rack) -> Problem {
  if trial.pipettes.is_empty() { return :no_pipettes }

  var of_strongest = 0.0
  for ingredient in @bath.recipe {
    stocks = trial.stocks.filter(stock => stock.dye == ingredient.dye)
    strongest = stocks.max_by(stock => stock.strength) else return :no_stock(ingredient.dye)
    of_strongest += @bath.ideal_microliters(ingredient, strongest)
  }

  if not rack.can_measure(@bath.volume.units) { return :volume_off_scale }
  if of_strongest > F64(@bath.volume.units) { return :too_large(of_strongest) }

  for at, offers in @offers {
    if @choices(offers, shelf).is_empty() { return unmeasurable(@bath.recipe[at], offers, shelf) }
  }

  fitting = @fitting(shelf) else panic("each ingredient has a choice")
  least = fitting.least[0]
  if least > @bath.volume.units { :too_large(F64(least)) } else { :water_off_scale }
}

fn unmeasurable(ingredient: Ingredient, offers: [Offer], shelf: Shelf) -> Problem {
  var least_error = F64.infinity(), is_below_every_range = true
  for_each_draw(offers, shelf, (_, draw, error) => {
    least_error = min(least_error, error)
    if F64(draw.volume) <= draw.ideal { is_below_every_range = false }
  })

  if is_below_every_range {
    :too_small(ingredient.dye)
  } else {
    :too_coarse(ingredient.dye, least_error)
  }
}
