// Choosing the doses of one bath from the solutions that are at hand.
part proofs/dosing

import ./accuracy { DoseError }
import ./measure { Microliters, can_be_set, tolerance_of, volume_of }
import ./mixing { Source }
import ./plan { Dose, Factor, Filling, Problem, Solution }
import ./rack { Rack }
import ./sure { sure }
import ./trial { Bath, ErrorPercent, Ingredient, Pipette, Trial }

// The solutions that are at hand, for each of the trial's stocks.
pub type Shelf = List<List<Source>>

pub spec fn has_round_factors(shelf: Shelf) -> Bool {
  every sources in shelf {
    every source in sources { source.factor == 1 or mixing.factors.has(source.factor) }
  }
}

// One way to deliver a dose that would ideally be `ideal` microliters.
pub data Draw { pipette: Size, volume: Microliters, strokes: Int, ideal: F64, tolerance: F64 }

pub fn Draw.error(self, source_scatter: F64) -> F64 {
  DoseError(@ideal, F64(@volume), @tolerance, source_scatter).expected()
}

// `allowed` is the limit for its ingredient, and `cost` a measure of the dose's error and work.
pub data Choice { solution: Solution, draw: Draw, allowed: ErrorPercent, cost: F64 }

// Whether there's a way to make the bath from this shelf, with the volumes that `is_draw` allows.
// Which volumes the rack reaches is only tested.
pub spec fn is_possible(trial: Trial, bath: Bath, shelf: Shelf, rack: Rack) -> Bool {
  rack.reaches(bath.volume.units)
    and any picks: List<Choice> { makes_the_bath(trial, bath, shelf, rack, picks) }
}

// There's a dose for each ingredient, and they leave room that can be measured as water.
pub spec fn makes_the_bath(
  trial: Trial,
  bath: Bath,
  shelf: Shelf,
  rack: Rack,
  picks: [Choice],
) -> Bool {
  picks.size == bath.recipe.size
    and every at in 0..picks.size { is_choice(trial, bath, bath.recipe[at], shelf, picks[at]) }
    and rack.reaches(bath.volume.units - room_taken(picks))
}

pub spec fn room_taken(picks: [Choice]) -> Int { picks.sum(choice => choice.draw.volume) }

// It's a draw of the right ingredient, from a solution on the shelf, and within the allowed error.
pub spec fn is_choice(
  trial: Trial,
  bath: Bath,
  ingredient: Ingredient,
  shelf: Shelf,
  choice: Choice,
) -> Bool {
  stock = trial.stocks.get(choice.solution.stock) else return false
  ideal = bath.ideal_microliters(ingredient, stock) * F64(choice.solution.factor)
  stock.name == ingredient.name
    and is_draw(trial.pipettes, ideal, bath.volume.units, choice.draw)
    and choice.allowed == trial.settings.allowed_for(ingredient.kind())
    and is_exact_from(shelf, choice)
}

pub spec fn is_exact_from(shelf: Shelf, choice: Choice) -> Bool {
  choice.solution.stock < shelf.size and any source in shelf[choice.solution.stock] {
    source.factor == choice.solution.factor
      and accuracy.is_allowed(choice.draw.error(source.scatter), choice.allowed)
  }
}

// It's one of the volumes that are tried for this dose with this pipette, and fits in the bath.
pub spec fn is_draw(pipettes: [Pipette], ideal: F64, room: Int, draw: Draw) -> Bool {
  pipette = pipettes.get(draw.pipette) else return false
  measure.is_dose_volume(pipette, ideal, draw.volume)
    and draw.volume <= room
    and draw.strokes == draw.volume.ceil_div(pipette.largest.units)
    and identical(draw.ideal, ideal)
    and identical(draw.tolerance, F64(pipette.tolerance.units * draw.strokes) / 10.0)
}

// The draws for one ingredient, from each dilution of one stock.
data Offer { stock: Size, allowed: ErrorPercent, draws: Map<Factor, List<Draw>> }

// All that could go into a bath, worked out once, since the search tries many shelves on it.
pub type Demand {
  pub readonly trial: ProofOnly<Trial>,
  pub readonly bath: Bath,
  offers: List<List<Offer>>,
}
  claim @offers.size == @bath.recipe.size
    and every at in 0..@offers.size { are_the_offers(@trial, @bath, @bath.recipe[at], @offers[at]) }

pub fn Demand.new(trial: Trial, bath: Bath) -> Demand {
  claim result.trial == trial and result.bath == bath

  offers = bath.recipe.map(ingredient => offers_for(trial, bath, ingredient))
  Demand { trial: proof_only(trial), bath, offers }
}

fn offers_for(trial: Trial, bath: Bath, ingredient: Ingredient) -> List<Offer> {
  claim are_the_offers(trial, bath, ingredient, result)

  var offers = List<Offer>()
  for index, stock in trial.stocks {
    if stock.name == ingredient.name { offers.push(offer_from(trial, bath, ingredient, index)) }
  }

  offers
}

fn offer_from(trial: Trial, bath: Bath, ingredient: Ingredient, stock: Size) -> Offer {
  require stock < trial.stocks.size

  claim result.stock == stock and has_its_draws(trial, bath, ingredient, result)

  of_stock = bath.ideal_microliters(ingredient, trial.stocks[stock])
  var draws = Map<Factor, List<Draw>>()
  for factor in [Factor(1)] + mixing.factors {
    draws[factor] = draws_near(trial.pipettes, of_stock * F64(factor), bath.volume.units)
  }

  Offer { stock, allowed: trial.settings.allowed_for(ingredient.kind()), draws }
}

fn draws_near(pipettes: [Pipette], ideal: F64, room: Int) -> List<Draw> {
  claim are_the_draws(pipettes, ideal, room, result)

  var draws = List<Draw>()
  for index, pipette in pipettes {
    invariant are_the_draws(pipettes[..index], ideal, room, draws)

    volumes = measure.dose_volumes(pipette, ideal)

    for done, volume in volumes {
      invariant every draw in draws { is_draw(pipettes[..index + 1], ideal, room, draw) }
      invariant every draw: Draw {
        if is_draw(pipettes, ideal, room, draw)
            and (draw.pipette < index
              or draw.pipette == index and volumes[..done].has(draw.volume)) {
          any found in draws { identical(found, draw) }
        }
      }

      if volume > room { continue }
      strokes = sure(measure.strokes_for(pipette, volume))
      tolerance = measure.stroke_tolerance(pipette, strokes)
      draws.push(Draw { pipette: index, volume, strokes, ideal, tolerance })
    }
  }

  draws
}

pub fn Demand.needs(self, name: Str) -> Bool {
  claim result == any ingredient in @bath.recipe { ingredient.name == name }

  @bath.recipe.any(ingredient => ingredient.name == name)
}

// One more stroke is worth it if it saves this share of the allowed error.
const stroke_cost = 0.4

fn Offer.draws_from(self, source: Source) -> read List<Draw> {
  proved require @draws.has(source.factor)

  @draws.get(source.factor) else never
}

// Returns the draws that are exact enough for one ingredient, with the best first.
fn Demand.choices(self, at: Size, shelf: Shelf) -> List<Choice> {
  require at < @offers.size
  proved require has_round_factors(shelf)

  claim are_the_choices(@trial, @bath, @bath.recipe[at], shelf, result)

  var choices = List<Choice>()
  for offer in @offers[at] {
    invariant every choice in choices { is_choice(@trial, @bath, @bath.recipe[at], shelf, choice) }

    add_choices(edit choices, offer, shelf)
  }

  prove every choice: Choice {
    if is_choice(@trial, @bath, @bath.recipe[at], shelf, choice) {
      has_volume(choices, choice.draw.volume)
    }
  } by {
    is_covered(self, at, shelf, choices, choice)
  }

  choices.sort_by(choice => choice.cost)
  choices
}

fn add_choices(edit choices: List<Choice>, offer: Offer, shelf: Shelf) {
  proved require has_round_factors(shelf) and has_every_factor(offer)

  claim keeps_volumes(old choices, choices) and covers(choices, offer, shelf)
  claim every choice in choices {
    is_among(choice, old choices) or is_offered(choice, offer, shelf)
  }

  for done, source in shelf[offer.stock] {
    invariant every earlier in shelf[offer.stock][..done] { covers_source(choices, offer, earlier) }

    solution = Solution { stock: offer.stock, factor: source.factor }
    draws = offer.draws_from(source)
    for tried, draw in draws {
      invariant every choice in choices {
        is_among(choice, old choices) or is_offered(choice, offer, shelf)
      }

      invariant covers_draws(choices, draws[..tried], source, offer.allowed)

      error = draw.error(source.scatter)
      if accuracy.is_allowed(error, offer.allowed) {
        cost = error / F64(offer.allowed) + stroke_cost * F64(draw.strokes)
        choices.push(Choice { solution, draw, allowed: offer.allowed, cost })
      }
    }
  }
}

// A search for one choice for each ingredient, such that the rest of the bath can be measured as
// water. `least[n]` is the room that the ingredients from n on take at the least.
data Fitting {
  choices: List<List<Choice>>,
  least: List<Int>,
  picked: List<Choice> = [],
  dead_ends: Set<(Int, Int)> = Set(),
}

fn Demand.fitting(self, shelf: Shelf) -> Fitting? {
  proved require has_round_factors(shelf)

  claim if result is some(fitting) {
    @has_the_choices(shelf, fitting.choices) and fitting.is_fresh()
  }

  claim if result is none {
    any ingredient in @bath.recipe { are_the_choices(@trial, @bath, ingredient, shelf, []) }
  }

  choices = List.filled_by(@offers.size, at => @choices(at, shelf))
  var least = List.filled(choices.size + 1, 0)
  for at, candidates in reverse choices {
    smallest = try candidates.min_by(choice => choice.draw.volume)
    least[at] = least[at + 1] + smallest.draw.volume
  }

  Fitting { choices, least }
}

// Picks the remaining ingredients. It tries everything before it gives up, so adding a solution to
// the shelf never spoils a bath.
fn Fitting.complete(edit self, rack: Rack, room: Int) -> Bool {
  proved require @is_on_track(rack)

  claim identical(@choices, old @choices) and @least == old @least and @is_on_track(rack)
  claim if result {
    @picked.size == @choices.size
      and rack.reaches(room + room_taken(old @picked) - room_taken(@picked))
  } else {
    identical(@picked, old @picked) and not fits(@choices, rack, @picked.size, room)
  }

  at = @picked.size
  if at == @choices.size { return rack.can_measure(room) }
  proof takes_the_least(@choices, @least, rack, at, room)
  if room < @least[at] or @dead_ends.has((at, room)) { return false }

  for index in 0..@choices[at].size {
    invariant identical(@picked, old @picked)
    invariant every tried in @choices[at][..index] {
      not fits(@choices, rack, at + 1, room - tried.draw.volume)
    }

    choice = @choices[at][index]
    @picked.push(choice)
    if @complete(rack, room - choice.draw.volume) { return true }
    @picked.pop()
  }

  @dead_ends.add((at, room))
  false
}

// Returns a choice for each ingredient, if the bath can be made from this shelf.
pub fn Demand.pick(self, shelf: Shelf, rack: Rack) -> List<Choice>? {
  proved require has_round_factors(shelf)

  claim (result is not none) == is_possible(@trial, @bath, shelf, rack)
  claim if result is some(picks) { makes_the_bath(@trial, @bath, shelf, rack, picks) }

  if not rack.can_measure(@bath.volume.units) { return none }
  var fitting = try @fitting(shelf)
  prove every picks: List<Choice> {
    if makes_the_bath(@trial, @bath, shelf, rack, picks) {
      fits(fitting.choices, rack, 0, @bath.volume.units)
    }
  } by {
    picks_fit(fitting.choices, rack, picks, 0, @bath.volume.units)
  }

  if fitting.complete(rack, @bath.volume.units) { fitting.picked } else { none }
}

// Turns the picks into transfers, and adds the water.
pub fn Demand.fill(self, picks: [Choice], rack: Rack) -> Filling {
  proved require rack.pipettes == @trial.pipettes
  proved require any shelf: Shelf { makes_the_bath(@trial, @bath, shelf, rack, picks) }

  claim result.doses.size == picks.size
    and every at in 0..picks.size { carries_out(@trial, result.doses[at], picks[at]) }
  claim result.beakers == @bath.beakers and can_be_set(result.water, @trial.pipettes)
  claim result.doses.sum(dose => volume_of(dose.transfers)) + volume_of(result.water)
    == @bath.volume.units

  doses = picks.map(choice => Dose {
    solution: choice.solution,
    transfers: sure(measure.split(rack.pipettes, choice.draw.pipette, choice.draw.volume)),
  })

  room = @bath.volume.units - picks.sum(choice => Int(choice.draw.volume))
  Filling { doses, water: sure(rack.measure(room)), beakers: @bath.beakers }
}

// The transfers deliver the volume that was chosen, with the tolerance that was counted on.
pub spec fn carries_out(trial: Trial, dose: Dose, choice: Choice) -> Bool {
  dose.solution == choice.solution
    and can_be_set(dose.transfers, trial.pipettes)
    and volume_of(dose.transfers) == choice.draw.volume
    and identical(F64(tolerance_of(dose.transfers, trial.pipettes)) / 10.0, choice.draw.tolerance)
}

// Says why a bath can't be made from this shelf. Call it only for one that can't.
pub fn Demand.problem(self, trial: Trial, shelf: Shelf, rack: Rack) -> Problem {
  proved require has_round_factors(shelf)

  if trial.pipettes.is_empty() { return :no_pipettes }

  var of_strongest = 0.0, of_auxiliaries = 0.0
  for ingredient in @bath.recipe {
    stocks = trial.stocks.filter(stock => stock.name == ingredient.name)
    strongest = stocks.max_by(stock => stock.strength) else return :no_stock(ingredient.name)
    undiluted = @bath.ideal_microliters(ingredient, strongest)
    of_strongest += undiluted
    if ingredient.kind() is :auxiliary { of_auxiliaries += undiluted }
  }

  if not rack.can_measure(@bath.volume.units) { return :volume_off_scale }
  if of_strongest > F64(@bath.volume.units) + measure.noise {
    return :too_large(of_strongest, of_auxiliaries)
  }

  for at, offers in @offers {
    if @choices(at, shelf).is_empty() { return unmeasurable(@bath.recipe[at], offers, shelf) }
  }

  fitting = sure(@fitting(shelf))
  least = fitting.least[0]
  if least > @bath.volume.units { :too_large(F64(least), of_auxiliaries) } else { :water_off_scale }
}

fn unmeasurable(ingredient: Ingredient, offers: [Offer], shelf: Shelf) -> Problem {
  proved require has_round_factors(shelf) and every offer in offers { has_every_factor(offer) }

  var least_error = F64.infinity(), is_below_every_range = true
  for offer in offers {
    for source in shelf[offer.stock] {
      for draw in offer.draws_from(source) {
        least_error = min(least_error, draw.error(source.scatter))
        if F64(draw.volume) <= draw.ideal + measure.noise { is_below_every_range = false }
      }
    }
  }

  if is_below_every_range {
    :too_small(ingredient.name)
  } else {
    :too_coarse(ingredient.name, least_error)
  }
}
