// Why the search for a bath's doses misses nothing.
part of dosing

spec fn are_the_draws(pipettes: [Pipette], ideal: F64, room: Int, draws: [Draw]) -> Bool {
  every draw in draws { is_draw(pipettes, ideal, room, draw) } and every draw: Draw {
    if is_draw(pipettes, ideal, room, draw) {
      any found in draws { identical(found, draw) }
    }
  }
}

spec fn has_every_factor(offer: Offer) -> Bool {
  offer.draws.has(1) and every factor in mixing.factors { offer.draws.has(factor) }
}

spec fn has_its_draws(trial: Trial, bath: Bath, ingredient: Ingredient, offer: Offer) -> Bool {
  stock = trial.stocks.get(offer.stock) else return false
  offer.allowed == trial.settings.allowed_for(ingredient.kind())
    and has_every_factor(offer)
    and every factor, draws in offer.draws {
      are_the_draws(
        trial.pipettes,
        bath.ideal_microliters(ingredient, stock) * F64(factor),
        bath.volume.units,
        draws,
      )
    }
}

spec fn are_the_offers(trial: Trial, bath: Bath, ingredient: Ingredient, offers: [Offer]) -> Bool {
  every offer in offers {
    has_its_draws(trial, bath, ingredient, offer)
      and trial.stocks[offer.stock].name == ingredient.name
  }
    and every index, stock in trial.stocks {
      if stock.name == ingredient.name {
        any offer in offers { offer.stock == index }
      }
    }
}

// Only a choice's volume matters to the rest of the bath.
spec fn are_the_choices(
  trial: Trial,
  bath: Bath,
  ingredient: Ingredient,
  shelf: Shelf,
  choices: [Choice],
) -> Bool {
  every choice in choices { is_choice(trial, bath, ingredient, shelf, choice) }
    and every choice: Choice {
      if is_choice(trial, bath, ingredient, shelf, choice) {
        has_volume(choices, choice.draw.volume)
      }
    }
}

spec fn has_volume(choices: [Choice], volume: Int) -> Bool {
  any choice in choices { choice.draw.volume == volume }
}

// Whether the ingredients from `at` on can be chosen so that the rest of the room is water.
spec fn fits(choices: [List<Choice>], rack: Rack, at: Int, room: Int) -> Bool {
  decreases choices.size - at

  if at < 0 or at >= choices.size { return rack.reaches(room) }
  any choice in choices[at] { fits(choices, rack, at + 1, room - choice.draw.volume) }
}

spec fn are_lower_bounds(choices: [List<Choice>], least: [Int]) -> Bool {
  least.size == choices.size + 1 and least[choices.size] == 0 and every at in 0..choices.size {
    every choice in choices[at] { least[at] <= least[at + 1] + choice.draw.volume }
  }
}

spec fn Fitting.is_on_track(self, rack: Rack) -> Bool {
  are_lower_bounds(@choices, @least)
    and @picked.size <= @choices.size
    and every at in 0..@picked.size {
      any choice in @choices[at] { identical(choice, @picked[at]) }
    }
    and every dead_end in @dead_ends { not fits(@choices, rack, dead_end.0, dead_end.1) }
}

spec fn Fitting.is_fresh(self) -> Bool {
  are_lower_bounds(@choices, @least) and @picked.is_empty() and @dead_ends.is_empty()
}

spec fn Demand.has_the_choices(self, shelf: Shelf, choices: [List<Choice>]) -> Bool {
  choices.size == @bath.recipe.size and every at in 0..choices.size {
    are_the_choices(@trial, @bath, @bath.recipe[at], shelf, choices[at])
  }
}

proof fn takes_the_least(choices: [List<Choice>], least: [Int], rack: Rack, at: Int, room: Int) {
  require are_lower_bounds(choices, least), 0 <= at <= choices.size
  decreases choices.size - at

  claim if fits(choices, rack, at, room) { least[at] <= room }

  if at < choices.size {
    prove every choice in choices[at] {
      if fits(choices, rack, at + 1, room - choice.draw.volume) { least[at] <= room }
    } by {
      takes_the_least(choices, least, rack, at + 1, room - choice.draw.volume)
    }
  }
}

spec fn keeps_volumes(before: [Choice], after: [Choice]) -> Bool {
  every choice in before { has_volume(after, choice.draw.volume) }
}

spec fn is_among(choice: Choice, choices: [Choice]) -> Bool {
  any other in choices { identical(other, choice) }
}

spec fn is_offered(choice: Choice, offer: Offer, shelf: Shelf) -> Bool {
  choice.solution.stock == offer.stock
    and choice.allowed == offer.allowed
    and is_exact_from(shelf, choice)
    and offer.draws.get(choice.solution.factor) is some(draws)
    and any draw in draws { identical(draw, choice.draw) }
}

spec fn covers(choices: [Choice], offer: Offer, shelf: Shelf) -> Bool {
  offer.stock < shelf.size
    and every source in shelf[offer.stock] { covers_source(choices, offer, source) }
}

spec fn covers_source(choices: [Choice], offer: Offer, source: Source) -> Bool {
  offer.draws.get(source.factor) is some(draws)
    and covers_draws(choices, draws, source, offer.allowed)
}

spec fn covers_draws(
  choices: [Choice],
  draws: [Draw],
  source: Source,
  allowed: ErrorPercent,
) -> Bool {
  every draw in draws {
    if accuracy.is_allowed(draw.error(source.scatter), allowed) { has_volume(choices, draw.volume) }
  }
}

proof fn picks_fit(choices: [List<Choice>], rack: Rack, picks: [Choice], at: Int, room: Int) {
  require 0 <= at <= picks.size, picks.size == choices.size
  require every index in 0..picks.size { has_volume(choices[index], picks[index].draw.volume) }
  require rack.reaches(room - room_taken(picks[at..]))
  decreases choices.size - at

  claim fits(choices, rack, at, room)

  if at < picks.size {
    picks_fit(choices, rack, picks, at + 1, room - picks[at].draw.volume)
  }
}

proof fn is_covered(demand: Demand, at: Size, shelf: Shelf, choices: [Choice], choice: Choice) {
  require at < demand.offers.size
  require every offer in demand.offers[at] { covers(choices, offer, shelf) }
  require is_choice(demand.trial, demand.bath, demand.bath.recipe[at], shelf, choice)

  claim has_volume(choices, choice.draw.volume)

  if demand.offers[at].first_where(offer => offer.stock == choice.solution.stock) is some(offer) {
    prove covers(choices, offer, shelf)
    prove has_its_draws(demand.trial, demand.bath, demand.bath.recipe[at], offer)
    prove is_offered(choice, offer, shelf)
  }
}
