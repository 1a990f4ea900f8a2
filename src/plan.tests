import ./hand_made { by_hand, filling, hundredth, once, one_bath, stock, tenth }

fn is_accepted(draft: Draft, trial: Trial = one_bath()) -> Bool {
  Plan.checked(Bench.new(trial), draft) is not none
}

test "a sound plan is accepted, and its uses are counted" {
  expect is_accepted(by_hand())
  expect [stock, tenth, hundredth].map(each => by_hand().drawn_from(each)) == [1000, 1000, 8000]
}

test "a transfer that's out of range, between marks or on no pipette is refused" {
  water = each(once(1, 92_000), once(3, 92_000), once(2, 91_500) + once(0, 500))
  expect not is_accepted(by_hand(Filling { ..filling(), water }))
}

test "a bath that's short or overfull is refused" {
  expect not is_accepted(by_hand(Filling { ..filling(), water: once(2, each(91_000, 93_000)) }))
}

test "a missing bath, a missing dye or the wrong dye is refused" {
  expect not is_accepted(Draft { ..by_hand(), outcomes: [] })
  expect not is_accepted(by_hand(Filling { doses: [], water: once(2, 100_000), beakers: 1 }))

  var wrong = filling()
  wrong.doses[0].solution = Solution { stock: 1 }
  expect not is_accepted(by_hand(wrong))
}

test "a dilution that would run out is refused" {
  var trial = one_bath(), draft = by_hand()
  trial.settings.spare = 2.001
  expect not is_accepted(draft, trial)

  // Nine batches of the second take 9 mL of the first, which leaves too little to spare.
  draft.dilutions[1].batches = 9
  expect not is_accepted(draft)
  draft.dilutions[1].batches = 8
  expect is_accepted(draft)
}

test "a plan has to fill every beaker, and to have enough of a dilution for them all" {
  var trial = one_bath(), draft = by_hand(Filling { ..filling(), beakers: 3 })
  trial.baths[0].beakers = 3
  expect not is_accepted(by_hand(), trial)

  // The beakers take 24 mL, and each batch is 10 mL.
  draft.dilutions[1].batches = 2
  expect not is_accepted(draft, trial)
  draft.dilutions[1].batches = 3
  expect is_accepted(draft, trial) and not is_accepted(draft, one_bath())
  expect [stock, tenth, hundredth].map(each => draft.drawn_from(each)) == [1000, 3000, 24_000]
}

test "a dilution that's made too late, twice or not at all is refused" {
  [first, second] = by_hand().dilutions else panic("there are two")
  expect not is_accepted(Draft { ..by_hand(), dilutions: [second, first] })
  expect not is_accepted(Draft { ..by_hand(), dilutions: [first, first, second] })
  expect not is_accepted(Draft { ..by_hand(), dilutions: [first] })
}

test "a dilution that isn't as strong as its label is refused" {
  var draft = by_hand()
  draft.dilutions[1].parent = stock
  expect not is_accepted(draft)
}

test "a batch that's over the largest is refused" {
  var trial = one_bath()
  trial.settings.largest_batch = 10
  expect is_accepted(by_hand(), trial)
  trial.settings.largest_batch = 9.999
  expect not is_accepted(by_hand(), trial)
}

test "a dilution that nothing draws from is refused" {
  var draft = by_hand()
  solution = Solution { stock: 1, factor: 10 }
  draft.dilutions.push(Dilution { ..draft.dilutions[0], solution, parent: Solution { stock: 1 } })
  expect not is_accepted(draft)
}

test "a dose that's doubled, halved or empty is refused, even if the water makes up for it" {
  (transfers, water) =
    each((once(2, 16_000), 84_000), (once(1, 4000), 96_000), (List<Transfer>(), 100_000))
  doses: List<Dose> = [Dose { solution: hundredth, transfers }]
  var draft = by_hand(Filling { doses, water: once(2, water), beakers: 1 }), trial = one_bath()

  // A second bath draws from the dilution, so that only the dose is at fault.
  trial.baths.push(trial.baths[0])
  draft.dilutions[1].batches = 3
  draft.outcomes.push(:made(filling()))
  expect not is_accepted(draft, trial)
  draft.outcomes[0] = :made(filling())
  expect is_accepted(draft, trial)
}

// The dose's own stroke is 0.625 %, and with its two dilutions it comes to 1.214 %.
test "a dose is refused as soon as its expected error is over the limit" {
  var trial = one_bath()
  trial.settings.allowed_error = 1.22
  expect is_accepted(by_hand(), trial)
  trial.settings.allowed_error = 1.21
  expect not is_accepted(by_hand(), trial)
}

test "the check holds a dye to the dyes' limit alone, and an auxiliary to its own" {
  var trial = one_bath()
  (trial.settings.allowed_error, trial.settings.auxiliary_error) = (1.21, 1.22)
  expect not is_accepted(by_hand(), trial)

  // This takes the same dose.
  (trial.stocks[0].kind, trial.baths[0].recipe[0].amount) = (:auxiliary, :grams_per_liter(0.008))
  expect is_accepted(by_hand(), trial)
  (trial.settings.allowed_error, trial.settings.auxiliary_error) = (1.22, 1.21)
  expect not is_accepted(by_hand(), trial)
}

test "a dose that's between marks is refused" {
  doses: List<Dose> = [Dose { solution: hundredth, transfers: once(1, 3950) + once(1, 4050) }]
  expect not is_accepted(by_hand(Filling { ..filling(), doses }))
}

test "a plan that gives up a bath is refused, unless there's no way to make it" {
  // The first can be dosed from the stock, and the others take one and two dilutions.
  var trial = one_bath()
  trial.baths[0].recipe[0].amount = :percent(each(1, 0.016, 0.00001))
  problem =
    each(Problem.no_pipettes, :too_small("Gelb"), :too_coarse("Gelb", 6.0), :water_off_scale)
  draft = Draft { dilutions: [], outcomes: [:refused(problem)] }
  expect not is_accepted(draft, trial)

  trial.settings.allowed_error = 0.1
  expect is_accepted(draft, trial)
}
