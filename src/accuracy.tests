import ./bench { Bench }
import ./example
import ./measure { Microliters, Transfer }
import ./plan { Dilution, Draft }
import ./trial { Ingredient, Trial }

fn once(pipette: Size, volume: Microliters) -> List<Transfer> {
  [Transfer { pipette, volume, times: 1 }]
}

test "rounding and scatter add up, whichever way the rounding goes" {
  error = DoseError(1000.0, each(990.0, 1010.0), 6.0, 0.0)
  expect error.expected().to_fixed(3) == "1.600"
}

test "an error that's exactly at the limit is allowed" {
  expect is_allowed(DoseError(350.0, 350.0, 7.0, 0.0).expected(), 2)
  expect not is_allowed(2.001, 2)
}

// By hand: each step adds 0.9 × √(0.6² + 0.5556²) = 0.7359 %. The dose is 8 mL for 8.05, which is
// 0.6211 % short, and scatters by √(0.6211² + 2 × (0.7359 × 8 / 8.05)²) = 1.2065 %.
test "a dose carries the scatter of each dilution that it went through" {
  recipe: List<Ingredient> = [Ingredient { name: "Gelb", amount: :percent(0.0161) }]
  bath = Bath { name: "A", fabric: 5, volume: 100, recipe }
  (tenth, hundredth) = (Solution { stock: 0, factor: 10 }, Solution { stock: 0, factor: 100 })
  mix = Mix { size: 10_000, aliquot: once(0, 1000), water: once(1, 9000) }
  filling = Filling {
    doses: [Dose { solution: hundredth, transfers: once(1, 8000) }],
    water: once(2, 92_000),
    beakers: 1,
  }

  draft = Draft {
    dilutions: [
      Dilution { solution: tenth, parent: Solution { stock: 0 }, mix, batches: 1 },
      Dilution { solution: hundredth, parent: tenth, mix, batches: 1 },
    ],
    outcomes: [:made(filling)],
  }

  bench = Bench.new(Trial { ..example.trial(), baths: [bath] })
  checked = Plan.checked(bench, draft) else panic("it's sound")

  error = dose_errors(checked, bath, filling)[0]
  expect error.rounding.to_fixed(3) == "-0.621" and error.scatter.to_fixed(3) == "1.206"
  expect bath_error(checked, bath, filling).to_fixed(2) == "1.83"
}
