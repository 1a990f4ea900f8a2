// A plan that's made by hand, for the tests that mustn't rely on the planner.
import ./helpers { bath_of, trial_of }
import ./measure { Microliters, Transfer }
import ./plan { Dilution, Dose, Draft, Filling, Mix, Solution }
import ./trial { Percent, Trial }

pub const stock = Solution { stock: 0 }
pub const tenth = Solution { stock: 0, factor: 10 }
pub const hundredth = Solution { stock: 0, factor: 100 }

pub fn one_bath(percent: Percent = 0.016) -> Trial { trial_of([bath_of([("Gelb", percent)])]) }

pub fn once(pipette: Size, volume: Microliters) -> List<Transfer> {
  [Transfer { pipette, volume, times: 1 }]
}

pub fn filling() -> Filling {
  Filling {
    doses: [Dose { solution: hundredth, transfers: once(1, 8000) }],
    water: once(2, 92_000),
    beakers: 1,
  }
}

// Two steps of 1 mL in 10 mL, of which the bath takes all but the 2 mL to spare.
pub fn by_hand(bath: Filling = filling()) -> Draft {
  mix = Mix { size: 10_000, aliquot: once(0, 1000), water: once(1, 9000) }
  Draft {
    dilutions: [
      Dilution { solution: tenth, parent: stock, mix, batches: 1 },
      Dilution { solution: hundredth, parent: tenth, mix, batches: 1 },
    ],
    outcomes: [:made(bath)],
  }
}
