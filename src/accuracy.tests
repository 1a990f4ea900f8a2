import ./bench { Bench }
import ./hand_made { by_hand, filling, one_bath }

test "rounding and scatter add up, whichever way the rounding goes" {
  error = DoseError(1000.0, each(990.0, 1010.0), 6.0, 0.0)
  expect error.expected().to_fixed(3) == "1.600"
}

test "an error that's exactly at the limit is allowed" {
  expect is_allowed(DoseError(350.0, 350.0, 7.0, 0.0).expected(), 2)
  expect not is_allowed(2.001, 2)
}

// By hand: each step adds 0.9 × √(0.6² + 0.5556²) = 0.7359 %. The dose is 8 mL for 8.05, which is
// 0.6211 % short, and scatters by √(0.6211² + 2 × (0.7359 × 8 / 8.05)²) = 1.2065 %.
test "a dose carries the scatter of each dilution that it went through" {
  trial = one_bath(0.0161)
  checked = Plan.checked(Bench.new(trial), by_hand()) else panic("it's sound")

  error = dose_errors(checked, trial.baths[0], filling())[0]
  expect error.rounding.to_fixed(3) == "-0.621" and error.scatter.to_fixed(3) == "1.206"
  expect bath_error(checked, trial.baths[0], filling()).to_fixed(2) == "1.83"
}
