import ./example
import ./helpers { bath_of }

fn explained(problem: Problem) -> Text {
  explanation(example.trial(), bath_of([("Rot", 1)]), problem)
}

test "an amount that's just over its limit doesn't read as the limit" {
  expect explained(:too_coarse("Rot", 2.001)).contains("about 2.01 %, and 2 % is allowed")
  expect explained(:too_large(100_000.2)).contains("take 100.001 mL, and the bath holds 100 mL")
}

test "float noise isn't rounded up" {
  expect explained(:too_large(150_000.00000000003)).contains("take 150 mL")
}
