import ./example
import ./helpers { bath_of, reactive, with_auxiliaries }
import ./planner
import ./trial { GramsPerLiter }

fn explained(problem: Problem) -> Text {
  explanation(example.trial(), bath_of([("Rot", 1)]), problem)
}

test "an amount that's just over its limit doesn't read as the limit" {
  expect explained(:too_coarse("Rot", 2.001)).contains("about 2.01 %, and 2 % is allowed")
  expect explained(:too_large(100_000.2, 0.0))
    .contains("take 100.001 mL, and the bath holds 100 mL")
}

test "float noise isn't rounded up" {
  expect explained(:too_large(150_000.00000000003, 0.0)).contains("take 150 mL")
}

fn too_large_with(salt: GramsPerLiter) -> Text {
  bath = with_auxiliaries(bath_of([("Rot", 2)]), [("Salz", salt), ("Soda", 50)])
  trial = reactive([bath])
  :refused(problem) = planner.make_plan(trial).draft.outcomes[0] else panic("it doesn't fit")
  expect problem is :too_large(_, _)
  explanation(trial, bath, problem)
}

test "a larger bath isn't advised where the auxiliaries would fill any" {
  expect too_large_with(99).ends_with("Use a stronger stock or a larger bath.")
  expect too_large_with(each(100, 300)).ends_with("Use a stronger stock.")
}
