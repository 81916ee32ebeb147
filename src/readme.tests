// The examples in README.md have to run as they're shown.
import server/scenarios
import ./command { outcome_of }

const readme: Str = embed "../README.md"
const expr_types: Str = embed "../example/expr.types"
const expr_samples: Str = embed "../example/expr.samples"
const slots_types: Str = embed "../example/slots.types"
const slots_samples: Str = embed "../example/slots.samples"

fn expect_shown(types: Str, samples: Str, options: Str = "") {
  outcome = outcome_of(types, samples, options)
  expect outcome.exit_code == 0
  for text in [types, samples, outcome.stdout] { expect readme.contains("```\n{text}```\n") }
}

test "each example is shown with its input and its report" with scenarios {
  expect_shown(expr_types, expr_samples)
  expect_shown(slots_types, slots_samples, "--layout rust")
}
