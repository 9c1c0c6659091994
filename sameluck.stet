// Takes a recorded series of random outcomes, and draws what would have happened under different
// odds or decisions, holding the underlying luck fixed.

pub module

import ./odds { fault_in_observation, has_only_weights, is_possible }

// One random event that was observed. `odds` has a weight for each option, and needn't add up to 1.
// `outcome` is the position of the option that came up, counting from 0.
pub data Step { odds: List<F64>, outcome: Int }

pub type Reason = odds.Reason

// Says which step was refused, counting from 0, and why.
pub data Refusal { step: Int, reason: Reason }

Refusal is Shown {
  fn text(self) -> Text { "step {@step}: {@reason}" }
}

// What really happened.
pub type Record { pub readonly steps: List<Step> }
  claim every step in @steps { step.could_happen() }

// Fails at the first step that couldn't have happened, since no luck would agree with it.
pub fn Record.new(take steps: List<Step>) -> Record fails Refusal {
  claim succeeds == every step in old steps { step.could_happen() }
  claim if succeeds { identical(result.steps, old steps) }
  claim if fails Refusal { step: at, .. } {
    0 <= at < (old steps).size
      and not (old steps)[at].could_happen()
      and every step in (old steps)[..at] { step.could_happen() }
  }

  for at, step in steps {
    if fault_in_observation(step.odds, step.outcome) is some(reason) {
      fail Refusal { step: at, reason }
    }
  }

  Record { steps }
}

pub fn Record.outcomes(self) -> List<Int> { @steps.map(step => step.outcome) }

// Whether a step's weights are finite and not negative, and its outcome's is above zero.
pub spec fn Step.could_happen(self) -> Bool {
  has_only_weights(@odds) and is_possible(@odds, @outcome)
}
