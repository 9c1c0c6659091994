// Takes a recorded series of random outcomes, and draws what would have happened under different
// odds or decisions, holding the underlying luck fixed.
//
// Each subject is a part of this module. A part has its code, and then the spec functions and
// lemmas that its claims use. A name that ends in `_spec` is the twin of a function that runs, as
// proof_limits.stet explains.

pub module

part step        // One observed event, and whether it could have happened.
part record      // What happened.
part replay      // Rolling and taking back.
part history     // The lists that hold what was rolled.
part departure   // Where a history first differs from its record.
part fixed_luck  // Which luck each roll meets.
part report      // `what_if`.
part tally       // What a report counts.
part odds_table  // `what_if_odds`.

must not panic
must terminate

import random

import ./events { find_nth, rank }
import ./luck
import ./named_luck { has_improved_by_name }
import ./naming { names_of, weights_of }
import ./odds {
  can_roll, fault_in_observation, fault_in_odds, has_improved, has_only_weights, is_possible,
}
import ./proof_limits { fits_int, fits_size }
import ./sequence { Rewinder, advanced, first_number, nth_number, stream, stream_spec }

// Types from other modules that this one's calls and claims mention.
pub type NamedOdds = named_luck.NamedOdds
pub type Names = naming.Names
pub type Reason = odds.Reason
pub type NamedReason = naming.NamedReason

// Says which step was refused, counting from 0, and why.
pub data Refusal { step: Int, reason: Reason }

Refusal is Shown {
  fn text(self) -> Text { "step {@step}: {@reason}" }
}
