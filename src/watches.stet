// What the watches so far have shown.
import ./outcome { Outcome }
import ./rules { Combination }
import ./settling { Usage }

// A trial that stays running once it has settled. `late` has the lowest memory and threads of its
// last window, and the load over all of the stay. A watch that fails at any point has no figures,
// not even those that it settled at.
pub data Watch { loaded: Combination, outcome: Outcome, late: Usage? = none }
  where (late is none) == (outcome is not :settled(_))
