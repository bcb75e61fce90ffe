// A gateway queue that drops packets early and gently, and whose runs replay exactly.

pub module

must be proved
must only panic explicitly

import ./fixed

pub type Fraction = fixed.Fraction
pub type Average = fixed.Average
