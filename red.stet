// A gateway queue that drops packets early and gently, and whose runs replay exactly.

pub module

must be proved
must only panic explicitly

import ./decision
import ./fixed
import ./policy

pub type Fraction = fixed.Fraction
pub type Average = fixed.Average
pub type Config = policy.Config
pub type SecretKey = decision.SecretKey
pub type Verdict = decision.Verdict
pub type Decision = decision.Decision
