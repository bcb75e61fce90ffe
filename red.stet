// A gateway queue that drops packets early and gently, and whose runs replay exactly.

pub module
