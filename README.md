# red
A Random Early Detection queue whose runs replay exactly. SPEC.md describes it.
