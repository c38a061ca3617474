# statemap

Recovers the state machine in a Go controller's code, and compares it with the design.
