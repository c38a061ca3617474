# Notes

## Open questions
- **Does "self-contained" forbid imports?** Real controllers import `sync` and `fmt`, so imports are
  accepted, but nothing outside the package is read. A field whose own type is imported is refused.
- **Can code outside the package change the mode in the middle of a function,** as a listener that
  calls back into the controller would? It's assumed not to. Otherwise every call of a relay or a
  logger would cancel the guard before it.
- **Is assigning the current mode again a transition?** It's listed, but it's never forbidden, and it
  isn't a way out.
- The spec gives no format for the design, so README.md defines one.

## Rules that must always hold
1. No transition that the code can make is left out of the table.
2. An assignment with no known guard counts as possible from every mode.
3. Two assignments in a row are two transitions, so an intermediate mode is never hidden.
4. Each transition cites the line that makes it.
5. A change of mode is called forbidden exactly when the design doesn't allow it, and missing exactly
   when the design allows it and the table lacks it.
6. A mode is said to have no way out exactly when no transition leads from it to another mode.
7. A package or a design that can't be understood is refused, and never reported as clean.
