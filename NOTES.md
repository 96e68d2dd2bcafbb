# Notes

## Open questions about the spec
- **Does a statement that was set aside come back by itself** when what it contradicted is withdrawn? Here it doesn't: it waits for a supervisor, and the list of conflicts says that it now fits.
- **Is "on or before" an order?** Here it isn't. Dates are whole days, and two events that may share a day could have happened in either order on it.
- **Who may see a case?** Here a server belongs to one office, and all of its staff see every case. Nobody can sign up without an invitation.
- **Who may withdraw a statement?** Here its author or a supervisor.

## Rules that must always hold
1. An event's range has every date that the accepted statements allow, and no other.
2. The accepted statements of a case never contradict each other.
3. A statement is set aside only if it can't fit, and the chain that's shown with it really does contradict it.
4. Once a statement is withdrawn, the chronology is what it would be with only the other accepted statements.
5. Two events are reported as ordered only when the opposite order is impossible.
6. Only a supervisor settles a conflict, and no statement is ever lost or reworded.
7. Nobody outside the office's current staff sees or changes a case.
