# Notes

## Open questions
- **What if the records already break a rule?** A firing time may be corrected after loads were assigned, or a stope may arrive overdrawn. The program refuses those files and names the line, since it can't know which load is the wrong one. Should it open them, so that the clerk can mend them on the screen?
- **Is a tolerance in tonnes, or a percentage?** It's taken to be tonnes, stated for each stope.
- **May a load go to a stope that was fired at the very time it was drawn?** It may, since that firing didn't come after it. No re-entry time is added.
- **Can a stope be fired more than once?** Each has one firing here. One that's fired ring by ring needs a name for each firing.
- **Do the mine's clocks change for summer time?** Times have no zone and are compared as written, so a firing and a load in the hour that's repeated could be in the wrong order.

## Rules that must always hold
1. A load never goes to a stope that was fired after the load was drawn.
2. A stope is never assigned more than its fired tonnage plus its tolerance.
3. Every load is in exactly one stope or is unallocated, so none is lost or counted twice.
4. Unassigning or moving a load gives its exact tonnage back to the stope it came from.
5. What the screen reports as done has been saved, and saving changes nothing else in the records.
6. One clerk never overwrites another's work without having seen it.
