# Notes

## Open questions

- **When does a piece enter the yield?** The spec doesn't say. Here it fails at its first defect, and passes only once finishing has passed it. A clean piece that's still on the line is left out and counted apart. So an unfinished repair can't flatter the yield, but a batch reads low until it's done.
- **Is the station that caused a defect also blamed for missing it?** Here it is, if its checklist covered the defect and its own check passed the piece.
- **What is a "final inspection"?** Here it's every check at finishing, failed ones included, with the names of the defects found. So a buyer can tell that a piece was repaired at finishing, but learns nothing of earlier checks, costs, causes, lots or inspectors.
- **Can a piece be scrapped?** The spec only speaks of repairs. Here it can, and it's a failed piece. The loss is entered as its defects' repair cost.

## Rules that must always hold

1. A piece counts as a first-time pass only if all four stations passed it and it was never repaired.
2. A piece with several defects is one failed piece.
3. Each repair cost is charged once, in full, to the station that caused the defect.
4. A station is blamed for missing a defect only if the defect was already there, and was on its checklist when it passed the piece.
5. A buyer sees the final inspections of their own orders, and nothing else.
6. No piece skips a station, and a recorded check is never lost or undone.
