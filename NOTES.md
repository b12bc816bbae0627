# Notes

## Open questions
- **What form do the user's random numbers take?** Two 64-bit seeds, one for the pilot and one for the real draw, so that both can be published and the draw replayed. The package has no randomness of its own.
- **What is a balance limit?** The share of draws that a tier keeps, out of those that passed the tiers before it. The pilot turns that share into a threshold on the distance.
- **Which budget withholds the assignment?** The real draw's. Comparison draws have a budget of their own, and running out of that gives a warning, since throwing away a fair assignment would invite a second try.
- **How much lost chance is too much?** The spec gives no numbers. README.md lists the ones chosen, and a caller can change them.

## Rules that must always hold
1. Every unit is in one group, and every group has exactly the size that I asked for.
2. I get the first draw that passes every tier, and never one that was picked from several.
3. The thresholds are fixed before my real draw begins, and nothing in that draw changes them.
4. If my budget runs out I get no assignment, and never the best of the failures.
5. A constant or redundant measurement is named, and has no effect on which draws pass.
6. Comparison draws meet the same sizes and thresholds as my real draw, and asking for them doesn't change it.
7. If the limits nearly always put two units together, I'm told.
