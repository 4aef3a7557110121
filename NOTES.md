# Notes

## Open questions
- SPEC.md gives no file formats. The map and the closures are plain text, as README.md describes, and the walk is ordinary English.
- SPEC.md doesn't say how short a detour is. Here it's the shortest open way from one end of the blocked stretch to the other. It leaves earlier or rejoins later only where that shortens the walk and costs no sight. So the author's route comes first, and the result isn't always the shortest walk from start to finish.
- SPEC.md doesn't say what happens if the start or the finish is cut off. Here the command refuses, since only the author can choose a new one.

## Rules that must always hold
1. I can follow the revised steps from the same start to the same finish, with no jumps.
2. I'm never sent along a closed street.
3. When a step says left, the street is on my left as I arrive, and likewise for every other turn.
4. The total is what I get by adding up the legs.
5. I come to the remaining sights in the author's order, and I'm told about each one that I'll miss.
6. None of the author's stories is lost, reworded or put in another order.
