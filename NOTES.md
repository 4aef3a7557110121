# Notes

## Rules that must always hold
README.md's known limits say where the program still falls short of these.

1. I can follow the revised steps from the same start to the same finish, with no jumps.
2. I'm never sent along a closed street.
3. When a step says left, the street is on my left as I arrive, and likewise for every other turn.
4. The total is what I get by adding up the legs.
5. I come to the remaining sights in the author's order, and I'm told about each one that I'll miss. Its story gets the same flag whether it names the sight itself or, by README.md's rule, the direction before it does.
6. None of the author's stories is lost, reworded or put in another order.
7. Wordings that mean the same give the same route and total. That covers a step number between a turn and its distance, "Turn back" or any other wording that README.md's rule takes as turning round, a distance in one unit or in two, and "walk 260 m" with or without "for".
8. No other words move the start that "Start at" gives.
9. I'm never left to follow a way back, a "straight on", a count of turnings or a street to pass that a detour has made untrue.
10. No walk is printed if README.md's rules find a direction that isn't understood, a closure that has two ways, or a stray step number.
11. With the old leaflet and the slip, I walk exactly `revise`'s route, and rules 3 and 4 hold for the two together. The slip tells of every sight that I miss.
12. Rounding never changes which way a detour goes, or which steps a slip skips. `--round 1` gives the very same answer as no option.

## Other rules
These are the ones that neither SPEC.md nor README.md gives.

### The map and its names
- Coordinates are rounded to whole metres. Two neighboring corners can't be at the same spot, and only one street may join them directly.
- A name doesn't run across the end of a sentence, or across a comma before an order, unless the map has that punctuation or it follows a short form such as "St". So "the wall. Walk on" isn't Wall Walk.

### Step numbers
- Steps that start again at 1 are refused, since "see step 1" could mean either.
- A lettered or indented number ends the sentence before it if that has no full stop yet, and stops at a word such as "number", "step" or "in". After other words it does too, unless a step or a list item with that number is due there, the line ends with a name on the map or a distance, or it's a 1 after a colon or the like. "90m." is a distance, and a tab indents as much as one space.
- "Step 3" and "steps 3 and 4" in the prose are renumbered. A reference to a step that's split or gone leads to the step that now has its first story, or else to the first that replaces it.

### Streets and turns
- Up to about 22 degrees is "straight on", up to 45 is "bear", and over 135 is "sharp". The author's own "left" is accepted for any turn to that side.
- "Take", "join" and "enter" make a direction with up to one word before the street's name, as in "Take leafy Mill Lane".
- A street that's named after "over" or "across" is crossed and not followed, unless the order is a turn. One in "with a view down Mill Lane" is never the leg's.
- "Right" after a street's name is no turn in "right to the end" and the like. A left or right there is also ignored where the walker only carries on along the same street.
- In "Turn left past Mill Lane", the turn comes beyond that street only if the leg before meets it. A slight bend in the walker's own street is no turn beyond a street.

### Where a leg begins and ends
- With no distance to go by, the walker takes the first chance to do what the next direction says. That's the nearest corner from which the remaining directions fit, even if a farther one fits a figure more closely. A corner is passed over for a better one if it makes a landmark or a count of turnings wrong, or strains a turn, as when "left" would be a slight bend in the street.
- The next street's name doesn't override "the end" if that street can be taken at the end too, or is the walker's own.
- A spot that isn't on the map, as in "At the pump, continue for 90 m", begins a leg of its own only if the direction gives a distance. "From here" and "after the turn" never do.
- Bare "go straight on" words before the first direction belong to the first leg. `trace` lists a leg under the step of any such words that come before it.

### Compass points
- "Head north" with no street carries on along the last one, unless that nowhere runs north, north-east or north-west. Likewise for the other points. "Follow it south" always stays on the walker's street.
- A compass point that comes with a turn or a "back", or in a later sentence of a leg, fits if any block of the leg makes progress that way. So "Turn left into Mill Lane and walk south" is refused if that leg only goes north.
- A last bare order, as in "for 90 m, then head south", isn't about the leg before it.

### Turning round
- Turning round "fits the map" if all of the remaining directions then fit, no worse than they do otherwise. But where the walker could have come either way, as in "Follow Dyers Row. Head west to West Street", a reading that needs no turning round comes first.
- For a walker who has already turned round in a street, "the way the walker entered the street" is the way they set off from there.
- A bare "Go back" or "Head south", and "Return south", "Return via Mill Lane" and the like, are directions only where they turn the walker round. Otherwise they're stories.
- "Turn left into West Street and walk back 190 m" is one direction, whose order is the turn, so it turns the walker round only for a destination behind. After "then" or any other words, "walk back" is a direction of its own.
- "Turn round and walk back" is one turn, even in two sentences, if the first part names no street, distance or destination.

### Distances and the total
- A distance may be written "1½ miles", "1 1/2 miles" or "1 200 m". A range, such as "150-200 m", counts as its middle.
- The two units of "1 km 60 m" may be parted by a line break or a note in square brackets, but not by a blank line. Where they become one figure, the first unit keeps its spelling, as in "1.12 mile".
- A labeled total of "1 km and 60 m" also ends its sentence with no full stop, if the next line begins with a capital. "1 km, and 60 m" is two distances.
- An author's distance stays as written unless the leg is cut or comes just before a change. There it's measured from the map, and `--round` rounds it even if the author had it exactly right. The total adds up the printed figures, so it can differ a little from the map's.
- A leg with no distance in whole metres, such as one in yards or a range, gets one in parentheses. A walk with no metric total gets a line at its end. Both happen even if nothing is closed.
- The total is a figure before the steps or after the last direction that's labeled as the distance, or that's within a quarter of the walk's length and worded as that, as in "this 2 km walk" or "you have walked 2 km". "The station is a 2 km walk from here" isn't. Walking times and distances so far aren't updated.
- With `--round`, a figure may be out by more than an author's may, so `trace` may not accept a walk that was rounded to more than 30 m.

### Directions that aren't understood
- A word isn't "just before" a name if a comma, colon, semicolon or dash parts them. The text of a Markdown link isn't in square brackets.
- A leg uses its figure again in another unit, as in "180 m (200 yards)", and its street's name until its distance or destination has been given. It uses "After 180 m along Mill Lane" if that gives or repeats the length of the leg before.
- A figure in a story between directions is the total only if the story is about the walk and repeats the stated total exactly. A spare figure in a direction never is.
- A stray step number is reported first, and then a direction that isn't understood, ahead of any other fault in the walk. If the walk can't be traced, a story's "to" a place counts only if the last direction has no distance or destination.

### The route of a detour
- A detour is the shortest open way from one end of the blocked stretch to the other. It leaves earlier or rejoins later only where that shortens the walk and costs no sight. So the author's route comes first, and the result isn't always the shortest walk from start to finish.
- If the start or the finish is cut off, the command refuses, since only the author can choose a new one.
- Nobody is sent up to a barrier and straight back, unless a sight is there, however far that is, or there'd be no walk left.
- A sight inside a blocked stretch is missed, unless the detour happens to pass it in its turn, or the author's walk turns back there and it can be reached.

### The author's directions after a detour
- A direction that no longer holds is dropped if it has only stock words. Otherwise it's corrected in place, or quoted in brackets where its words may describe a part that's gone.
- A leg that's cut short gets a new direction if the old one has a second figure, as in "260 m (285 yards)", or a compass point that the rest of the leg doesn't run towards.
- Where a detour arrives by another way, the turn is corrected, and so are "walk back", "go back", "head back" and "return" at a turning point. A direction that gives its turn in further words is replaced as a whole, as in "Follow Dyers Row right", "Go straight on and follow Bridge Street", "Follow Mill Lane back" or "Turn round and walk back". Any other "left" or "right" in it counts, except as in "the inn on your left" and "right by the wall".
- There, a bare "go straight on" takes the new turn if its leg's direction comes next, and it says no more than "at the crossroads" or the like. Otherwise the whole leg is replaced.
- If the finished text would be read as another route, each compass point that turned the walker round, and each "back" that's reached by a new way, is replaced by a new direction before the walk is refused. That can happen even if nothing is closed.

### Stories
- Stories from a leg that's gone are kept under the detour's first step, with a flag. A story about a kept sight follows the leg that reaches it.
- A story between a turn and its distance belongs to that leg, even in a step of its own. It isn't moved if the leg stays in the author's words. One between a bare "go straight on" and the leg after it still goes with the leg before.
- The stories between two directions include any that open the following steps. But those in a direction's own step stay with its destination, even if a later step's story names another place.

### The report
- Its warnings never stop a walk, not even one about a labeled total that's far from the traced length. `trace` has no report.
- It points to a kept direction that says "into", "along" or the like of another street, or that has an unread compass point which its leg doesn't set off towards. It also points to a story with an order such as "head south", and to a distance after "for", "another", "further" or "then" that no leg uses.
- For its warning of a place where a leg doesn't begin, a direction also opens with "At" or "From" after "then", "now", "and" or "finally", even in the middle of a sentence.
- After a detour, it points to a figure before or after the directions that's near the walk's old length, but wasn't taken for the total.
- For its warning of a total that wasn't updated, a label is "total distance" or "total length", unless it's of something else; a first "Distance", "Length" or "Total" before an amount, a colon or a dash; or one of those words with a colon and a unit after it. It's only looked for before the steps and after the last direction.

### Slips
- In choosing the steps to skip, "to the end" counts as neither distance nor destination.
- Each sight has a "See" line of its own. A sight where a section begins is named only if the section comes back to it. A name in square brackets doesn't count as a step's naming it.
- A first line isn't the title if it has a distance in square brackets, or is labeled as the total in words. One like "3. The Mill Walk" can be, if its number isn't a step's. A walk that begins with a blank line has no title.
- If only its first direction gives a walk's start, a slip's first direction says "Start at" too, as a detour's does.
- A slip's report names only its own legs as not rounded, though one that isn't skipped may count as exact too. It warns of a possible misreading in any step, even a skipped one. It leaves out the warnings about words and totals that `revise` would change or leave out of date.
