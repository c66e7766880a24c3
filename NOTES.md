# Notes

## Open questions about the spec
- **Should more names count as the same?** Only the differences that are listed below are ignored. So full-width "ａｎｎ" is a free name, and so is "ann" with a blank Braille cell (U+2800) after it, which shows nothing but isn't default-ignorable. Case follows Unicode's default pairs, so the Turkish "IŞIK" and "Işık" differ too.
- **Should a name be allowed a joiner?** U+200C and U+200D are default-ignorable, so they're refused, though some Persian and Indic names are usually typed with one.

## Rules that must always hold

### Who may see and do what
- A **visitor** may read the rules, try the lessons, practice against the computer and join. They see no person and no match.
- A **player** may also ask for a match, play their own, watch anyone's, see the standings, and change their own name.
- A **host** may also pair players, call off a match, invite and disable players, and see email addresses.
- An **admin** is a host who may also give roles, including the host's. Hosts and admins may play.

### Names
- Nobody is given a name that someone else holds, even if two ask at once. Disabled and invited people hold theirs.
- A visitor without a right code learns nobody's name.

### The light
- The beam starts at 256 units. Each pair of neighbors passes all of it when aligned, half when 45° apart, and none when crossed. 0° and 135° are 45° apart. A lone filter passes all of it.
- Brightness is always a whole number, with nothing rounded away.

### Secrets
- Nobody sees the angle of a filter that isn't theirs until its round has ended. That goes for hosts, admins and people who are watching too.
- If a match ends early, the unfinished round's filters stay face down for good.
- Of a face-down filter, others see only where it went, and how bright the crystal was after it. They don't see the light inside the stack beyond it.
- Nobody else ever sees or changes my pencil marks.

### A match
- Only a host starts a match, between two different people. Its players and its pace never change.
- Nobody is in two matches at once.
- Only I can ask for a match for myself.
- We take turns, one filter at a time, and nobody moves for me. Shade, who wants the crystal dark, goes first, so Glow has the last filter.
- I hold one filter each of 0°, 45°, 90° and 135°. I use each once in a round, and may put it anywhere in the stack.
- A filter that has been placed is never moved, turned or taken back.
- After the eighth filter we swap sides, and start from an empty stack.
- Whoever finished brighter as Glow wins, and equal finishes draw.
- Nobody resigns for me.
- I never lose on time before both my usual deadline and the grace have passed. Only a move or the server starting puts off a deadline.
- A host can't call off a match that they're playing in, or disable their rival during it.
- A match that has ended never changes.

## Other rules that a user would notice
- A host may pair anyone who is free, whether or not they've asked, but not someone who is disabled or hasn't accepted their invitation. Being paired ends a request for a match.
- The host chooses who is Shade first, and a pace of 5 minutes or 24 hours for each move.
- A move's time is up at the later of its usual deadline and the end of the grace, which runs from the server's latest start. The grace is 5 minutes in a quick match, and 12 hours in a 24-hour one. It covers a move that was overdue already, and a player who hasn't placed a filter. Everyone's clock shows that deadline.
- The clock shows whole minutes, rounded up, so "2 min left" is followed by "Under a minute". From an hour up, it shows whole hours.
- A player may resign at any time. Until their first filter they may decline instead, which ends the match with no result.
- When a move is overdue, the player who is waiting may end the match and win it. Until they do, the late move still counts. If the late player never placed a filter, the match ends with no result.
- A win is worth 2 points and a draw 1. People with equal points share a rank. A match with no result counts for nobody.
- A player's brightest finish counts only matches that were played to the last filter.
- "Other tables" lists everyone else's matches that are going on, and then the last eight of theirs to end.
- A host may disable someone in another pair's match, and the clock keeps running. They're first asked to confirm, and told that this person can lose on time unless the match is called off.
- Two names are the same if they differ only in case, in spaces at the ends or repeated, or in how an accent was typed.
- A name needs a letter or a digit, of any script, and has no line break, control character or invisible (default-ignorable) one. It's saved as it was typed. Nobody may choose "You", "Your rival" or "Admin".
- Those rules are the same for joining, inviting and changing one's name. A new name shows everywhere, past matches included, and the old one is free.
- Deleting an invitation frees its name, and sending one again may keep it.
- A visitor is told that a name is taken only once they've given the right code, and can then choose another in the same form.
- An admin who is added at start-up gets the first free name of "Admin", "Admin 2", and so on.
- A saved name stays until its owner changes it, even if it breaks these rules. Saving it unchanged, or sending its invitation again with it, isn't refused.
- Practice games are played in the browser. They aren't saved, and don't count.
