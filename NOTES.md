# Notes

## Open questions about the spec
The first four can cost a player a result or mislead them, so they need the owner's answer before a release.
- **May a host disable someone in another pair's match?** Yes. The clock keeps running, so that player can lose on time unless a host calls the match off. Disabling could instead call it off, though a cheat would then escape a loss.
- **Can someone lose on time because the server was down?** Yes. After an outage of 5 minutes, whoever was waiting in a quick match can claim it at once. A restart could instead give each move its full time again.
- **How far is a host who also plays trusted?** They can't call off their own match or disable their rival. But they can call off one that the leader is about to win, and an admin can make a second account a host and use that on their own match. Hosts could instead be left out of the standings.
- **Must names be distinct and readable?** No. Two people may share one, and "Admin", "You" and a name of invisible characters are accepted. Nobody can change theirs, and only a host sees the addresses that tell them apart. Joining could instead refuse such names.
- **Who places first?** The brief doesn't say. Here Shade, who wants the crystal dark, goes first, so that Glow has the last filter. If Shade had it, they could always put it beside their own filter that it crosses, and every round would end at 0.
- **Which four filters?** Each player holds one each of 0°, 45°, 90° and 135°, and gets them back for the second round. 0° and 135° count as 45° apart, as they do in real polarizers.
- **What if the finishes are equal?** The match is a draw.
- **Is a round that's cut short revealed?** No. If a match ends early, the unfinished round's filters stay face down for good.
- **Who is the host?** It's a role that an admin gives, and admins have it too. A host may also play.

## Rules that must always hold

### Who may see and do what
- A **visitor** may read the rules, try the lessons, practice against the computer and join. They see no person and no match.
- A **player** may also ask for a match, play their own, watch anyone's, and see the standings.
- A **host** may also pair players, call off a match, invite and disable players, and see email addresses.
- An **admin** may also give roles.

### The light
- The beam starts at 256 units. Each pair of neighbors passes all of it when aligned, half when 45° apart, and none when crossed. A lone filter passes all of it.
- Brightness is always a whole number, with nothing rounded away.

### Secrets
- Nobody sees the angle of a filter that isn't theirs until its round has ended. That goes for hosts, admins and people who are watching too.
- Until then, they see only where each filter went, and how bright the crystal was after it. They don't see the light inside the stack beyond a face-down filter.
- Nobody else ever sees or changes my pencil marks.

### A match
- Only a host starts a match, between two different people. Its players and its pace never change.
- Nobody is in two matches at once.
- Only I can ask for a match for myself.
- We take turns, one filter at a time, and nobody moves for me.
- I use each of my four filters once in a round, and may put it anywhere in the stack.
- A filter that has been placed is never moved, turned or taken back.
- After the eighth filter we swap sides, and start from an empty stack.
- Whoever finished brighter as Glow wins.
- Nobody resigns for me, and I don't lose on time before my time is up. Each move restarts the clock, and nothing else does.
- A host can't call off a match that they're playing in, or disable their rival during it.
- A match that has ended never changes.

## Other rules that a user would notice
- A host may pair anyone who is free, whether or not they've asked, but not someone who is disabled or hasn't accepted their invitation. Being paired ends a request for a match.
- The host chooses who is Shade first, and a pace of 5 minutes or 24 hours for each move. The clock keeps running if the server is down.
- The clock shows whole minutes, rounded up, so "2 min left" is followed by "Under a minute". From an hour up, it shows whole hours.
- A player may resign at any time. Until their first filter they may decline instead, which ends the match with no result.
- When a move is overdue, the player who is waiting may end the match and win it. Until they do, the late move still counts. If the late player never placed a filter, the match ends with no result.
- A win is worth 2 points and a draw 1. People with equal points share a rank. A match with no result counts for nobody.
- A player's brightest finish counts only matches that were played to the last filter.
- "Other tables" lists everyone else's matches that are going on, and then the last eight of theirs to end.
- Practice games are played in the browser. They aren't saved, and don't count.
