# Notes

## Open questions about the spec
- **May an admin give a role to someone whose invitation as a player was waiting when another admin was removed?** Such an invitation stays, and by itself makes only a player. Today a remaining admin can still make that person a host or an admin, before or after they accept, which counts as that admin's own choice. People doesn't say who sent an invitation, so it may be to an address of the removed admin's.

## Rules that must always hold

### Who may see and do what
- A **visitor** may read the rules, try the lessons, practice against the computer and join. They see no person, match or tournament.
- A **player** may also ask for a match, play their own, watch anyone's, see the standings and every tournament, withdraw from their own, and change their own name.
- A **host** may also pair players, call off a match, run tournaments, invite and disable players, and see email addresses.
- An **admin** is a host who may also give roles, including the host's. Hosts and admins may play.
- No invitation that was waiting when an admin was removed can make anyone a host or an admin.

### Names
- Nobody is given a name that someone else holds, even if two ask at once. Disabled and invited people hold theirs.
- A visitor without a right code learns nobody's name.
- What someone calls themselves never hides another's points, or keeps a host from choosing a player.

### The light
- The beam starts at 256 units. Each pair of neighbors passes all of it when aligned, half when 45° apart, and none when crossed. 0° and 135° are 45° apart. A lone filter passes all of it.
- Brightness is always a whole number, with nothing rounded away.

### Secrets
- Nobody sees the angle of a filter that isn't theirs until its round has ended. That goes for hosts, admins and people who are watching too.
- If a match ends early, the unfinished round's filters stay face down for good.
- Of a face-down filter, others see only where it went, and how bright the crystal was after it. They don't see the light inside the stack beyond it.
- Nobody else ever sees or changes my pencil marks.
- A tab's title gives away no hidden angle, and says nothing of my match once I'm signed out.

### A match
- Only a host starts a match, between two different people. Its players and its pace never change.
- Nobody is in two matches at once.
- Only I can ask for a match for myself.
- We take turns, one filter at a time, and nobody moves for me. Shade, who wants the crystal dark, goes first, so Glow has the last filter.
- I hold one filter each of 0°, 45°, 90° and 135°. I use each once in a round, and may put it anywhere in the stack.
- A filter that has been placed is never moved, turned or taken back.
- After the eighth filter we swap sides, and start from an empty stack.
- Whoever finished brighter as Glow wins, and equal finishes draw.
- Nobody resigns for me.
- I never lose on time before both my usual deadline and the grace have passed. Only a move or the server starting puts off a deadline.
- A host can't call off a match that they're playing in, even by stopping its tournament, or disable their rival during it.
- A match that has ended never changes.

### A tournament
- Only a host creates one, starts a heat or stops it. Its title, pace, entrants and schedule never change.
- I meet each rival for points at most once in a tournament, and exactly once if it finishes, counting forfeits.
- A decided fixture never changes.
- A heat's waiting fixtures start together or not at all, and only once every earlier heat is decided.
- Only I or a host can withdraw me, and that's for good.
- A stop happens whole or not at all. A stopped tournament has no match going on.
- Stopping changes no decided fixture, and no match outside that tournament.
- Once it's finished or stopped, only people's names can change in it.
- A match that's paired by hand counts in no tournament.

## Other rules that a user would notice
- A host may pair anyone who is free, whether or not they've asked, but not someone who is disabled or hasn't accepted their invitation. Being paired ends a request for a match.
- The host chooses who is Shade first, and a pace of 5 minutes or 24 hours for each move.
- A move's time is up at the later of its usual deadline and the end of the grace, which runs from the server's latest start. The grace is 5 minutes in a quick match, and 12 hours in a 24-hour one. It covers a move that was overdue already, and a player who hasn't placed a filter. Everyone's clock shows that deadline.
- The clock shows whole minutes, rounded up, so "2 min left" is followed by "Under a minute". From an hour up, it shows whole hours.
- While I'm in a match, each of my signed-in tabs has the title "Your turn · Between the Filters" if it's my turn, and otherwise "You have a match · Between the Filters". That match's own tab keeps its headline and players as its title. The usual titles return when it ends. A hidden tab may lag by 30 seconds.
- A player may resign at any time. Until their first filter they may decline instead, which ends the match with no result.
- When a move is overdue, the player who is waiting may end the match and win it. Until they do, the late move still counts. If the late player never placed a filter, the match ends with no result.
- A win is worth 2 points and a draw 1. People with equal points share a rank. A match with no result counts for nobody.
- People who are level are listed by name, in the standings and in a tournament's table, grid and winners. That ignores case, accents and extra spaces, and puts "p2" before "p10". Names that differ in nothing else still have one order for everyone. A refused heat names people in that order too.
- A player's brightest finish counts only matches that were played to the last filter.
- "Other tables" lists everyone else's matches that are going on, and then the last eight of theirs to end.
- A host may disable someone in another pair's match, and the clock keeps running. They're first asked to confirm, and told that this person can lose on time unless the match is called off.
- Disabling or demoting an admin who can sign in deletes every unaccepted invitation whose role is host or admin, whoever sent it or gave it that role, and even if it's disabled or has expired. Their links stop working, and their names and addresses are free. The admin who did it is told whose they were, in a notice that stays until it's dismissed. Invitations as a player stay, and so does every accepted account. A refused change deletes nothing, and nor does a change to an admin who is disabled or still invited.
- Two names are the same if they differ only in case, in spaces at the ends or repeated, or in how an accent was typed.
- A name needs a letter or a digit, of any script, and has no line break, control character or invisible (default-ignorable) one. It's saved as it was typed. Nobody may choose "You", "Your rival" or "Admin".
- Those rules are the same for joining, inviting and changing one's name. A new name shows everywhere, past matches included, and the old one is free.
- Each row's rank and points, and each Choose button, is in view without scrolling sideways, on a phone too. A long name wraps or is shortened to make room, and the standings show three lines of it.
- Deleting an invitation frees its name, and sending one again may keep it.
- A visitor is told that a name is taken only once they've given the right code, and can then choose another in the same form.
- An admin who is added at start-up gets the first free name of "Admin", "Admin 2", and so on.
- A saved name stays until its owner changes it, even if it breaks these rules. Saving it unchanged, or sending its invitation again with it, isn't refused.
- Practice games are played in the browser. They aren't saved, and don't count.

### Tournaments
- A host gives a title of up to 60 characters, a pace, and 3 to 16 different entrants, none disabled or still invited. They may be hosts, in a match, or in other tournaments. A title of only spaces or invisible characters is blank, and is refused.
- Only pressing "Create the tournament" creates one, by mouse, touch or keyboard. Enter in Entrants adds the name that's highlighted in its list, and otherwise Enter in a field changes nothing. Emptying the box closes that list until a click or an arrow key.
- "Choose everyone in line" adds them to those already chosen. Creating a tournament starts no match, and takes nobody out of the line.
- Each pair has one fixture, and nobody has two in a heat. With an even number everyone is in every heat, and with an odd number each sits out one, scoring nothing. Each is Shade first as often as Glow first, give or take one. The schedule follows the order in which the entrants were chosen.
- One press starts all waiting fixtures of the earliest undecided heat, as ordinary matches at the tournament's pace, which count in the standings. If anyone who would play is in another match, none starts, and the refusal names them all. Someone who sits out, forfeits or is given a forfeit wouldn't play, so they hold nothing up and keep their place in line.
- A press starts nothing if the screen is out of date: if it would now start other fixtures, forfeit other people, or replace another called-off match than the screen showed.
- A win is 2 points, and a draw 1. Whoever declines, or is called late without having placed a filter, forfeits: their rival gets 2 points in the tournament, and the standings count that match for nobody. A player is warned of that before they decline.
- A match that's called off decides nothing. Unless the tournament is stopped, its fixture waits again, with the same seats, and links to that match until it's started again.
- Withdrawing is confirmed first. The entrant's results stay, and a match that's going on carries on.
- Whoever is withdrawn or disabled when their fixture is started forfeits it, and no match is made. If both are, neither scores. Enabling someone undoes no forfeit. Only hosts are told beforehand that a disabled entrant would forfeit.
- The table ranks all entrants by points, then by points taken from the others on equal points, then by strength: the points taken from each rival times that rival's points, added up. Each step is applied once, and forfeits count. Those still level share a rank, and are listed by name.
- The grid's rows and columns are in the table's order, and are numbered from 1 in that order.
- Once every fixture is decided, the tournament is finished, and everyone ranked first wins it, even if they've withdrawn or have 0 points.
- Before that, a host may stop it. The confirmation says how many of its matches are going on, and names their players. Accepting calls those off, and the tournament keeps its table and has no winner. Their players are free, and nobody is put in line.
- If a match ends while the confirmation is open, its result stands and the stop goes ahead, unless that finished the tournament. Then the confirmation closes by itself, and the screen says who won. If a match has started since the confirmation opened, the stop is refused, even if that match has ended too, unless it was called off and its fixture then forfeited. The host is told why a stop is refused.
- A host who is playing one of a tournament's matches can't stop it, and is told so beforehand. Another host can, or they can once their own match has ended.
- After a tournament's match, its screen leads a player back to the tournament for as long as that's running and they haven't withdrawn, even if they're in line or in another match. Otherwise it offers another match to a player who is free.
- The list has running tournaments first. Those, and then the rest, go from the newest to be created.
- For each running tournament, an entrant's first screen gives the rival in their earliest undecided fixture, and says so if they sit out a heat first. The host's desk marks them with its title. Both stop once they've withdrawn.
