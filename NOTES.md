# Notes

## Rules that must always hold

### Who may see and do what
- A **visitor** may read the rules, try the lessons, practice against the computer and join. They see no person, match or tournament.
- A **player** may also ask for a match, play their own, watch anyone's, see the standings and every tournament, withdraw from their own, and change their own name.
- A **host** may also pair players, call off a match, run tournaments, invite and disable players, and see email addresses.
- An **admin** is a host who may also give roles, including the host's. Hosts and admins may play.
- No invitation that was waiting when an admin was removed can by itself make anyone a host or an admin. Disabling or demoting an admin who can sign in deletes every unaccepted invitation with either role, whoever sent it or gave it that role, and even if it's disabled or has expired. Nothing else is deleted, and a refused change deletes nothing. A remaining admin may give a role to someone whose invitation as a player survived, since that's their own choice.

### Names
- Nobody is given a name that someone else holds, even if two ask at once. Disabled and invited people hold theirs. Two names are the same if they differ only in case, in spaces at the ends or repeated, or in how an accent was typed.
- A visitor without a right code learns nobody's name. With one, they're told if a name is taken, and can choose another in the same form.
- What someone calls themselves never hides another's points, or keeps a host from choosing a player. Each row's rank, points and Choose button are in view without scrolling sideways, on a phone too. A long name wraps or is shortened to make room, and the standings show three lines of it.

### The light
- The beam starts at 256 units. Each pair of neighbors passes all of it when aligned, half when 45° apart, and none when crossed. 0° and 135° are 45° apart. A lone filter passes all of it.
- Brightness is always a whole number, with nothing rounded away.

### Secrets
- Nobody sees the angle of a filter that isn't theirs until its round has ended. That goes for hosts, admins and people who are watching too.
- If a match ends early, the unfinished round's filters stay face down for good.
- Of a face-down filter, others see only where it went, and how bright the crystal was after it. They don't see the light inside the stack beyond it.
- Nobody else ever sees or changes my pencil marks.
- A tab's title gives away no hidden angle, and says nothing of my match once I'm signed out.

### A match
- Only a host starts a match, between two different people. Its players and its pace never change.
- Nobody is in two matches at once.
- Only I can ask for a match for myself.
- We take turns, one filter at a time, and nobody moves or resigns for me. Shade, who wants the crystal dark, goes first, so Glow has the last filter.
- I hold one filter each of 0°, 45°, 90° and 135°. I use each once in a round, and may put it anywhere in the stack.
- A filter that has been placed is never moved, turned or taken back.
- After the eighth filter we swap sides, and start from an empty stack.
- Whoever finished brighter as Glow wins, and equal finishes draw.
- A move's time is up at the later of its usual deadline and the end of the grace, and I never lose on time before that. The grace runs from the server's latest start, and covers a move that was overdue already, and a player who hasn't placed a filter. Only a move or the server starting puts off a deadline.
- A host can't call off a match that they're playing in, even by stopping its tournament, or disable their rival during it.
- A match that has ended never changes.

### A tournament
- Only a host creates one, starts a heat or stops it. Its title, pace, entrants and schedule never change.
- I meet each rival for points at most once in a tournament, and exactly once if it finishes, counting forfeits.
- A decided fixture never changes.
- A heat's waiting fixtures start together or not at all, and only once every earlier heat is decided.
- Only I or a host can withdraw me, and that's for good.
- A stop happens whole or not at all. It calls off every match of that tournament that's going on, and changes no other. The tournament keeps its table, and has no winner.
- Once it's finished or stopped, only people's names can change in it.
- A match that's paired by hand counts in no tournament.

## Other rules that a user would notice

### Matches
- A host may pair anyone who is free, whether or not they've asked, but not someone who is disabled or hasn't accepted their invitation. Being paired ends a request for a match.
- The host chooses who is Shade first, and a pace of 5 minutes or 24 hours for each move.
- Everyone's clock counts down to when the move's time is up. It shows whole minutes, rounded up, so "2 min left" is followed by "Under a minute". From an hour up, it shows whole hours.
- A player may resign at any time. Until their first filter they may decline instead, which ends the match with no result.
- When a move is overdue, the player who is waiting may end the match and win it. Until they do, the late move still counts. If the late player never placed a filter, the match ends with no result.
- While I'm in a match, each of my signed-in tabs has the title "Your turn · Between the Filters" if it's my turn, and otherwise "You have a match · Between the Filters". That match's own tab has its headline and players instead. A hidden tab may lag by 30 seconds.
- "Other tables" lists everyone else's matches that are going on, and then the last eight of theirs to end.
- In the standings, people with equal points share a rank. A player's brightest finish counts only matches that were played to the last filter.
- Practice games are played in the browser. They aren't saved, and don't count.

### People
- A name needs a letter or a digit, of any script, and has no line break, control character or invisible (default-ignorable) one. Nobody may choose "You", "Your rival" or "Admin". That goes for joining, inviting and changing one's name. Saving one's own name unchanged, or sending an invitation again with its name, is never refused.
- A name is saved as it was typed, and shows everywhere, past matches included. Changing it frees the old one, and deleting an invitation ends its link and frees its name and address.
- An admin who is added at start-up gets the first free name of "Admin", "Admin 2", and so on.
- People who are level are listed by name: in the standings, in a tournament's table, grid and winners, and when a heat is refused. That ignores case, accents and extra spaces, and puts "p2" before "p10". Names that differ in nothing else still have one order for everyone.
- A host may disable someone in another pair's match, and the clock keeps running. They're first asked to confirm, and told that this person can lose on time unless the match is called off.
- Whoever removes an admin is told whose invitations were deleted, in a notice that stays until it's dismissed.

### Tournaments
- A host gives a title of up to 60 characters, a pace, and 3 to 16 different entrants, none disabled or still invited. They may be hosts, in a match, or in other tournaments. A title of only spaces or invisible characters is blank, and is refused.
- Only pressing "Create the tournament" creates one, by mouse, touch or keyboard. Enter in Entrants adds the name that's highlighted in its list, and otherwise Enter in a field changes nothing. Emptying the box closes that list until a click or an arrow key. "Choose everyone in line" adds them to those already chosen.
- The schedule follows the order in which the entrants were chosen. With an even number everyone is in every heat, and with an odd number each sits out one, scoring nothing.
- One press starts all waiting fixtures of the earliest undecided heat, as ordinary matches that count in the standings. If anyone who would play is in another match, none starts, and the refusal names them all. Someone who sits out, forfeits or is given a forfeit wouldn't play, so they hold nothing up and keep their place in line.
- A press starts nothing if the screen is out of date: if it would now start other fixtures, forfeit other people, or replace another called-off match than the screen showed.
- Declining, or being called late without having placed a filter, is a forfeit, though the standings count that match for nobody. A player is warned of that before they decline.
- Unless the tournament is stopped, a fixture whose match is called off waits again, with the same seats, and links to that match until it's started again.
- Withdrawing is confirmed first. The entrant's results stay, and a match that's going on carries on.
- Whoever is withdrawn or disabled when their fixture is started forfeits it, and no match is made. Their rival gets 2 points, and if both are absent, neither scores. Only hosts are told beforehand that a disabled entrant would forfeit.
- The table ranks all entrants by points, then by points taken from the others on equal points, then by strength: the points taken from each rival times that rival's points, added up. Each step is applied once, and forfeits count. Those still level share a rank. The grid's rows and columns are in the table's order, and are numbered from 1.
- Everyone ranked first in a finished tournament wins it, even if they've withdrawn or have 0 points.
- A host may stop a running tournament. The confirmation counts its matches that are going on, and names their players, whom the stop leaves free and out of line. If a match ends while it's open, that result stands and the stop goes ahead, unless that finished the tournament. Then the confirmation closes by itself, and the screen says who won.
- A stop is refused, with the reason, if a match has started since the confirmation opened, even one that has ended too, unless it was called off and its fixture then forfeited. A host who is playing one of the tournament's matches is told beforehand that they can't stop it.
- After a tournament's match, its screen leads a player back to the tournament for as long as that's running and they haven't withdrawn, even if they're in line or in another match. Otherwise it offers another match to a player who is free.
- The list has running tournaments first. Those, and then the rest, go from the newest to be created.
- For each running tournament, an entrant's first screen gives the rival in their earliest undecided fixture, and says so if they sit out a heat first. The host's desk marks them with its title. Both stop once they've withdrawn.
