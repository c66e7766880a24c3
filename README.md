# Between the Filters

A deduction game for two, written in Stet. Glow wants a crystal bright and Shade wants it dark. They take turns slipping face-down filters into a beam of light, where one more filter can relight a stack that had gone dark. Then they swap sides, and the brighter finish wins.

A host pairs the players, or runs an all-play-all tournament for up to sixteen. There are pencil marks for your guesses, a replay of each round, matches to watch, standings, four short lessons, and a computer to practice against. NOTES.md has the rules, and the choices that SPEC.md left open.

## Starting it

    ADMIN_EMAIL=you@example.com ADMIN_PASSWORD=choose-a-password stet run --watch

Open http://127.0.0.1:8081, and sign in with those to be the host. Players create their own accounts, with a code that's printed in the terminal until mail is set up. Pair them under **Host**, create a tournament under **Tournaments**, and make more hosts under **Host → People**. The server also starts with no settings, but then there's no host. It needs Node 22.15 or later.

    stet prove --thorough
    stet test --thorough --scripts

## Limits to know about
- **Only a restart earns a grace.** Once the server starts, every move has at least 5 more minutes, or 12 hours in a 24-hour match. Trouble that doesn't restart the server, such as a broken network or a full disk, earns none.
- **A browser may slow or freeze a hidden tab.** Each signed-in tab's title says "Your turn" or "You have a match", and a hidden one asks the server every 15 seconds. A browser may make that once a minute, and a phone may stop it altogether, while the match's clock runs on.
- **Removing an admin only deletes invitations.** Disabling or demoting one deletes every unaccepted invitation as a host or an admin. Accounts that were already accepted stay, so look through People for any that they made. An invitation as a player may be theirs too, so check its address before giving it a role. If an admin was removed under a release that didn't do this, delete those invitations by hand.
- **The order of names follows no one language's alphabet.** People who are level go by name, ignoring case and accents, and everyone sees the same order. So Swedish "Åsa" comes among the A's, and not after Z.
- **Look-alike letters from different alphabets aren't caught.** "ann" with a Cyrillic "а" counts as another name. Names that were saved before there were rules stay, even if two are the same.
- **Nor are some other spellings.** Full-width "ａｎｎ" is a free name, and so is "ann" with a blank Braille cell (U+2800) after it, though that shows nothing. Case follows Unicode's default pairs, so the Turkish "IŞIK" and "Işık" differ too.
- **A name can't have a joiner** (U+200C or U+200D), though some Persian and Indic names are usually typed with one.
- **A host who plays is trusted.** They see no hidden angle, and can't call off their own match or disable their rival during it. But they choose the pairings, including their own, and can call off anyone else's match, even one that the leader is about to win, or disable a player in it. An admin can also make a second account a host, and use that on their own match. In a tournament that they've entered, they can also withdraw or disable a rival to be given a forfeit, or stop it whenever they aren't playing one of its matches. So a lone host who is playing one has to finish or resign it before they can stop.
- **A release from before tournaments won't start** on data that has one. To go back, restore a backup.

## What's proved
About the game, for every input (share/):
- The angles go in steps of 45°. A stack of up to eight filters passes nothing if two neighbors are crossed. Otherwise it passes 256 units, halved exactly for each pair that's 45° apart.
- A round takes a move exactly when it isn't over, the place exists, and that side hasn't used the filter. Turns alternate, and the other player starts the second round.
- Each turn's brightness is the light through the stack that the moves have built. A player's finish is that of the round in which they were Glow. The brighter one wins, and equal ones draw.
- Whoever resigns or is timed out loses, and their rival wins. A match counts for nobody exactly if it was called off, or ended because someone didn't play.

About a request (src/playing.stet, hosting.stet, lobby.stet, pencil.stet, people.stet, account.stet, matches.stet and standings.stet):
- A move is accepted exactly if it's legal, it's the caller's turn in a match that's going on, and their screen is up to date. That very move is saved, in that match's private game alone. The sixteenth ends the match, with the light that the two stacks passed.
- Resigning, declining, calling off and ending an overdue match are each accepted exactly when NOTES.md allows it, and save the right ending for the right player.
- The clock has no minutes left exactly when both the usual deadline and the grace have passed.
- A pairing saves the players, seats and pace that were asked for, and neither player was in a match already. Nobody disables their rival during a match.
- Anyone who isn't playing can get in line, keeps their place if they ask again, and can leave it.
- A pencil mark is accepted exactly in the caller's own match while it's going on. That mark is set or cleared, and no other.
- Changing your name changes nobody else's, and no match or result.
- Deleting invitations when an admin is removed changes no match, result or place in line, and renames nobody. Which invitations go is only tested.
- A player's wins, draws and losses count the saved matches with those results. A win is 2 points, and a draw 1.

About a tournament (share/fixture.stet, and src/schedule.stet, ranking.stet, progress.stet, organizing.stet, heats.stet and withdrawing.stet). A *fixture* is one pair's meeting, and a *heat* is the fixtures that are played together:
- For every size from 3 to 16, the schedule gives each pair one fixture, nobody has two in a heat, and there are no more heats than that needs. Each entrant is Shade first as often as Glow first, give or take one.
- A win is 2 points and a draw 1. Whoever declines a match, or is called late without having placed a filter, gets 0, and their rival 2. A fixture whose match was called off waits again.
- An entrant's points are the sum of their results. Entrants are ranked by points, then by points taken from those on equal points, and then by strength. Gathering the results, and working out the two tie-breaks, are only tested.
- A tournament is finished exactly when it wasn't stopped and every fixture is decided.
- Creating one saves the title, pace and entrants that were asked for. Creating and withdrawing change no match, result or place in line.
- Starting a heat starts just the fixtures and forfeits that the host was offered, or else changes nothing.
- An entrant's withdrawal is accepted exactly if the tournament is running and they're still in it.
- A host's stop is accepted exactly if the tournament is running, they aren't playing one of its matches, and their page knew of each fixture's latest match. So a match that started after the confirmation opened refuses the stop, unless it was called off and its fixture then forfeited. What the page sends, and what its confirmation names, are only tested.
- A stop calls off the tournament's matches that are going on. It changes no other match or tournament, and nobody's place in line. A refused stop changes nothing.

About every change that the server can save (src/state.stet):
- Only a host starts a match. Its players and pace never change, and nothing in it does once it has ended.
- A game only grows, by one move of the player whose turn it is. Each move restarts the clock. Nothing else puts off a deadline but the server's start, which is noted only once.
- The last move ends a match with the finishes that its game gives, and no other move ends it. Nobody resigns for someone else, or loses on time out of turn, before they've played, or before both their usual deadline and the grace have passed. Only a host who isn't playing calls a match off.
- Only a host sets another's name, and nobody is given one that someone else holds. Which spellings count as one name is only tested.
- Nobody asks for a match in another's name, or changes another's pencil marks.
- Only a host creates a tournament. Its entrants are all different, it gets the schedule above, and neither those nor its title or pace ever change.
- A decided fixture never changes. Only a host starts a fixture, and only one that's waiting, so each pair meets for points at most once, and exactly once in a finished tournament.
- A heat's waiting fixtures start together or not at all, and only once every earlier heat is decided.
- When a fixture is started, exactly those who are withdrawn or disabled forfeit. If neither is, they get a new match at the tournament's pace, so no match that was paired by hand can count.
- An entrant is only withdrawn by themselves or by a host, and that's never undone.
- Only a host stops a tournament, and a stopped one has no match going on. Once a tournament is finished or stopped, only people's names can change in it.

About secrets (share/board.stet and src/secrecy.stet):
- The board that's made for a user has a filter's angle exactly when it's their own, or its round is over.
- No request that can look inside a game tells you more about a hidden angle than the light does. If two games differ only in angles that are hidden from you, and gave the same light at each turn, you get the same reply or refusal for both. That's for any role, any turn and any ending.
- Those replies, and your own pencil marks, don't depend on anyone else's marks.

About the page (site/src/wording.stet):
- Once a match has ended, a player's headline is "You won" exactly if they won, going by what the server sent. Nobody's name can change that.

About what the code can reach, which the compiler checks (src/main.stet):
- Only the code that's listed there can look inside a game or pencil marks, add a move, give a role, or disable someone.
- No route but `place` can try a move, as a preview would. That covers today's routes, and any new one outside src/playing.stet.
- No route uses the library's calls that let staff end someone's sessions, remove an account that's in use, or set its password or address.

### Where the proofs stop
- It isn't proved that a tournament's points go to the right people. The rules above rely on three things that are only tested: finding a fixture's two players and who is Shade first, reading its result from what's saved, and scoring the forfeits of those who are withdrawn or disabled.
- They take the word of Stet's libraries for who is signed in, their role, the time and the store.
- They're about calls that return or are refused. They say nothing of a panic, or of how long a reply takes.
- They end at what a query or a mutation returns, and cover none of the page but that wording.
- A new route could still compare two saved games with `==`. The tests only notice such a leak if a scene calls that route, so heed any note that a route is "not tested".
- The store's rules are about this build's changes, and not about rows that another release saved.

## What's checked at run time
On every change, the store refuses to put anyone in two matches at once, or to give anyone a reserved or unreadable one. The exception is "Admin", for an admin who is added at start-up.

## What's only tested
- That the running server gives away no hidden angle, pencil mark or email address by any route. Scenes are played twice with different secrets, and all that the others are sent has to be the same. They cover both sides and both rounds, first and late filters, a tournament's matches, and matches that are declined, resigned, lost on time or called off.
- That visitors, players, hosts and people who've been disabled are refused what isn't for them. src/access.tests tries every route, and searches for a request that panics.
- That no new route in src/playing.stet tries a move. One test fails for any route that's added there, and says how to have the compiler check it. Another offers the last move to every route, in two games that it would tell apart.
- That removing an admin deletes the invitations as a host or an admin, and no others, and says whose they were. Random changes to accounts are compared with a plain model, and a removal is raced against an acceptance and against a new invitation.
- That every screen's title follows its player's match, hidden or not, and says nothing of it once they're signed out. A title gets the match by the query that its screen uses, which is proved to give away no hidden angle.
- That only its button creates a tournament.
- That long and awkward names leave ranks, points and Choose buttons in view, from 360 to 2560 wide. That needs Chromium.
- That a fair pairing is accepted, and that the server notes each start.
- Which titles and entrants are refused, that a fair tournament or press is accepted, and whom a refused heat names. Random tournaments are compared with a plain model after every step.
- The list of tournaments, who has won, the order of the table, the grid and the winners, an entrant's next rival, the way back from a match, and the marks on the host's desk.
- Which names are refused and which are accepted, that one of several who ask for a name at once gets it, and that a visitor without a right code learns nobody's.
- That data from before names had rules still opens. test/old_names/ is a small store that the server of that time saved.
- That a move, a heat's start or a stop is saved once, through races, lost replies, crashes and restarts. Each race is tried in only a few orders.
- That every link on each screen leads somewhere, for a visitor, a player and a host, and that the screens fit a phone. The second needs Chromium.
- Which matches each list has, which is compared with a model, and putting a match's names, ending and board together for the page.
- The standings' order, ranks and brightest finishes, the computer's play, accounts, and everything on the page, including the order in which it draws the filters.

Random rounds are also compared with Malus's law, in case the claims misstate the light.

## Finding your way
- share/ is the game, as pure functions: optics, round, game, and then board, which decides what each person sees.
- src/ is the server. Start with state.stet for the data and its rules, and access.stet for who may do what. A tournament saves only its schedule and how each fixture was started, and progress.stet reads the rest from its matches.
- site/src/ is the page. match_area.stet draws a match, whether it's real or for practice.

The page uses Stet's look, data_table, MultiSelect, tabs, menus, dialog, toasts, avatars, icons and relative times. Three parts that might have fitted were left out. extra/sortable lets every row be moved and acts at the drop, while here a placed filter is fixed and a move is confirmed first. A combobox would hide the waiting times and points that a host compares when pairing, so only a tournament's entrants are chosen with one. And there are no shortcuts, since a move is three ordinary buttons.

## Putting it online
Stet's pages are experimental, and `stet doc KNOWN.pages` lists their known bugs.

For a hosting service, run `stet release --verify --target x86_64-linux-gnu` and then `stet deploy docker`, which adds a Dockerfile and out/backup. Ship everything in out/, and give it these settings. `stet doc DEPLOY BACKUPS` has the rest.
- HOST=0.0.0.0 serves other machines, and PORT is 8080 by default. HOSTS lists the names that people call it by, separated by commas, such as notes.example.com or a router's nas.lan or nas.fritz.box. The server refuses any other, apart from an address or a local name such as localhost.
- STET_BEHIND_PROXY=https says that a proxy in front of it handles TLS. With no proxy, as on a local network, set it to `none`. Passwords and cookies then travel unencrypted.
- DATA is the folder that it saves in, which has to be on a disk that lasts. After the first start, set DATA_THERE=1, so that it won't start empty if that disk is missing. Back it up with `out/backup --from FOLDER --to NEW_FOLDER`, and never with cp.
- ADMIN_EMAIL and ADMIN_PASSWORD add an admin. Use an address that's yours, since its mail can reset the password. If no admin can sign in, a new address adds another. Any admin can demote or disable the others, which deletes every unaccepted invitation as a host or an admin.
- SMTP is the mail relay's HOST:PORT, and SMTP_LOGIN is user:password@HOST if it needs a login. MAIL_FROM is the sender's address, and SITE_URL is where a mail's links lead. To try a built server with no relay, set SMTP=log, and it prints its mail.
