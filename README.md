# Between the Filters

This is a web app for a two-player deduction game, written in Stet. Glow wants a crystal bright and Shade wants it dark. They take turns slipping face-down filters into a beam of light, where one more filter can relight a stack that had gone dark. Then they swap sides, and the brighter finish wins.

A host pairs the players, or runs an all-play-all tournament for up to sixteen. There are also pencil marks, replays, standings, four lessons and a computer to practice against. NOTES.md has the rules.

## Play a first match
You need Stet, and Node 22.15 or later. Start the server from this folder:

    ADMIN_EMAIL=host@example.com ADMIN_PASSWORD=a-long-password stet run --watch

1. When it prints "Open http://127.0.0.1:8081", go there and sign in with those details. You're the host, and your name is Admin.
2. Open the same address in a private window, and press **Create an account**. Give the email `ann@example.com`, the name `ann` and the password `another-password`, and press **Join**. Enter the code that's printed in the terminal, press **Join** again, and then **Ask for a match**.
3. As Admin, go to **Host**. Choose Admin and then ann, and press **Start the match**. Admin presses **Go to it**, and ann **Go to your match**.
4. To move, press a filter, then the **+** nearest the crystal, and then **Insert**. Take turns, starting with Admin, so that each of you plays 0°, 45°, 90° and 135° in that order.
5. Press **On to round 2** in both windows. Now ann starts, and each of you plays 0°, 90°, 45° and 135°.

ann reads "You won" and "32 units to 0.", and has 2 points under **Standings**. You can make more hosts under **Host → People**.

## Limits to know about
**Clocks**
- Only a restart earns a grace. Once the server starts, every move has at least 5 more minutes, or 12 hours in a 24-hour match. A broken network or a full disk earns none.
- A hidden tab asks the server every 15 seconds, so that its title can tell of a match. A browser may slow that to once a minute, and a phone may stop it, while the clock runs on.

**Hosts and admins**
- A host who plays is trusted. They see no hidden angle, and can't call off their own match or disable their rival during it. But they choose the pairings, and can call off anyone else's match or disable a player in it. An admin can also use a second host's account on their own match.
- A host in a tournament can withdraw or disable a rival to be given a forfeit, or stop it whenever they aren't playing one of its matches. A lone host who is playing one has to finish or resign first.
- Removing an admin only deletes unaccepted invitations as a host or an admin. So look through People for accounts that they made, and check an invited player's address before giving them a role. If an older release removed the admin, delete those invitations by hand.

**Names and titles**
- Look-alike names aren't caught. "ann" with a Cyrillic "а", full-width "ａｎｎ", and "ann" followed by a blank Braille cell (U+2800) are all free. The Turkish "IŞIK" and "Işık" count as two names.
- "Admin 2", "Admin." and "The host" are free names too, and a tournament's title may be one blank Braille cell.
- Some ordinary names are refused for an invisible character. "❤️ cy" has a variation selector, and some Persian and Indic names have a joiner (U+200C or U+200D).
- A name that was saved before there were rules stays until its owner changes it, even if two are the same.
- The order of names follows no one language's alphabet, so the Swedish "Åsa" comes among the A's.
- Right-to-left names can make the stop's confirmation read as the wrong pairs.

## What's proved
`stet prove --thorough` proves these for every input.

**The game** (share/)
- A stack of up to eight filters passes nothing if two neighbors are crossed. Otherwise it passes 256 units, halved exactly for each pair that's 45° apart.
- A round takes exactly the legal moves, turns alternate, and each turn's brightness is that of the stack so far. The brighter finish as Glow wins, and equal ones draw.
- Whoever resigns or is timed out loses. A match counts for nobody exactly if it was called off or someone didn't play.

**Secrets** (src/secrecy.stet)
- A user's board has a filter's angle exactly when it's their own or its round is over. No request that can look inside a game tells anyone more about a hidden angle than the light does, or anything about another's pencil marks.
- The compiler checks that only the code listed in src/main.stet can look inside a game or marks, add a move, give a role or disable someone. No route uses the library's calls that let staff end someone's sessions, remove an account that's in use, or set its password or address.

**Matches**
- Only a host starts a match, and its players and pace never change. A pairing by hand saves just what was asked for, and neither player was in a match already.
- A move is accepted exactly if it's legal, in turn and from an up-to-date screen. That very move is saved, a game changes in no other way, and the sixteenth ends the match with the true finishes.
- Resigning, declining, calling off and ending an overdue match are each accepted exactly when NOTES.md allows it, and save the right ending. Only a move or the server's start puts off a deadline, and no minutes are left exactly when both the usual deadline and the grace have passed.
- A match that has ended never changes, and nobody disables their rival during one. A player's record counts their saved results, with 2 points for a win and 1 for a draw.
- Anyone who isn't playing can get in line, keep their place and leave it. Nobody asks for a match in another's name, or changes another's pencil marks. Setting a mark changes just that one.
- A player's headline for an ended match is "You won" exactly if the server said that they won.

**People**
- Only a host sets another's name, and nobody is given one that someone else holds. Changing a name, or deleting invitations when an admin is removed, changes no match, result or place in line.

**Tournaments.** A *fixture* is one pair's meeting, and a *heat* is the fixtures that are played together.
- Only a host creates one. It has the title, pace and entrants that they asked for, which never change. Creating it, or withdrawing from it, changes no match, result or place in line.
- For 3 to 16 entrants, each pair has one fixture, nobody has two in a heat, and no heat is wasted. Each entrant is Shade first as often as Glow first, give or take one.
- Only a host starts a heat, once the earlier ones are decided. Its waiting fixtures start together, just as the host was offered, or nothing changes. Exactly those who are withdrawn or disabled forfeit, and the other fixtures get new matches at the tournament's pace.
- A win is 2 points and a draw 1, and the rival of someone who didn't play their match gets 2. Entrants are ranked by the sum of those, and then by the two tie-breaks.
- A decided fixture never changes, and one whose match was called off waits again. A tournament is finished exactly when it wasn't stopped and every fixture is decided. Once it has ended, only people's names can change in it.
- An entrant can withdraw exactly while it's running and they're still in it. Only they or a host can do that, and it's never undone.
- A host's stop is accepted exactly if it's running, they aren't playing one of its matches, and their page knew of each fixture's latest match. It calls off the tournament's matches that are going on, and changes no other match, tournament or place in line. A refused stop changes nothing.

### Where the proofs stop
- It isn't proved that a tournament's points go to the right people. Finding a fixture's players and seats, reading its saved result, scoring an absent entrant's forfeit, gathering the results and working out the tie-breaks are only tested.
- The proofs trust Stet's libraries for who is signed in, their role, the time and the store. They say nothing of a panic, of how long a reply takes, or of rows that another release saved. They cover none of the page but that headline.
- A new route could still compare two saved games with `==`. The tests only notice that if a scene calls the route, so heed any note that one is "not tested".
- Two rules are checked on every change, and not proved. The store refuses to put anyone in two matches at once, or to give a reserved or unreadable name, except "Admin" at start-up.

## What's only tested
`stet test --thorough --scripts` runs the tests, in about ten minutes. Those of layout need Chromium.
- **Access.** Every route is tried as a visitor, a player, a host and someone disabled, and searched for a panic. Scenes are played twice with different angles, marks or email addresses, and others have to be sent the same bytes. The compiler keeps today's other routes from trying a move, and a test fails for any new one in src/playing.stet.
- **Accounts and names.** That covers which names are refused or count as the same, that a visitor learns nobody's, and which invitations go with a removed admin. Data from before names had rules still opens.
- **Tournaments.** That covers which titles and entrants are refused, that a fair pairing, tournament or heat is accepted, who has won, and the stages in the list.
- **Failures.** A move, a heat's start and a stop are each saved once through races, lost replies and crashes, and each restart gives the grace. Each race is tried in only a few orders.
- **Lists and the page.** That covers every list's contents and order, the standings' ranks and brightest finishes, the computer's play, and all that the page shows and sends. Long names are tried from 360 to 2560 wide.

Random tournaments, removals of admins and lists of matches are compared with plain models, and random rounds with Malus's law.

## Finding your way
- share/ has the game as pure functions, and board.stet there decides what each person sees.
- src/ is the server. Start with state.stet for the data, the three files named *_rules.stet for how it may change, and access.stet for who may do what. The tests share the helpers in src/helpers/.
- site/src/ is the page, where match_area.stet draws a match.

The page uses Stet's own parts, but leaves out three. extra/sortable would let a placed filter be moved, and would act at the drop without a confirmation. A combobox on the host's desk would hide the waiting times and points that a host compares. Shortcuts aren't needed, since a move is three ordinary buttons.

## Putting it online
Run `stet release --verify --target x86_64-linux-gnu` and then `stet deploy docker`. Ship everything in out/, with these settings. `stet doc DEPLOY BACKUPS` has the rest. Stet's pages are experimental, and `stet doc KNOWN.pages` lists their known bugs.
- HOST=0.0.0.0 serves other machines, and PORT is 8080 by default. HOSTS lists the names that people call it by, separated by commas. The server refuses any other, apart from an address or a local name such as localhost.
- STET_BEHIND_PROXY=https says that a proxy handles TLS. With no proxy, set it to `none`, and passwords and cookies then travel unencrypted.
- DATA is the folder that it saves in, on a disk that lasts. After the first start, set DATA_THERE=1, so that it won't start empty if that disk is missing. Back it up with `out/backup --from FOLDER --to NEW_FOLDER`, and never with cp. A release from before tournaments won't start on data that has one, so going back needs a backup.
- ADMIN_EMAIL and ADMIN_PASSWORD add an admin, and without one there's no host. Use an address that's yours, since its mail can reset the password. If no admin can sign in, a new address adds another.
- SMTP is the mail relay's HOST:PORT, and SMTP_LOGIN is user:password@HOST if it needs a login. MAIL_FROM is the sender's address, and SITE_URL is where a mail's links lead.
- SMTP=log prints the mail instead, and is for one machine only. With HOSTS set as well, nobody can join.
