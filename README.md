# Between the Filters

A deduction game for two, written in Stet. Glow wants a crystal bright and Shade wants it dark. They take turns slipping face-down filters into a beam of light, where one more filter can relight a stack that had gone dark. Then they swap sides, and the brighter finish wins.

A host pairs the players. There are pencil marks for your guesses, a replay of each round, matches to watch, standings, four short lessons, and a computer to practice against. NOTES.md has the rules, and the choices that SPEC.md left open.

## Starting it

    ADMIN_EMAIL=you@example.com ADMIN_PASSWORD=choose-a-password stet run --watch

Open http://127.0.0.1:8081, and sign in with those to be the host. Players create their own accounts, with a code that's printed in the terminal until mail is set up. Pair them under **Host**, and make more hosts under **Host → People**. The server also starts with no settings, but then there's no host. It needs Node 22.15 or later.

    stet prove --thorough
    stet test --thorough --scripts

## What's proved
About the game, for every input:
- A stack of up to eight filters passes nothing if two neighbors are crossed. Otherwise it passes 256 units, halved exactly for each pair that's 45° apart.
- A round takes a move exactly when it isn't over, the place exists, and that side hasn't used the filter. Turns alternate, and the other player starts the second round.
- The board that's made for a user has a filter's angle exactly when it's their own, or its round is over. The compiler checks that just four functions can look inside a saved game or pencil marks, and src/main.stet lists them.
- Of two finishes the brighter wins, and equal ones draw.

About every change that the server can save:
- Only a host starts a match. Its players and pace never change, and nothing in it does once it has ended.
- A game only grows, by one move of the player whose turn it is, and each move restarts the clock.
- A match that's played out has the finishes that its game gives. Nobody resigns for someone else, or loses on time early, out of turn or before they've played. Only a host who isn't playing calls a match off.
- Nobody asks for a match in another's name, or changes another's pencil marks.

## What's only tested
- Putting the stack in order from the moves, and taking each player's finish from the right round. Random rounds are compared with Malus's law.
- That no reply gives away a hidden angle or a pencil mark in some other way. Scenes are played twice with different secrets, and all that the others are sent has to be the same.
- That nobody is in two matches at once, which the store also checks on every change, and that a host can't disable their rival.
- That the server accepts a fair request and saves the move that was asked for, through races, lost replies, crashes and restarts.
- The standings, the computer's play, accounts, and everything on the page.

## Finding your way
- share/ is the game, as pure functions: optics, round, game, and then board, which decides what each person sees.
- src/ is the server. Start with state.stet for the data and its rules, and access.stet for who may do what.
- site/src/ is the page. match_area.stet draws a match, whether it's real or for practice.

The page uses Stet's look, data_table, tabs, menus, dialog, toasts, avatars, icons and relative times. Three parts that might have fitted were left out. extra/sortable lets every row be moved and acts at the drop, while here a placed filter is fixed and a move is confirmed first. A combobox would hide the waiting times and points that a host compares when pairing. And there are no shortcuts, since a move is three ordinary buttons.

## Putting it online
Stet's pages are experimental, and `stet doc KNOWN.pages` lists their known bugs.

For a hosting service, run `stet release --verify --target x86_64-linux-gnu` and then `stet deploy docker`, which adds a Dockerfile and out/backup. Ship everything in out/, and give it these settings. `stet doc DEPLOY BACKUPS` has the rest.
- HOST=0.0.0.0 serves other machines, and PORT is 8080 by default. HOSTS lists the names that people call it by, separated by commas, such as notes.example.com or a router's nas.lan or nas.fritz.box. The server refuses any other, apart from an address or a local name such as localhost.
- STET_BEHIND_PROXY=https says that a proxy in front of it handles TLS. With no proxy, as on a local network, set it to `none`. Passwords and cookies then travel unencrypted.
- DATA is the folder that it saves in, which has to be on a disk that lasts. After the first start, set DATA_THERE=1, so that it won't start empty if that disk is missing. Back it up with `out/backup --from FOLDER --to NEW_FOLDER`, and never with cp.
- ADMIN_EMAIL and ADMIN_PASSWORD add an admin. Use an address that's yours, since its mail can reset the password. If no admin can sign in, a new address adds another. Any admin can demote or disable the others.
- SMTP is the mail relay's HOST:PORT, and SMTP_LOGIN is user:password@HOST if it needs a login. MAIL_FROM is the sender's address, and SITE_URL is where a mail's links lead. To try a built server with no relay, set SMTP=log, and it prints its mail.
