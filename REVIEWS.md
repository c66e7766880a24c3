# Reviews

## 2027-01-08, a second review, of commit a29fcd9
Two more small bugs, both on the page. Neither loses data, changes a result or gives away an angle. The code is the same as in the review below, so its three bugs still stand.

### What was tried
This looked where that review didn't. All of it was on the built server, and the page was in Chromium.
- Accounts: invitations, and who may change them, reset links, roles, two admins demoting each other at once, and a session that ends mid-move. A mail relay that refused or hung on some addresses held up nobody else's mail.
- Going forward and back between this release and three earlier ones, mid-match and with an old page open. Nothing was lost, and the one from before tournaments refused data that had one, as README.md says. A second server on the same data was refused, and a move that couldn't be written was refused and could be made afterwards.
- A shared computer: after ann signed out and bo signed in, Back showed none of her angles. Also plain http on a local name, a hidden tab, a move by keyboard alone, a match at eight screen sizes, and a Decline or Call off confirmation that had gone out of date.
- 60 players and 15,000 matches, 20 at a time, with first screens watching. Each list that was timed took under 10 ms. At hundreds of matches a second, "Other tables" sometimes listed one twice for a quarter of a second. At five a second it never did.
- Every move in the four lessons, and 30 practice games, whose finishes and winners agreed with a separate model.
- Not tried: backups. `stet deploy docker`, which writes out/backup, needs a tool that wasn't installed.

### Bugs
**1. A mistyped entrant's name creates the tournament, with only those chosen so far.**
- Input: bo, cy, di and ed are players. Under "New tournament", give the title "Friday". In Entrants, type "bo", "cy" and "di", with Enter after each, which adds them. Then type "edd" and press Enter.
- Right answer: the form stays open, with its three entrants. Enter was adding names, and the list says "There's nobody else of that name." The host hadn't finished, and NOTES.md says that a tournament's entrants never change.
- What it did: it created "Friday" with bo, cy and di, and asked nothing. It's on their first screens at once. The host can only stop it and choose everyone again, and it stays in the list for good. Typing "cy" a second time does the same.

**2. One long name pushes everyone's points out of sight in the standings.**
- Input: "María del Carmen Fernández" finishes a match. Open Standings on a phone 390 wide.
- Right answer: each player's points are in view, as they are when the names are short. They're what the screen is for, and README.md says that the screens fit a phone.
- What it did: it showed ranks and names, and nobody's points until the table was scrolled sideways. With a name of 100 W's, which anyone may choose, that happens at 1200 wide too. That name also pushes every Choose button on the host's desk out of view, and a host can't rename its owner.

### For the owner to decide
Each was tried, and could hurt someone. README.md or NOTES.md gives the first three as limits or rules.
- **An admin can cancel their own match.** With one filter left, the admin made a second account a host, called the match off from it, and made it a player again. The match counted for nobody, and its screen doesn't say who called it off.
- **A host can decide the standings.** hal paired himself with a second account, which resigned 20 times, and he led with 40 points. He also disabled bo on the fifteenth turn of bo's match with ann, who claimed the win five minutes later.
- **A full disk costs a match.** With writes failing, by a limit on file size, cy's move was refused 31 times in five minutes. Once they worked again, di claimed the win on time, and got it.
- **An admin's invitations outlast their removal.** di invited another address as an admin, and was then disabled. The link still worked, and the new admin demoted the first one. Until it's used, People does list such an invitation.
- **Someone who waits in a hidden tab isn't told that they've been paired.** The tab's title was unchanged 40 seconds later, while their match's clock ran. A match's own tab does say "Your turn".
- **A player may call themselves "Admin 2",** which is the name that a second admin gets at start-up. "Admin." and "The host" are free too.
- **On a local network with no mail relay, nobody can join.** README.md offers SMTP=log for trying a built server, but doesn't say that it's only for one machine. With HOSTS=nas.local as well, joining is refused with "This site can't send email yet." The server's log says why.

## 2027-01-08, of commit 5a82739
Three small bugs. None loses data, changes a result or gives away an angle.

### What was tried
All of it was on the built server, and the page was in Chromium.
- 150 tournaments of 3 to 16, with random games, declines, resignations, withdrawals and call-offs, three presses at once for each heat, stops that crossed last filters, and kills. Every table and the standings agreed with a separate model, and a watching host was sent no hidden angle. With 650 tournaments, each list that was timed took under 20 ms.
- Odd names and titles, joining with an invited address, and an ADMIN_EMAIL that a member has. The server refused to start on a store that was cut short, and said why.
- On the page: double clicks, Back and Forward between matches, pencil marks, a move sent while the server was down, being disabled mid-match, a clock run down in real time, the headline after a win, a loss and a draw, and four practice games on a phone.

### Bugs
**1. The stop's confirmation can show the wrong pairs when names are written right to left.**
- Input: the entrants are אבי (Avi), בני (Beni), גדי (Gadi), דנה (Dana), הדס (Hadas) and ורד (Vered), in that order. The host starts heat 1, and presses "Stop the tournament" on a screen 390 wide.
- Right answer: Avi vs Vered, Beni vs Hadas and Dana vs Gadi, since those are the matches. NOTES.md allows names of any script.
- What it did: on the screen, the line reads Avi vs Beni, Vered vs Hadas and Dana vs Gadi. The page's text has the right pairs, so it takes a picture to see this. At 1200 wide, the line broke at the comma and read rightly.

**2. A stop can be accepted though a match has started since its confirmation opened.**
- Input: the entrants are ann, bo and cy, in that order. Before heat 1, a host presses "Stop the tournament", and reads "No match is going on." A second host starts heat 1, and calls off bo vs cy. cy withdraws, and the second host resumes the heat, so cy forfeits. The first host presses "Stop it".
- Right answer: a refusal. NOTES.md says "If a match has started since the confirmation opened, the stop is refused, even if that match has ended too." A stop is refused after the call-off alone.
- What it did: it stopped the tournament, with bo on 2 points. Nothing was going on, so the harm is slight. The owner's answer to the second question in NOTES.md may make this right.

**3. Entrants who are level aren't listed alphabetically.**
- Input: create a tournament of ann, Bo, cy, de Vries, Émile and Zed, and open it.
- Right answer: that order. NOTES.md says that those still level "are listed by name", and that case doesn't tell names apart.
- What it did: the table lists Bo, Zed, ann, cy, de Vries, Émile. The grid, and ties in the standings, also put Zed before ann. The host's desk, sorted by name, puts ann first.

### For the owner to decide
README.md gives these as limits. Each was tried, and could hurt someone.
- **A player can pass as another, or as the admin.** bo changed his name to "Admin" and then to "ann", each followed by the blank U+2800. The standings then showed two people called ann. Cyrillic "аnn" and full-width "ａｎｎ" are free too. So is a tournament's title of U+2800 alone, which leaves its row in the list with no title to see.
- **A host who has entered can hand themselves the tournament.** hal lost his only match, withdrew ann and bo, disabled cy, started the last two heats, and enabled cy again. The screen said "hal won." It doesn't say who withdrew or disabled them.
- **An outage without a restart still costs a match.** The server was frozen for just over five minutes on ann's turn. A second after it woke, bo claimed the win, and got it.
- **A host who is playing can't stop the tournament.** If they're the only host at closing time, they have to finish or resign, and resigning counts as a loss. This is the first question in NOTES.md.
- **Some ordinary names are refused,** such as the Persian "مهر‌ناز", which has a joiner. So is "❤️ cy", which README.md doesn't mention. Both are told that they have an invisible character.

### What's called proved
In a scratch copy, three slips left all 143 claims proved: swapping a fixture's two players, which gives the loser the points; scoring a forfeit at a heat's start as a draw; and giving 2 points each when both forfeit. The tests caught each one. README.md now says that those parts are only tested, and which matches are proved to refuse a stop.
