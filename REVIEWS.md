# Reviews

## 2027-01-08, of commit 5a82739
Three small bugs. None loses data, changes a result or gives away an angle.

### What was tried
All of it was on the built server, and the page was in Chromium.
- 150 tournaments of 3 to 16, with random games, declines, resignations, withdrawals and call-offs, three presses at once for each heat, stops that crossed last filters, and kills. Every table and the standings agreed with a separate model, and a watching host was sent no hidden angle. With 650 tournaments, each list that was timed took under 20 ms.
- Odd names and titles, joining with an invited address, and an ADMIN_EMAIL that a member has. The server refused to start on a store that was cut short, and said why.
- On the page: double clicks, Back and Forward between matches, pencil marks, a move sent while the server was down, being disabled mid-match, a clock run down in real time, the headline after a win, a loss and a draw, and four practice games on a phone.

### Bugs
**1. The stop's confirmation can show the wrong pairs when names are written right to left.**
- Input: the entrants are אבי (Avi), בני (Beni), גדי (Gadi), דנה (Dana), הדס (Hadas) and ורד (Vered), in that order. The host starts heat 1, and presses "Stop the tournament" on a screen 390 wide.
- Right answer: Avi vs Vered, Beni vs Hadas and Dana vs Gadi, since those are the matches. NOTES.md allows names of any script.
- What it did: on the screen, the line reads Avi vs Beni, Vered vs Hadas and Dana vs Gadi. The page's text has the right pairs, so it takes a picture to see this. At 1200 wide, the line broke at the comma and read rightly.

**2. A stop can be accepted though a match has started since its confirmation opened.**
- Input: the entrants are ann, bo and cy, in that order. Before heat 1, a host presses "Stop the tournament", and reads "No match is going on." A second host starts heat 1, and calls off bo vs cy. cy withdraws, and the second host resumes the heat, so cy forfeits. The first host presses "Stop it".
- Right answer: a refusal. NOTES.md says "If a match has started since the confirmation opened, the stop is refused, even if that match has ended too." A stop is refused after the call-off alone.
- What it did: it stopped the tournament, with bo on 2 points. Nothing was going on, so the harm is slight. The owner's answer to the second question in NOTES.md may make this right.

**3. Entrants who are level aren't listed alphabetically.**
- Input: create a tournament of ann, Bo, cy, de Vries, Émile and Zed, and open it.
- Right answer: that order. NOTES.md says that those still level "are listed by name", and that case doesn't tell names apart.
- What it did: the table lists Bo, Zed, ann, cy, de Vries, Émile. The grid, and ties in the standings, also put Zed before ann. The host's desk, sorted by name, puts ann first.

### For the owner to decide
README.md gives these as limits. Each was tried, and could hurt someone.
- **A player can pass as another, or as the admin.** bo changed his name to "Admin" and then to "ann", each followed by the blank U+2800. The standings then showed two people called ann. Cyrillic "аnn" and full-width "ａｎｎ" are free too. So is a tournament's title of U+2800 alone, which leaves its row in the list with no title to see.
- **A host who has entered can hand themselves the tournament.** hal lost his only match, withdrew ann and bo, disabled cy, started the last two heats, and enabled cy again. The screen said "hal won." It doesn't say who withdrew or disabled them.
- **An outage without a restart still costs a match.** The server was frozen for just over five minutes on ann's turn. A second after it woke, bo claimed the win, and got it.
- **A host who is playing can't stop the tournament.** If they're the only host at closing time, they have to finish or resign, and resigning counts as a loss. This is the first question in NOTES.md.
- **Some ordinary names are refused,** such as the Persian "مهر‌ناز", which has a joiner. So is "❤️ cy", which README.md doesn't mention. Both are told that they have an invisible character.

### What's called proved
In a scratch copy, three slips left all 143 claims proved: swapping a fixture's two players, which gives the loser the points; scoring a forfeit at a heat's start as a draw; and giving 2 points each when both forfeit. The tests caught each one. README.md now says that those parts are only tested, and which matches are proved to refuse a stop.
