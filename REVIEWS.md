# Reviews

## 2027-01-08, at 7691efd
I found four small bugs, all seen in Chromium against the built server. I found no way to use a number twice, to change a locked pick, to see a sealed one or to get a wrong score, while the server's clock runs forward.

### Bugs, worst first
1. **Removing a game can drop everyone's guesses, with no warning about them.**
   - Input: in a week that hasn't begun, an organizer chooses "Remove" on Jets at Bills, and leaves the question open. A second organizer makes that game the tiebreaker, and Ann guesses 41. The first then presses "Remove it".
   - Right: it's refused, or they're warned first. NOTES.md says that the organizer is warned before a removal that would drop guesses, and that those don't come back.
   - Seen: the question still said only "Its picks go too, and the numbers above it move down by one." The game was removed, and the tiebreaker and Ann's guess went with it.
2. **A tiebreaker can be chosen for good, without the question that says so.**
   - Input: a week has no tiebreaker, and the organizer has "Games and winners" open. Their connection drops just before the week's first kickoff. Just after it, they choose "Make tiebreaker" on a later game, and the connection comes back a few seconds later.
   - Right: it's refused, or they're asked. NOTES.md says that they're asked first if the week has begun, since the choice is then final.
   - Seen: nothing was asked, and the choice was saved. Clearing it was refused with "This week has begun, so its tiebreaker can't be moved or cleared."
3. **On a small phone, a game's two pick buttons can read the same.**
   - Input: enter "Los Angeles Rams" at "Los Angeles Chargers", which are names that NOTES.md allows. Open "My sheet" at 360 pixels wide.
   - Right: a player can tell which team each button picks.
   - Seen: the row reads "Los Angeles … at Los Angeles …", and doesn't name the teams anywhere else. At 375 pixels, one letter tells them apart.
4. **On a phone, the result buttons overlap and run off the screen.**
   - Input: enter "Washington Commanders" at "Tampa Bay Buccaneers", and lock it. Open "Games and winners" at 390 pixels wide.
   - Right: the three buttons can be read, and fit the screen. The ticket has organizers use this tab on such a phone.
   - Seen: the two names run into each other, "No winner" is cut to "No", and the page is 480 pixels wide. It can still be scrolled to.

### For the owner to decide
README.md or NOTES.md names each of these. I tried them, and each could hurt a player.
- **Mending a typo drops picks, while the list says "Everyone has picked".** Four players picked "Eagels", and the organizer changed it to "Eagles". The picks and the tiebreaker's guess stopped counting, and "Still to pick" named nobody. After the lock, the player's sheet said "Missed". This is the likeliest of these to cost someone points, and is NOTES.md's first open question.
- **A kickoff that was entered too early can't be undone once it passes,** as with 1 AM for 1 PM. Editing the game, removing it and entering it again were all refused, so whoever hadn't picked has lost it.
- **Setting the server's clock back reopens a game whose picks have been shown.** Bo read Ann's pick a minute after kickoff. With the clock set back five minutes, his own pick in that game was accepted.
- **An organizer can tell that someone has guessed,** against rule 11. In a week with one game, Bo guessed and didn't pick. He was then both in the table and on "Still to pick". This is the second open question.
- **Anyone with an email address can join.** A stranger who did could read the players' names and scores, and was added to "Still to pick".
- **One player can pass for another.** "Ann B" joined with one inner space and with two, and "Ann" joined beside "ann" with an invisible character. So did "Işık" and "IŞIK", which in Turkish differ only in case.

### What else I tried
All of this behaved as it should.
- A season of 150 players and 288 games, then `kill -9` and a restart. Every total matched a plain sum. The season's table took 64 ms, and "Still to pick" took 5 ms to name 151.
- Twelve players picking and swapping across a real kickoff, in some 3,900 calls, while three callers read the table. Nothing that it revealed changed afterwards.
- A drag and a "Lock now" question held across a kickoff, two organizers entering a total, a double press on a result, and nine tabs at once.
- Picks made offline, a reload with picks unsent, and a half-typed guess at Back or at a respelling. The page said each time that something wasn't saved, or might not have been.
- A visitor and a player asking for the organizers' lists, and an organizer trying to disable an admin, invite one or take over an invitation.
- 28 players level on points, the table's second page, names with Ł, Ø, Æ or HTML in them, kickoffs 40 days away and in the year 9999, and an edit to a game in the hour that repeats when the clocks go back.
