# Reviews

## 2027-01-08, at 7691efd
I found four small bugs, all seen in Chromium against the built server. I found no way to use a number twice, to change a locked pick, to see a sealed one or to get a wrong score, while the server's clock runs forward.

### Bugs, worst first
1. **Removing a game can drop everyone's guesses, with no warning about them.**
   - Input: in a week that hasn't begun, an organizer chooses "Remove" on Jets at Bills, and leaves the question open. A second organizer makes that game the tiebreaker, and Ann guesses 41. The first then presses "Remove it".
   - Right: it's refused, or they're warned first. NOTES.md says that the organizer is warned before a removal that would drop guesses, and that those don't come back.
   - Seen: the question still said only "Its picks go too, and the numbers above it move down by one." The game was removed, and the tiebreaker and Ann's guess went with it.
2. **A tiebreaker can be chosen for good, without the question that says so.**
   - Input: a week has no tiebreaker, and the organizer has "Games and winners" open. Their connection drops just before the week's first kickoff. Just after it, they choose "Make tiebreaker" on a later game, and the connection comes back a few seconds later.
   - Right: it's refused, or they're asked. NOTES.md says that they're asked first if the week has begun, since the choice is then final.
   - Seen: nothing was asked, and the choice was saved. Clearing it was refused with "This week has begun, so its tiebreaker can't be moved or cleared."
3. **On a small phone, a game's two pick buttons can read the same.**
   - Input: enter "Los Angeles Rams" at "Los Angeles Chargers", which are names that NOTES.md allows. Open "My sheet" at 360 pixels wide.
   - Right: a player can tell which team each button picks.
   - Seen: the row reads "Los Angeles … at Los Angeles …", and doesn't name the teams anywhere else. At 375 pixels, one letter tells them apart.
4. **On a phone, the result buttons overlap and run off the screen.**
   - Input: enter "Washington Commanders" at "Tampa Bay Buccaneers", and lock it. Open "Games and winners" at 390 pixels wide.
   - Right: the three buttons can be read, and fit the screen. The ticket has organizers use this tab on such a phone.
   - Seen: the two names run into each other, "No winner" is cut to "No", and the page is 480 pixels wide. It can still be scrolled to.

### For the owner to decide
README.md or NOTES.md names each of these. I tried them, and each could hurt a player.
- **Mending a typo drops picks, while the list says "Everyone has picked".** Four players picked "Eagels", and the organizer changed it to "Eagles". The picks and the tiebreaker's guess stopped counting, and "Still to pick" named nobody. After the lock, the player's sheet said "Missed". This is the likeliest of these to cost someone points, and is NOTES.md's first open question.
- **A kickoff that was entered too early can't be undone once it passes,** as with 1 AM for 1 PM. Editing the game, removing it and entering it again were all refused, so whoever hadn't picked has lost it.
- **Setting the server's clock back reopens a game whose picks have been shown.** Bo read Ann's pick a minute after kickoff. With the clock set back five minutes, his own pick in that game was accepted.
- **An organizer can tell that someone has guessed,** against rule 11. In a week with one game, Bo guessed and didn't pick. He was then both in the table and on "Still to pick". This is the second open question.
- **Anyone with an email address can join.** A stranger who did could read the players' names and scores, and was added to "Still to pick".
- **One player can pass for another.** "Ann B" joined with one inner space and with two, and "Ann" joined beside "ann" with an invisible character. So did "Işık" and "IŞIK", which in Turkish differ only in case.

### What else I tried
All of this behaved as it should.
- A season of 150 players and 288 games, then `kill -9` and a restart. Every total matched a plain sum. The season's table took 64 ms, and "Still to pick" took 5 ms to name 151.
- Twelve players picking and swapping across a real kickoff, in some 3,900 calls, while three callers read the table. Nothing that it revealed changed afterwards.
- A drag and a "Lock now" question held across a kickoff, two organizers entering a total, a double press on a result, and nine tabs at once.
- Picks made offline, a reload with picks unsent, and a half-typed guess at Back or at a respelling. The page said each time that something wasn't saved, or might not have been.
- A visitor and a player asking for the organizers' lists, and an organizer trying to disable an admin, invite one or take over an invitation.
- 28 players level on points, the table's second page, names with Ł, Ø, Æ or HTML in them, kickoffs 40 days away and in the year 9999, and an edit to a game in the hour that repeats when the clocks go back.

## 2027-01-08, second review, at 493c09f
The code is the same as above, so that review's bugs still stand, and I looked elsewhere. I found two small bugs, both seen in Chromium against the built server. I found no lost pick, no leak, and no score that breaks NOTES.md's rules. But those rules can give a week to the wrong player, which is the first thing to decide below.

### Bugs, worst first
1. **On a phone, the tables don't say which of two players won.**
   - Input: "Christopher A", "Christopher B", "Michael Johnson" and "Michael Jones" play a week, and Christopher B wins it. Open the week's table, or the season's, at 390 pixels wide.
   - Right: a reader can tell the players apart. That's what rule 10 is for, and the app itself tells a second Christopher to "Add an initial or a surname."
   - Seen: the week's rows read "Christoph… Winner", "Christoph… Out", "Michael J… Out" and "Michael J… Out". The season's names are cut in the same way. Pressing a name shows no more of it.
2. **On a phone, the links to other seasons cover the heading's text.**
   - Input: add a week to each of five seasons, and open "Season" at 360 pixels wide.
   - Right: the heading can be read, with the links beside or below it.
   - Seen: "Every week's points, added up." is squeezed to a word a line, and the "2023" button covers most of its first two words. The links can still be seen.

### For the owner to decide
Each of these follows from NOTES.md. I tried them, and each could hurt a player.
- **One game entered by mistake lets a latecomer beat a perfect sheet.** In a week of four games, Ann picked all four. Dee had no sheet, and missed Thursday's. The organizer then added a fifth game to the wrong week. Removing it was refused, so they locked it and gave it "No winner", as the refusal says to. That game took Ann's 5, but Dee's 2. Dee then picked the other three, and nobody swapped. **Dee won with three right and 12 points, and Ann was "Out" with four right and 10.** Ann could only have prevented it by swapping before the organizer locked the game.
- **A game that's added late costs most to those who picked early.** Ann picked a week's three games. The organizer then added an earlier one, which kicked off before she or Dee had looked. Dee then made the same three picks, and all were right. The missed game took Ann's 4 and Dee's 1, so Dee had 9 points and Ann had 6. In a week of 16 games, that would be 135 to 120.
- **Disabling someone doesn't take them out of the pool.** A second account, at ann+2@example.com, joined as "Rude name", made a pick and was disabled. It still won the week, and stayed in both tables under that name. Deleting it was refused, and so was renaming it by inviting it again.

### What else I tried
All of this behaved as it should.
- Four picks, a guess and a swap queued offline, while the first pick's game was locked. Only that pick was refused, and the page said so. It also said so after the player had left the sheet for the table.
- Two picks in one game with the first held up, signing out with picks or a guess unsent, and a call repeated after a later pick, or by another player with the same key.
- A session that ended with a pick unsent, after which someone else signed in, and signing out in one of two tabs. Nobody was shown or given the other's picks.
- Choosing a number by keyboard, double clicks and double taps in its menu, and a drag by touch while a game was removed.
- Leaving a week and coming back around a kickoff, a server killed across one, and a what-if followed by "Next week".
- Two organizers in different time zones editing one game, a kickoff in the hour that's skipped in spring, odd addresses, and guesses such as "+45", "1e2" and "24-17".
- Two admins demoting each other at once, 60 times. Joining with an address that's invited or taken, a disabled invitation's link, and an ADMIN_EMAIL that's a player's or a disabled admin's.
- A mail relay that was down, then refused one address and hung on another, with a `kill -9` in between. The other mail arrived.
- A second server on the same data, a data file cut short, and a missing folder with DATA_THERE. Each refused to start, and said why.
- A week of 130 games, a run of 11,000 swaps (27 ms), and 150 players making 2,400 picks in 11 seconds, of which the slowest took 60 ms.

I couldn't try backups or the Dockerfile, since `stet deploy docker` needs a tool that wasn't installed. `stet release --verify` built a release, but couldn't verify it, for the same reason.
