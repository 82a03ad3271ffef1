# Confidence Pick Sheet

A weekly football pool. Players pick a winner for every game and rank their picks, from one up to the number of games. A correct pick earns its number. Each game locks at its own kickoff, which is when the others see its picks, and the numbers on later games can still be swapped. The week's table shows points and the most that each player can still reach, and lets you try out the results of games in play. There's a table for the season too.

An organizer may make one game the week's tiebreaker. Each player guesses its total score, and that's sealed until its kickoff. Players who are level on points are then ranked by the nearer guess, and level leaders wait for the total before anyone wins the week.

Above a week's games, organizers see "Still to pick": who has yet to pick in a game of the next lock. The app sends no reminders.

A pick names a team, and counts only while that team is in the game. The app knows each NFL club's usual names, but can't tell a typo from another team. So **mending a typo drops that team's picks**, and its backers must pick again. "Still to pick" doesn't name them, since that would show the organizer what they'd picked. In the tiebreaker, it drops everyone's guess too.

No two people can take the same name, whatever its case or outer spaces. But **names that only look alike count as different**, such as "Ann B" with two spaces inside it, or "Ann" with an invisible character or a Cyrillic "А".

Both tables show **a name of up to 40 characters** whole, on several lines if need be, with its points in view on a phone 360 pixels wide. A longer name wraps too, but that isn't promised or tested.

With five seasons, **the links to the others crowd the season's heading on a phone.**

NOTES.md has the pool's rules.

## Starting it

    ADMIN_EMAIL=you@example.com ADMIN_PASSWORD=… stet run --watch

Open http://127.0.0.1:8081, sign in with those details, and add a week and its games. Players create their own accounts, with a mailed code that `stet run` prints. Under People, an admin can make someone an organizer. Admins can also demote or disable each other. With no settings the server starts, but has nobody who can add games.

**Enter all of a week's games before anyone picks.** Until then, the numbers follow the kickoffs, from the earliest up. After anyone's first pick, swap or guess, each game that's added takes the new highest number on every sheet, whenever it kicks off. For a game that has started early, there's "Lock now".

`stet prove --thorough` and then `stet test --thorough --scripts` check everything. They need Node 22.15 or later, Chromium and Python 3. Run `stet accept` after changing a saved type.

## What's proved
The proofs are about what the server saves and sends, and the functions that score it. What the page does with those is only tested, and that includes ranking the week's table and adding up the season's.

For every change to the saved data, including any kind that's added later (src/rules.stet). The server also checks these on each write.
- A sheet is saved with exactly one number for each of the week's games. A number is a place in a list, so none can be used twice.
- Saving a sheet never changes the pick or the number of a game that has kicked off.
- Only its player can change a sheet, though it goes when an emptied week is deleted. Only an organizer can change weeks, games, results, tiebreakers and totals.
- A game that has kicked off is never reopened or removed, and keeps its teams. No game has a result before its kickoff, and none is removed once its week has begun.
- A game that an organizer has locked, or given a result or a total, stays locked even if the server's clock is set back.
- A tiebreaker is one of its week's games, is open when it's chosen, and isn't moved or cleared once the week has begun. No total is entered before its game's kickoff.
- A saved guess only changes while the week's tiebreaker is open.
- Nobody is given a name that someone else has. People who shared one under an earlier release may still do so.
- Editing a game doesn't change which team a pick from an earlier release is for.

Also for every change (src/numbering.stet and src/saved_guess.stet):
- Once anyone has begun a sheet in a week, adding, editing or locking a game moves no number on any of its sheets, begun or not, and nor does a kickoff. Only removing a game does, before the week's first kickoff. This rests on the check of new ids, below.
- Once the tiebreaker has kicked off, nobody's guess is changed, dropped or brought back, whether by a change to a sheet, a game or the week.

For picks, swaps and guesses, from the call to what the player reads back (src/sheets.stet and share/sheet.stet):
- A pick is accepted exactly when that team plays in that game, under that spelling, and it hasn't kicked off. It's saved for that team, and the rest of the sheet stays as it was.
- A swap, or the run of swaps that a drag makes, is accepted exactly when all of its games are open, and their numbers are where the player saw them. Otherwise it's refused whole. Swaps never lose, double or change a pick.
- A guess is accepted exactly when it names the week's tiebreaker and its two teams, and that game hasn't kicked off. It reads back as it was made, and changes no pick or number. No pick or swap changes a guess.
- A saved guess counts exactly while its game is the tiebreaker, and is between the same two teams.
- A player is sent their sheet for any week that exists, with its games as they stand at that moment.
- Each pick that's sent for a sheet or a week's table is the team that its player last chose. While that team is out of the game, it's sent as no pick, but stays saved. Which names are one team (share/clubs.stet) is only tested.

For what others see (src/access.stet and src/privacy.stet):
- The week's table has everyone who has begun a sheet, with their picks and numbers for just the games that have kicked off. It has each guess from the tiebreaker's kickoff, and none before.
- Whatever a player has picked, numbered or guessed for a game that's still open, everyone else is sent the same, even an admin. That's proved for six queries: the two tables, one's own sheet, the two lists of weeks and the current week. A new query has to be added to the proof. Others can still see who has begun a sheet.

For "Still to pick" (src/still_to_pick.stet and src/privacy.stet):
- It's for the earliest kickoff among the week's open games, and there's no list exactly when no game is open.
- It names each player who has yet to make a pick in one or more of the open games that kick off then, and nobody else. People who are disabled or only invited don't count. That it starts from everyone's accounts is only tested, and so are its order and its count.
- A pick counts as made even after an edit takes its team out of the game. So "Everyone has picked" doesn't mean that every pick will count.
- It tells only whether picks have been made. It gives away no team, number or guessed total, however the games are edited.

For scores (share/scoring.stet and src/tables.stet):
- A pick is judged by its own game. It's correct exactly when its team won, and undecided exactly when the game is open, or is in play and was picked.
- Points are the sum of the correct picks' numbers, and "Can reach" adds the undecided ones. It's never below the points or above a perfect week, and it equals the points once the week is over.
- Nobody's points go down, or rise past what "Can reach" said, unless a result is corrected or taken back, or the week gains or loses a game. This assumes that locked picks and numbers stay as they are, which is proved above for one change at a time.
- In a week, a rank is one more than the number of players who have more points, or as many and a nearer guess. Guesses only count once there's a total, and then any guess beats none. Nobody is ranked above or level with someone who has more points.
- A player is "Out" exactly when someone already has more than they can reach. A guess changes nobody's points, "Can reach" or "Out".
- Those ranked first win once every game has its result, if they scored. If the week has a tiebreaker and the leaders are level on points, it also takes a total or "No total".
- For each week that the season's table lists, it's sent the same points and winners as that week's own table comes to. That it has all of the season's weeks, each once and no others, is only tested.

For what an organizer enters (src/games.stet and src/tiebreakers.stet):
- A result, a tiebreaker or a total that's accepted reads back as it was entered, and a total changes no result.
- An edit or a removal leaves every guess counting as it did, unless the call says that its organizer was warned. A choice of tiebreaker only replaces another if the call says so, and is only accepted in a week that has begun if the call says that they agreed to a final one. That the page only says these things after a warning is only tested.

For teams' short names (site/src/teams.stet):
- No two teams get the same short name in the columns of a week's table. That all of the week's teams are compared is only tested. The colored badges aren't covered.

The compiler also checks that:
- Only the store's rules and three functions in src/access.stet can look inside a saved sheet. Other code could still test whether a whole sheet equals one that it made up.
- Only the two tables and "Still to pick" can get at other players' sheets. Asking whether someone else has picked takes a signed-in organizer or admin.
- The tables' queries read the clock and the store for themselves, so a new query can't give them a later time or other games.
- No change skips the proofs.

The proofs trust Stet's store, its sign-in and its comparison of names, and say nothing of a call that panics or of how long one takes. They go by the server's clock, so setting that back past a kickoff would reopen a game that no organizer has locked, or given a result or a total. They don't cover what an earlier release did.

## What's only checked on each write
- A new game's id sorts after those of its week's games, and any that a sheet still names.
- Only an organizer can set someone else's name.

## What's only tested
- That no mutation or other route gives a sealed pick away, beyond what the compiler checks. Tests play a week twice, with different secret picks, and compare what others are sent. They try every query at 40 stages of a week, and every mutation at two.
- The same for a sealed guess, with every query at six stages and every mutation at one. An organizer can tell that a sheet was begun without a pick, but isn't sent whether that was by a swap or a guess.
- That "Still to pick" is refused to all but organizers and admins, keeps up on an open screen, and fits 40 names on a phone. It's also compared with a plain model.
- That numbers follow the kickoffs until anyone begins a sheet, and that players who have made no swap all have the same numbers, even after a removal. Four people's sheets are compared with a plain model.
- That an organizer's fair changes are accepted, and that teams and kickoffs are saved as they were entered.
- Whole runs of edits, picks, swaps, guesses, moves of the tiebreaker and restarts, which are compared with plain models.
- When a missing guess is asked for, and when the table says that it's waiting for the total or that the tiebreaker decided the week.
- That "Can reach" can really be reached. It's compared with playing out every ending of generated weeks.
- That a free name is accepted, which name an admin from the settings gets, and that a joiner only hears of a taken name once their code is right.
- The points in a player's list of weeks, season totals and ranks, accounts, keeping visitors out, and calls that race or are sent twice.
- That every button on a week's tabs shows its whole label on a phone 360 pixels wide, even for a team's name of 40 characters, and that both tables show a player's name of that length whole.
- Everything on the page, including the team that a press names, the swaps that a drag sends, the warnings about a dropped team or dropped guesses, trying out a total, stale screens, lost replies and restarts.
- That picks saved by an earlier release keep the teams that they showed (test/before_team_picks.py), that weeks saved before there were tiebreakers keep their winners (test/before_tiebreakers.py), and that an upgrade moves no number (test/before_shared_numbers.py).
- A season of 40 players and 288 games, with a tiebreaker each week, on the built server (test/full_season.py).

## The code
Start with share/sheet.stet, which both sides use. src/ is the server: state.stet has what's saved, saved_sheet.stet reads a sheet, numbering.stet keeps numbers in place, saved_guess.stet says when a guess counts, and access.stet says who sees what. site/ is the page, which starts in site/src/app.stet.

The page uses Stet's look, data_table, sortable, tabs, menus, dialog, toasts and combobox. Kickoffs are written out in full, and not with relative_time, since "in 2 days" is too vague for a deadline.

## Putting it online
Stet's pages are experimental, and `stet doc KNOWN.pages` lists their known bugs.

An earlier release may not be able to read this one's data, so take a backup before you upgrade.

For a hosting service, run `stet release --verify --target x86_64-linux-gnu` and then `stet deploy docker`, which adds a Dockerfile and out/backup. Ship everything in out/, and give it these settings. `stet doc DEPLOY BACKUPS` has the rest.
- HOST=0.0.0.0 serves other machines, and PORT is 8080 by default. HOSTS lists the names that people call it by, separated by commas, such as notes.example.com or a router's nas.lan or nas.fritz.box. The server refuses any other, apart from an address or a local name such as localhost.
- STET_BEHIND_PROXY=https says that a proxy in front of it handles TLS. With no proxy, as on a local network, set it to `none`. Passwords and cookies then travel unencrypted.
- DATA is the folder that it saves in, which has to be on a disk that lasts. After the first start, set DATA_THERE=1, so that it won't start empty if that disk is missing. Back it up with `out/backup --from FOLDER --to NEW_FOLDER`, and never with cp.
- ADMIN_EMAIL and ADMIN_PASSWORD add an admin. Use an address that's yours, since its mail can reset the password. If no admin can sign in, a new address adds another.
- SMTP is the mail relay's HOST:PORT, and SMTP_LOGIN is user:password@HOST if it needs a login. MAIL_FROM is the sender's address, and SITE_URL is where a mail's links lead.
