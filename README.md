# Confidence Pick Sheet

This is a web app for a weekly football pool. An organizer enters the week's games. Each player picks a winner in every game, and gives each pick a different number, from one up to the number of games. A correct pick earns its number.

Each game locks at its own kickoff, which is when the others see its picks, and the numbers on later games can still be swapped. The week's table shows each player's points and the most that they can still reach, and lets anyone try out the results of games in play. The season's table adds up its weeks.

An organizer may make one game the week's tiebreaker, and each player then guesses its total score. Among players who are level on points, the nearer guess ranks higher. Organizers also see "Still to pick", which names those who have yet to pick in a game of the next lock. The app sends no reminders.

## Starting it
Run this in the project's folder. It adds an admin, who is also an organizer and a player, and saves the pool in data/. Without those two settings the server starts, but has nobody who can add games.

    ADMIN_EMAIL=you@example.com ADMIN_PASSWORD=change-this-password stet run --watch

Then play a small week:
1. Open http://127.0.0.1:8081, sign in with that address and password, and press "Add week".
2. Add Bears at Lions, with a kickoff tomorrow, and then Jets at Bills, an hour later.
3. Under "My sheet", pick the Lions and the Bills. Press the 1 beside the Lions' game and choose 2, which swaps the two numbers.
4. Open the same address in a private window, press "Create an account", and join as Ann with ann@example.com. Her code is printed in the terminal, in place of a mail. Pick the Bears and the Bills for her.
5. Back in the first window, open "Games and winners". Games lock by themselves at kickoff, but to save waiting, choose "Lock now" from each game's menu. Then press Lions and Bills as the winners.
6. Open "Table". Admin is the winner with 3 points, and Ann has 2.

Anyone with a confirmed email address may join. Under "People", an admin can make someone an organizer. Admins can also demote or disable each other.

## Before you run a real pool
- **Enter all of a week's games before anyone picks.** Until then, the numbers follow the kickoffs, from the earliest up. After anyone's first pick, swap or guess, each game that's added takes the new highest number on every sheet, whenever it kicks off.
- **Mending a typo drops that team's picks,** and its backers must pick again. A pick names a team, and the app knows each NFL club's usual names, but can't tell a typo from another team. "Still to pick" doesn't name those backers, since that would show the organizer what they'd picked. In the tiebreaker, it drops everyone's guess too.
- **Names that only look alike count as different,** such as "Ann B" with two spaces inside it, or "Ann" with an invisible character or a Cyrillic "А".
- **Both tables show a name of up to 40 characters whole,** with its points in view on a phone 360 pixels wide. A longer name wraps too, but that isn't promised or tested.
- **With five seasons, the links to the others crowd the season's heading on a phone.**

NOTES.md has the rest of the pool's rules.

## What's proved
The proofs are about what the server saves and sends, and the functions that score it. They trust Stet's store, its sign-in and its comparison of names. They say nothing of a call that panics, of how long one takes, or of what an earlier release did. They go by the server's clock, so setting that back past a kickoff would reopen a game that no organizer has locked, or given a result or a total.

These hold for every change to the saved data, including any kind that's added later (src/rules.stet):
- A sheet is saved with exactly one number for each game, and only by its player, though it goes when an emptied week is deleted. Only an organizer can change weeks and games. Nobody is given a name that someone else has.
- Once a game has kicked off, it keeps its teams and is never reopened, and no saved sheet changes its pick or its number. Once the tiebreaker has, no guess is changed, dropped or brought back.
- No result or total is entered before its game's kickoff, and a tiebreaker is an open game of its week when it's chosen. Once a week has begun, no game is removed, and its tiebreaker isn't moved or cleared.
- Once anyone has begun a sheet, no kickoff and no change to the week's games moves a number on any of its sheets, except a removal. This rests on new games' ids sorting last, which is only checked on each write.

These hold for the server's calls:
- A pick is accepted exactly when it names a team in an open game, as that's spelled there. A guess is accepted exactly when it names the open tiebreaker and its teams. Swaps are accepted exactly when all of their games are open and on the numbers that the player saw, and are otherwise refused whole. Each reads back as it was made, and changes nothing else on the sheet.
- A pick is only ever sent as the team that its player last chose, or as no pick while that team is out of the game. A guess counts exactly while its game is the tiebreaker, between the same two teams.
- A result, a tiebreaker or a total that's accepted reads back as it was entered. No edit, removal or choice of tiebreaker drops a guess, and no choice is final, unless the call says that its organizer was warned.
- The week's table has everyone who has begun a sheet, with their picks, numbers and guesses for just the games that have kicked off. Until then, those make no difference to what anyone else is sent, even an admin. That's proved for six queries: the two tables, one's own sheet, the two lists of weeks and the current week. A new query has to be added to the proof (src/privacy.stet), and others can still see who has begun a sheet.
- "Still to pick" is for the earliest kickoff of an open game. Of the accounts that it's given, it names exactly those who have yet to pick in a game that kicks off then, and aren't disabled or only invited. It gives away no team, number or guess. A pick whose team is out counts as made, so "Everyone has picked" doesn't mean that every pick will count.

These hold for scores and tables (share/scoring.stet, src/tables.stet and site/src/teams.stet):
- Points are the sum of the correct picks' numbers, and "Can reach" adds the undecided ones. Nobody's points go down, or rise past what it said, unless a result is corrected or taken back, or the week gains or loses a game. That assumes that locked picks stay as they are, which is proved for one change at a time.
- A week's players are ranked by points, and once there's a total, by the nearer guess, where any guess beats none. A player is "Out" exactly when someone already has more than they can reach.
- Those ranked first win once every game has its result, if they scored. In a week with a tiebreaker, leaders who are level on points also need a total or "No total".
- For each week that the season's table lists, it's sent the same points and winners as that week's own table comes to.
- No two of the teams that are compared get the same short name in a week's columns. The colored badges aren't covered.

The compiler also checks that no change skips the proofs, and that only the store's rules and src/access.stet look inside a saved sheet. Only the two tables and "Still to pick" can get at other players' sheets, and the tables read the clock and the store for themselves. Other code could still test whether a whole sheet equals one that it made up.

## What's only tested
- What the page does with the server's answers is only tested. That includes ranking the week's table, adding up the season's, the swaps that a drag sends, reporting a warning only after showing it, old screens, lost replies and how it all fits on a phone.
- So is the rule that no mutation or other route gives a sealed pick or guess away. Tests play a week twice with different secrets, and compare what others are sent. For picks they try every query at 40 stages of a week and every mutation at two, and for guesses at six and one. An organizer can tell that a sheet was begun without a pick, but not whether by a swap or a guess.
- So are the numbers that follow the kickoffs, and that players who have made no swap all have the same ones. Those, "Can reach", "Still to pick" and whole runs of changes are compared with plain models.
- So is what the proved functions are given: which names are one team, that the season's table has just its own weeks, that "Still to pick" starts from everyone's accounts, and that all of a week's teams are compared for short names.
- So are accounts and names, keeping out visitors and players where they don't belong, accepting and saving an organizer's fair changes, the list of weeks, the order and count of "Still to pick", what the table says about the tiebreaker, and calls that race or are sent twice. That only an organizer can set someone else's name is also checked on each write.
- The scripts in test/ start the built server on data from four earlier releases, and play a season of 40 players and 288 games.

## Working on it
`stet prove --thorough` and then `stet test --thorough --scripts` check everything. They need Node 22.15 or later, Chromium and Python 3. Run `stet accept` after changing a saved type. AGENTS.md says what else a change has to do.

Start with share/sheet.stet, which both sides use. The server is in src/, where state.stet has what's saved, rules.stet has what each change must pass, saved_sheet.stet reads a sheet, numbering.stet keeps numbers in place, and access.stet says who sees what. The page is in site/, and starts in site/src/app.stet.

The page uses Stet's look, data_table, sortable, tabs, menus, dialog, toasts and combobox. Kickoffs are written out in full, and not with relative_time, since "in 2 days" is too vague for a deadline.

## Putting it online
Stet's pages are experimental, and `stet doc KNOWN.pages` lists their known bugs.

An earlier release may not be able to read this one's data, so take a backup before you upgrade.

For a hosting service, run `stet release --verify --target x86_64-linux-gnu` and then `stet deploy docker`, which adds a Dockerfile and out/backup. Ship everything in out/, and give it these settings. `stet doc DEPLOY BACKUPS` has the rest.
- HOST=0.0.0.0 serves other machines, and PORT is 8080 by default. HOSTS lists the names that people call it by, separated by commas, such as notes.example.com or a router's nas.lan or nas.fritz.box. The server refuses any other, apart from an address or a local name such as localhost.
- STET_BEHIND_PROXY=https says that a proxy in front of it handles TLS. With no proxy, as on a local network, set it to `none`. Passwords and cookies then travel unencrypted.
- DATA is the folder that it saves in, which has to be on a disk that lasts. After the first start, set DATA_THERE=1, so that it won't start empty if that disk is missing. Back it up with `out/backup --from FOLDER --to NEW_FOLDER`, and never with cp.
- ADMIN_EMAIL and ADMIN_PASSWORD add an admin. Use an address that's yours, since its mail can reset the password. If no admin can sign in, a new address adds another.
- SMTP is the mail relay's HOST:PORT, and SMTP_LOGIN is user:password@HOST if it needs a login. MAIL_FROM is the sender's address, and SITE_URL is where a mail's links lead.
