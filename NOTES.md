# Notes

## Rules that must always hold
Who may do what:
- A visitor sees nothing of the pool. They can only join, sign in or reset a password.
- A player sees the games, the tables and their own sheet, and changes only their own sheet.
- An organizer is a player who also enters weeks, games, winners, tiebreakers and totals, and invites or disables players.
- An admin is an organizer who also gives out roles.
- Only an organizer or an admin is sent "Still to pick".

The pool:
1. Nobody uses a number twice in a week. A sheet's numbers run from one up to the number of games.
2. Once a game has kicked off, nobody's pick for it changes, and nor does that pick's number.
3. A swap that involves a game that has kicked off is refused whole, even from a screen that was opened earlier. The server's clock decides, and the moment of kickoff is already too late.
4. Nobody else sees a pick or its number before its kickoff, not even an admin, or an organizer who edits the game. They can work out which numbers are left, and so the number on a week's last game. An organizer also learns whether a pick has been made, but never which.
5. A correct pick earns its number, and any other earns nothing.
6. The most that a player could still reach is what they'd have if every undecided pick came in, counting the games that they can still pick.
7. A game that has kicked off is never reopened, edited or removed. Only its result and its total can be corrected. But one that only the clock has locked goes by the clock, so it reopens if that's set back before an organizer has locked it, or entered a result or a total.
8. No game has a result or a total before its kickoff.
9. A pick names a team, and counts only while that team is in the game. Nobody is ever shown as picking, or scored for, a team that they didn't choose.
10. Nobody can take a name that someone else has, even someone invited or disabled. Case and outer spaces don't count.
11. Nobody else learns a guess before its game kicks off, or is told whether there is one. An organizer may work out that there's a guess, as when someone in the table has made no pick, though never what it is. Nobody's guess changes afterwards.
12. A guess never changes anyone's points, or ranks a player above someone with more. Nor does it change "Can reach", "Out" or the season's ranks.
13. The week's table and the season's always agree on who won a week.
14. A player who has joined, isn't disabled, and has made no pick in a game of the week's next lock is never left off "Still to pick".
15. Players who have made no swap all have the same number on each game. A week that someone began under an earlier release is the exception, since an upgrade moves no number.
16. No guess is dropped, and no tiebreaker is chosen for good, by an organizer who wasn't first told so, however old their screen.
17. On a phone 360 pixels wide, anyone can read whom they're picking and who won.

## Other rules that people will notice
These are the ones that neither SPEC.md nor README.md gives.

Sheets:
- Each pick, swap and guess is saved as it's made, and an unfinished sheet counts for the picks that it has.
- A player's first pick, swap or guess begins their sheet, and puts them in the week's table. The table doesn't say which it was.
- When a game is removed, the numbers above it move down by one. Once its week has begun, the organizer gives it the result "No winner" instead.
- A missed game keeps the number that it had at kickoff, and earns nothing. Nor does a tie, or a game that's called off.
- A pick whose team is out of the game reads and scores as no pick, everywhere but in "Still to pick" (rules 4 and 9). It counts again if the team is put back, unless its player has since picked in that game.
- A pick from an earlier release is for the team that it showed at the upgrade. In a week that was begun then, a sheet that wasn't keeps the numbers that the kickoffs gave it.

Weeks and games:
- A kickoff can't be set in the past. A game that's postponed after its kickoff keeps its picks, and can't be entered again that week.
- An open game's teams can be edited, or switched between home and away, and picks stay with their teams.
- "Jets", "NYJ", "New York Jets" and "NY Jets" are one team, and likewise for each NFL club. Any other name, even a city alone, is a team of its own. Case and outer spaces don't count.
- The same two teams can't be entered twice in a week, though a team may be in two different games.
- Only a week with no games can be deleted.
- The app opens on the week of the next game, but stays on a week for 12 hours after each of its kickoffs. Times are in each reader's own zone.
- A button that picks a team or enters a result wraps its label, and a game's menu button stays beside its game.

The tiebreaker:
- An organizer may make one open game the tiebreaker, even once the week has begun. Their list of games marks it, or says that there's none. Removing its game clears it.
- A guess is a whole number from 0 to 200, and is saved when its player presses Enter or leaves its field. Like a pick, it can be changed until its game kicks off, but not withdrawn. While one is missing and can still be made, the player's sheet and their list of weeks say so.
- A player has one guess a week, for one game between two teams, whatever their spellings, their sides or the kickoff. A guess from a screen that showed another game or other teams is refused.
- While its game isn't the tiebreaker, or either team is out, a guess reads and counts as no guess. It counts again if things are put back, unless its player has since guessed, or the game was removed and entered again.
- After that game's kickoff, an organizer enters its total, from 0 to 200, or "No total" if it was called off. Either can be corrected or taken back. The total and the result are entered separately, in either order, and a tied game has a total too.
- From that kickoff, the week's table shows each guess beside the points, and anyone can try out a total, which isn't saved. A real total or "No total" ends that, and with a total the table shows how far off each guess is.

The organizer's warnings:
- They're warned before an edit that would drop a team, before a move, a clearing, a removal or an edit that would drop guesses, and before choosing a tiebreaker in a week that has begun, which is final. No warning depends on what anyone has picked or guessed. The one about a team names it, and says that its backers must pick again and that "Still to pick" won't name them.
- If rule 16 needs a warning that their screen didn't give, the change is refused, with the reason. A page from a release before that rule counts as having given none, until it's reloaded.

The tables:
- Players who are level on points share a rank, and level leaders share the week, unless a total parts them. It does so at every place, even while other games are still to play, and over and under count alike. Without a total or "No total", the table says that level leaders are waiting for it, even if none of them guessed.
- The table says that the tiebreaker decided the week if it left out any of the level leaders, even if several still share the win. Those left out aren't shown as "Out".
- A week's table shortens each team's name, unless another team of that week would look the same.
- A disabled player's sheets still count, and can win a week.

Still to pick:
- It's above the games on "Games and winners", and keeps up without a reload. It gives the time of the next lock, how many have yet to pick, and their names in alphabetical order, whatever the case or accents. With nobody to name, it says "Everyone has picked". A week with no open game has no list.
- Organizers count too, and so does someone with no sheet. A swap or a guess isn't a pick.

Names:
- A joiner is told that a name is taken only once their mailed code is right. They can then choose another, with the same code.
- An admin who's added from the settings gets the first free name of Admin, Admin 2 and so on.
- A name is freed when its owner takes another, or their invitation is deleted.
- People who shared a name under an earlier release keep it, and may change its case. One who gives it up can't take it back while the other has it.
