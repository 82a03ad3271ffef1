# Notes

## Open questions for the owner
There are none.

## Rules that must always hold
Who may do what:
- A visitor sees nothing of the pool. They can only join, sign in or reset a password.
- A player sees the games, the tables and their own sheet, and changes only their own sheet.
- An organizer is a player who also enters weeks, games, winners, tiebreakers and totals, and invites or disables players.
- An admin is an organizer who also gives out roles.
- Only an organizer or an admin is sent "Still to pick".

The pool:
1. Nobody uses a number twice in a week. A sheet's numbers run from one up to the number of games.
2. Once a game has kicked off, nobody's pick for it changes, and nor does that pick's number.
3. A swap that involves a game that has kicked off is refused whole, even from a screen that was opened earlier. The server's clock decides, and the moment of kickoff is already too late.
4. Nobody else sees a pick or its number before its kickoff, not even an admin, or an organizer who edits the game. They can work out which numbers are left, and so the number on a week's last game. An organizer also learns whether a pick has been made, but never which.
5. A correct pick earns its number, and any other earns nothing.
6. The most that a player could still reach is what they'd have if every undecided pick came in, counting the games that they can still pick.
7. A game that has kicked off is never reopened, edited or removed. Only its result and its total can be corrected. But one that only the clock has locked goes by the clock, so it reopens if that's set back before an organizer has locked it, or entered a result or a total.
8. No game has a result or a total before its kickoff.
9. A pick names a team, and counts only while that team is in the game. Nobody is ever shown as picking, or scored for, a team that they didn't choose.
10. Nobody can take a name that someone else has, even someone invited or disabled. Case and outer spaces don't count.
11. Nobody else learns a guess before its game kicks off, or is told whether there is one. An organizer may work out that there's a guess, as when someone in the table has made no pick, though never what it is. Nobody's guess changes afterwards.
12. A guess never changes anyone's points, or ranks a player above someone with more. Nor does it change "Can reach", "Out" or the season's ranks.
13. The week's table and the season's always agree on who won a week.
14. A player who has joined, isn't disabled, and has made no pick in a game of the week's next lock is never left off "Still to pick".
15. Players who have made no swap all have the same number on each game. A week that someone began under an earlier release is the exception, since an upgrade moves no number.
16. No guess is dropped, and no tiebreaker is chosen for good, by an organizer who wasn't first told so, however old their screen.
17. On a phone 360 pixels wide, anyone can read whom they're picking and who won.

## Other rules that people will notice
- Each pick, swap and guess is saved as it's made. There's nothing to hand in, and an unfinished sheet counts for the picks that it has.
- A swap is also refused if the numbers aren't where the player saw them, as after a change on another device.
- A sheet is begun by its player's first pick, swap or guess. Until anyone begins one in a week, its numbers follow the kickoffs, from the earliest up.
- From then on, each game that's added takes the new highest number on every sheet, begun or not, so no other number moves. Rescheduling a game or locking it early moves none either. Nobody's swaps affect anyone else's numbers.
- In a week that someone began under an earlier release, a sheet that isn't begun keeps the numbers that the kickoffs gave it at the upgrade.
- A missed game keeps the number that it had at kickoff, and earns nothing, even one that was added late.
- A tie earns nothing for anybody, and nor does a game that's called off.
- A game that's postponed after its kickoff keeps its picks, and can't be entered again that week.
- When a game is removed, the numbers above it move down by one. That would change locked numbers, so no game can be removed once any game of its week has kicked off. The organizer gives it the result "No winner" instead.
- A kickoff can't be set in the past. For a game that has started early, the organizer has "Lock now".
- An open game's teams can be edited, or switched between home and away. Picks stay with their teams, and no number moves.
- While an edit would drop a team, its form names that team and warns that its backers must pick again, whether or not it has any. It also says that "Still to pick" won't name them.
- While its team is out of the game, a pick reads and scores as no pick, everywhere but in "Still to pick". It counts again if the team is put back, unless its player has since picked in that game.
- A pick that an earlier release saved is for the team that it showed at the upgrade.
- "Jets", "NYJ", "New York Jets" and "NY Jets" are one team, and likewise for each NFL club. Any other name, even a city alone, is a team of its own. Case and outer spaces don't count.
- The same two teams can't be entered twice in a week, though a team may be in two different games. Only a week with no games can be deleted.
- A player is in a week's table from their first pick, swap or guess, so others can tell that they've begun. The table doesn't say with which.
- A button that picks a team or enters a result gives its whole label, on several lines if need be. A game's menu button stays beside its game.
- A week's table shortens each team's name, unless another team of that week would look the same.
- Players who are level share a rank, and level leaders share the week, unless a tiebreaker parts them. A player is shown as "Out" once they can't reach what the leader has already earned. Nobody wins a week in which nobody scored.
- The app opens on the week of the next game, but stays on a week for 12 hours after each of its kickoffs. Times are in each reader's own zone.
- Each week belongs to a season, whose table adds up its weeks' points. A week counts as won once all of its games have results, unless it's waiting for a total.
- Anyone with a confirmed email address may join.
- A joiner is told that a name is taken only once their mailed code is right. They can then choose another, with the same code.
- An admin who's added from the settings gets the first free name of Admin, Admin 2 and so on.
- People who already share a name keep it, and may change its case. One who gives it up can't take it back while the other has it.
- A name is freed when its owner takes another, or their invitation is deleted.
- A disabled player's sheets still count, and can win a week.

The tiebreaker:
- An organizer may make one open game the week's tiebreaker, even once the week has begun. Their list of games marks it, or says that there's none.
- It can be moved or cleared only until any game of the week kicks off. Removing its game clears it.
- Each player may guess both teams' points added together, as a whole number from 0 to 200. The guess is saved when they press Enter or leave its field. Like a pick, it can be changed until that game kicks off, but not withdrawn.
- While a guess is missing and can still be made, the player's sheet and their list of weeks say so.
- A player has one guess a week, for that game between those two teams. Respelling, switching sides and rescheduling keep it.
- While another game is the tiebreaker, or none is, or either team is out, a guess reads and counts as no guess. It counts again if things are put back, unless its player has since guessed.
- A guess doesn't come back if its game is removed and entered again.
- A guess from a screen that showed another game or other teams is refused. One from a screen that only had other spellings, sides or times is accepted.
- The organizer is warned before a move, a clearing, a removal or an edit that would drop guesses, whether or not there are any. If their screen gave no such warning, it's refused, with the reason. An edit that keeps both teams needs no warning.
- Once the week has begun, choosing a tiebreaker is final, so the organizer is asked first. If their screen didn't ask, it's refused, with the reason.
- A page that's still open from an earlier release counts as having given neither warning, until it's reloaded.
- After that game's kickoff, an organizer enters its total, from 0 to 200, or "No total" if it was called off. Either can be corrected or taken back. The total and the result are entered separately, in either order, and a tied game has a total too.
- From that kickoff, the week's table shows each guess beside the points. Once there's a total, it shows that, and how far off each guess is.
- With a total, players who are level on points are ranked by the nearer guess, at every place, and even while other games are still to play. Over and under count alike, and any guess beats none. Those equally near, or with no guess, share a rank. With "No total", level players share.
- Those ranked first win the week. But if the leaders are level on points and neither a total nor "No total" is in, nobody has won yet, and the table says that it's waiting. That's so even if none of them guessed. A sole leader doesn't wait.
- The table says that the tiebreaker decided the week if it left out any of the level leaders, even if several still share the win. Those left out aren't shown as "Out".
- From that kickoff until a total or "No total" is in, anyone can try out a total, along with the results that they try out. Nothing is saved.

Still to pick:
- It's above the games on "Games and winners", and is for the week's next lock: the earliest kickoff among its open games. It gives that time, and covers every open game that kicks off then. A week with no open game has no list.
- It names each player who has yet to make a pick in one or more of those games. Other games, swaps and guesses don't matter.
- A pick counts as made even while its team is out of the game, since naming that team's backers would show who picked it (rule 4).
- Everyone who has joined and isn't disabled counts, organizers included, with or without a sheet. Someone who's only invited doesn't.
- It gives how many they are, and their names in alphabetical order, whatever the case or accents. With nobody to name, it says "Everyone has picked".
- It keeps up without a reload. The app sends no reminders.
