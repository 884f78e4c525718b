# Notes

## Rules that always hold
There are visitors, newcomers, relatives and organizers. Comments in the code cite these rules by number.

| Who | May see | May do |
|-|-|-|
| A visitor | The sign-in form | Ask to join |
| A newcomer | That they're waiting | Reset their password |
| A relative | The countdown, the next day that has a riddle, the family, the book, who is on each team, and their own teams' riddles | Open their own envelope or give it up sealed, answer for their team, say how to reach them, and write in the book's margins |
| An organizer | Everything | Set the birthday and the time zone, let people in, note their branches, write and deal riddles, give them days, mark who knows them, hint, pass envelopes on, take deals back, and open stories |

Clues and stories

1. Until a riddle is solved, each clue is shown to just one team member, and no other relative. No hint or question that quotes it is newly saved.
2. Until then, only organizers see its answers, its story and its photo, and no mail carries any of its words.
3. Only its holder opens an envelope, and it then never changes hands. A riddle's clues don't change while it's being played.
4. Only a team member who has opened their envelope can answer, and only from their own account.
5. A riddle is solved only by a right answer from its team, by one of the team's answers that an organizer accepts, or by an organizer opening its story. It then stays solved, and its story is in the book, which always says truly whether it was the team.

Dealing, whether by hand or by the schedule

6. Nobody is dealt a riddle that they're marked as knowing, and editing, dealing or playing it never takes that mark off. Nor does anyone get an envelope from an organizer's press if that organizer's screen showed them as marked when they pressed.
7. Nobody is passed over for someone who has been on more teams, unless the team would otherwise be from one branch. The last place then goes to the next in line from another branch, with no limit on how often.
8. A team has one member for each clue, and nobody holds two. It's dealt from at least two branches, and passing an envelope on has to leave it with two.
9. Only relatives who have joined, have a branch and aren't sitting out are dealt in. Whoever has been an organizer stays on record as one and never is, since organizers read the clues.
10. A turn is never made up, and is only forgotten when its deal is taken back before anyone has opened an envelope.

Who may change what

11. Only an organizer does what's in the table's last row. Rules 12 and 13 are the exceptions.
12. The app deals a riddle by itself only if an organizer gave it a day, never before 9:00 on that day in the family's zone, and only once for that day. Any deal uses up the day.
13. A relative can mark only themselves as knowing a riddle, and give up only their own place on its team. "I already know this story" does both or neither.
14. A note in the margins belongs to the account that wrote it, and nobody changes someone else's name or details. Nobody takes another relative's name by changing their own.
15. Someone who hasn't been let in, or has been removed, sees nothing of the family or its book. Nobody who has joined is ever deleted.
16. Of the photos chosen for a riddle in one tab, an earlier one never replaces a later one.

## Other rules that people will notice
These are the ones that neither SPEC.md nor README.md gives.

### People
- Each relative needs their own email address, and inviting one that's already invited is refused. "Send a new link" ends the old link.
- How to reach someone starts as their email address. Only organizers and those who have shared a team with them see it.
- A change of name is refused if anyone else who has been invited or let in goes by it, organizers and removed people included, and the refusal suggests adding a surname or an initial. Someone who is only waiting, or whose invitation is withdrawn, has no hold on a name. Namesakes can each save their other details, and change the capitals or spacing of the name that they have.
- Someone who is removed keeps their name in the book, and their envelopes until those are passed on. Whoever is let back in has the role that they had.
- Everyone has to sign in again 30 days after they last did.
- No two branches have the same name, and a branch can only be deleted once nobody is in it.

### When two texts are the same
- People's names are the same whatever their capitals, spacing and invisible characters, but an accent or punctuation makes two differ. Branches' names only ignore capitals, and spaces at either end.
- Clues are the same whatever their invisible characters and the spacing between their words, but a capital or an accent makes two differ.
- To quote a clue is to have all of its words, whole, together and in order, whatever the capitals, spacing, punctuation and invisible characters. Accents count, and a symbol or an emoji is taken as punctuation. "Rosa's", "well-known", "U.S.A." and "1,000" each count as one word, but a quote may end at any punctuation, so "It was Rosa's goat" quotes "It was Rosa". The refusal gives the first clue that's quoted.
- An answer is matched without regard to capitals, accents, spaces, punctuation or a leading "a", "an" or "the". The one exception is a lone piece of punctuation between two digits, other than a comma, which isn't the same as nothing there: 3.5 matches 3-5 and 3 5, but not 35. Symbols and emoji only count in an answer that has no other words.

### Writing riddles
- A riddle has two to five clues, and no two are the same. It can be deleted until it's dealt.
- Its story, question and answers can be edited at any stage, and so can the wording of its clues once it's solved. An edit is only judged for quoting if it changes the question or the clues.
- If a riddle is dealt while its Edit form has changes to the clues, the form puts back the clues as they were dealt, says why, and keeps the rest. If it's already solved when the form hears of that, a new wording stays, unless a clue was also added or removed.

### Marking who knows a story
- An organizer marks someone by name, branch and address, unless they're on that riddle's team. A name's × takes the mark off without asking, and Backspace changes no mark. A mark shows at once, and counts from when it's made. If it can't be saved, the page says whose it was and stops showing it.
- Deal and Pass on are refused unless everyone whom the screen showed as marked is marked when the press arrives, so a mark that another organizer has just taken off stops them too. The page then says that nothing was dealt or passed on. Pass on counts the marks shown at the first press and at the confirmation.
- Someone who is invited can be marked before they accept. Withdrawing their invitation forgets those marks, and the organizer is told which riddles they're for.

### Teams and envelopes
- Among those who have been on equally few teams, a branch that the team lacks comes first, then the branch with the most people waiting, and then those who haven't played together.
- An organizer sees a team before dealing, and a spread before saving it. If that has changed by the time they press, nothing is dealt or saved.
- Only the team and the organizers see an unsolved riddle's question, hints and wrong answers. Its members can't be made organizers until it's solved.
- An organizer can pass a sealed envelope to the next in line. That's refused unless the team is then from two branches, even if it already isn't, and a member whose branch has been cleared counts toward neither. Whoever had the envelope has still had a turn, and isn't given another in that deal.
- A member who presses "I already know this story" and confirms has their envelope passed on in the same way. They're taken to their first screen, and thanked with the new holder's name. The organizers aren't mailed, and can take the mark off like any other. The press is refused, with why and what to do instead, if the member isn't on the team, the riddle is solved, their envelope is open or nobody can take it. Someone whose envelope is open is told at once, without being asked to confirm.
- Until someone opens an envelope, an organizer can take the deal back, and its turns and hints go with it. After that, they can open the unsolved riddle's story, once they've confirmed that it's for good. It then counts as solved, and says "Opened by the organizers on" and the date. No screen says that the team solved it.

### Mail
- Members are mailed a link when they get an envelope or a hint.
- Whoever has held a sealed envelope for 72 hours is mailed one reminder, unless it has been opened, taken back or solved by the time that the mail goes. Someone who is removed at that time gets none, even if they're let back in. Passing an envelope on starts the count anew, but one that was passed on before the app had reminders counts from its deal.

### The schedule
- The birthday's form suggests the organizer's own time zone. No day can be given until a zone is saved, and it can then be changed but not removed. Changing it keeps each riddle's day and moves its 9:00, and if that has already passed, the riddle is dealt at once.
- A riddle that isn't dealt can be given any day whose 9:00 is still to come, even one after the birthday. The day stands if whoever gave it stops being an organizer, and if the birthday changes. "Clear all days" clears every riddle's, held ones included.
- Spreading gives a day to each riddle that isn't dealt and has none, in order of number. Of n riddles over d days, the kth from 0 comes k × d / n days after the first, rounded down. It suggests tomorrow, in the family's zone, and a week before the birthday.
- A riddle that's due is dealt within a minute, or as the server starts, to the team that Deal would offer then. Several go by day and then by number, held ones included, each counting the turns of those before it.
- A due riddle that can't have a team is held, and delays no other. It's tried at each later 9:00, until it's dealt or deleted, or its day is changed or cleared. After a change of zone, that's the new zone's next 9:00, but never before its own day's. The organizers are mailed once, and again only if it's held on a new day that it was given.

### The first screen and the list of riddles
- The countdown goes by the reader's own date, and the game carries on after the birthday. The first screen also gives the earliest day of a riddle that isn't held, which is all that relatives see of the schedule.
- "Needs you" lists held riddles by day and number, and then those still unsolved 168 hours after their deal, oldest first. It's left out when it's empty. A held riddle's reason is the one that holds now, so once that's mended it says when the riddle will be dealt.
- The list of riddles starts with those being played, longest first, and then has those with a day, soonest first. The rest follow, newest first. A solved riddle shows no count of days, and a held one has "Held" beside its day.

### The book and its photos
- The book is in order of year and then of number, with undated stories last. It shows every clue, and who held it.
- Each person can have five notes in a story's margins. They can erase their own, and organizers can erase any.
- A story has at most one photo, of up to 10 MB. Once one is saved, any that was chosen before it for that riddle in that tab is refused, with why. That holds after a reload, and even if the later one has since been removed or replaced. Otherwise the last to arrive is kept.
- "Print the book" prints once, when every photo has loaded, and until then says how many are ready. Leaving the screen ends the wait. If a photo can't be loaded, the screen names its story, still waits for the others, and prints only once it's told to do without that photo. Pressing "Print the book" again tries the photo again.
