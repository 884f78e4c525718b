# Notes

## Rules that always hold
There are visitors, newcomers, relatives and organizers.

| Who | May see | May do |
|-|-|-|
| A visitor | The sign-in form | Ask to join |
| A newcomer | That they're waiting | Reset their password |
| A relative | The countdown, the next day that has a riddle, the family, the book, who is on each team, and their own teams' riddles | Open their own envelope or give it up sealed, answer for their team, say how to reach them, and write in the book's margins |
| An organizer | Everything | Set the birthday, let people in, note their branches, write and deal riddles, give them days, help teams, and open stories |

Clues and stories
1. Until a riddle is solved, each clue is shown to just one team member, and no other relative. No hint or question that quotes it is newly saved.
2. Nobody holds two clues to one riddle.
3. An opened envelope never changes hands, and a riddle's clues don't change while it's being played.
4. Until a riddle is solved, only organizers see its answers, its story and its photo.
5. A solved riddle stays solved, and its story is in the book, which is for the family that's let in and not the public.

Dealing

6. Nobody is dealt a riddle that they're marked as knowing, and editing, dealing or playing it never takes that mark off.
7. Nobody is passed over for someone who has been on more teams, unless the team would otherwise be from one branch. The last place then goes to the next in line from another branch, with no limit on how often.
8. A team is dealt from at least two branches, with one member for each clue, and passing an envelope on has to leave it with two.
9. Only relatives who have joined, have a branch and aren't sitting out are dealt in. Whoever has been an organizer never is, since organizers read the clues.

Who may change what

10. Only an organizer sets the birthday and the time zone, lets people in, notes branches, writes and hints at riddles, gives them days, marks who knows them, passes envelopes on or takes them back. The exceptions are the app's deals under rule 18, and a member's own place under rules 21 and 22.
11. Only its holder opens an envelope.
12. Only a team member who has opened their envelope can answer, and only from their own account.
13. A riddle is solved only by a right answer from its team, by one of the team's answers that an organizer accepts, or by an organizer opening its story. The book always says truly whether it was the team.
14. A note in the margins belongs to the account that wrote it, and nobody changes someone else's name or details. Nobody takes another relative's name by changing their own.
15. Someone who hasn't been let in, or has been removed, sees nothing of the family.

The record

16. A turn is never made up, and is only forgotten when its deal is taken back before anyone has opened an envelope.
17. Nobody who has joined is ever deleted, and whoever has been an organizer stays marked as one.

The schedule

18. The app deals a riddle by itself only if an organizer gave it a day, never before 9:00 on that day in the family's zone, and only once for that day. Any deal uses up the day.
19. A scheduled deal keeps every rule above that a deal by hand does.
20. No mail carries any of an unsolved riddle's words.

"I already know this story"

21. A relative can mark only themselves as knowing a riddle, and give up only their own place on its team.
22. A press both marks the member and replaces them, or does neither.

An organizer's work

23. Nobody gets an envelope from an organizer's press if that organizer's screen showed them as knowing the story when they pressed.
24. Of the photos chosen for a riddle in one tab, an earlier one never replaces a later one.

## Other rules that people will notice
- A riddle has two to five clues, and no two are the same. Spacing and invisible characters don't make two differ, but a capital or an accent does.
- To quote a clue is to have all of its words, whole, together and in order, whatever the capitals, spacing, punctuation and invisible characters. Accents count, and a symbol or an emoji is taken as punctuation. The refusal gives the first clue that's quoted.
- A clue of one or two words isn't looked for. "Rosa's", "well-known", "U.S.A." and "1,000" each count as one. A quote may end at any punctuation, though, so "It was Rosa's goat" quotes "It was Rosa".
- An edit is only judged for quoting if it changes the question or the clues. What's already saved stays, and can be dealt.
- Among those who have been on equally few teams, a branch that the team lacks comes first, then the branch with the most people waiting, and then those who haven't played together.
- An organizer sees the team before dealing. If it has changed by the time they press, nothing is dealt.
- A riddle isn't dealt if too few can play it, or they're all from one branch.
- A change of name is refused if anyone else who has been invited or let in goes by it, organizers and removed people included. The refusal suggests adding a surname or an initial. Capitals, spacing and invisible characters don't make two names differ, but an accent or punctuation does.
- A name is free while its bearer is only waiting, and once they've changed it or their invitation is withdrawn.
- Namesakes can be invited and let in. Each can save their other details, and change the capitals or spacing of the name that they have.
- Each relative needs their own email address, and inviting one that's already invited is refused. "Send a new link" ends the old link, and changes nothing else.
- Spotting one person's two accounts is up to the organizers. The app treats them as two relatives.
- Any organizer may demote or remove any other, even the first. Whoever is let back in has the role that they had.
- Someone who is invited can be marked as knowing a riddle, but isn't dealt in until they've accepted. Withdrawing their invitation forgets those marks, and the organizer is told which riddles they're for.
- An organizer marks who knows a riddle by name, branch and address. A mark shows at once, and counts from when it's made. If it can't be saved, the page says whose it was and stops showing it.
- Backspace changes no mark, in the field or on one of its names. A name's × takes its mark off at once, without asking.
- Deal and Pass on are refused unless everyone whom the screen showed as marked is marked when the press arrives, so a mark that another organizer has just taken off stops them too. The page then says that nothing was dealt or passed on. Pass on counts the marks shown at the first press and at the confirmation.
- Someone on a riddle's team can't be marked as knowing it, or be made an organizer before it's solved.
- Someone whose envelope was passed on has still had a turn, and isn't given another envelope in that deal.
- An organizer can pass a sealed envelope to the next in line. That's refused unless the team is then from two branches, even if it already isn't. A member whose branch has been cleared counts toward neither.
- A member who presses "I already know this story" and confirms is marked as knowing it, and their envelope goes on as if an organizer had passed it. They're taken to their first screen, and thanked with the new holder's name. The organizers aren't mailed, and can take the mark off like any other.
- That press is refused, with why and what to do instead, if the member isn't on the team, the riddle is solved, their envelope is open or nobody can take it. Someone whose envelope is open is told at once, without being asked to confirm.
- A deal can be taken back until someone opens an envelope. It then counts as nobody's turn, and its hints go.
- Once someone has opened an envelope, an organizer can open an unsolved riddle's story, after confirming that it's for good. It then counts as solved, and the team keep their turns. The story says "Opened by the organizers on" and the date, and no screen says that the team solved it.
- Only a riddle that isn't dealt can be deleted. Its story, question and answers can be edited at any stage, and so can the wording of its clues once it's solved.
- If a riddle is dealt while its Edit form has changes to the clues, the form puts back the clues as they were dealt, says why, and keeps the rest. If it's already solved when the form hears of that, a new wording stays, unless a clue was also added or removed.
- Only the team and the organizers see an unsolved riddle's question, hints and wrong answers. The book shows every clue, and who held it.
- An answer is matched without regard to capitals, accents, spaces, punctuation or a leading "a", "an" or "the". The one exception is a lone mark between two digits, other than a comma, which isn't the same as nothing there: 3.5 matches 3-5 and 3 5, but not 35. Symbols and emoji only count in an answer that has no other words.
- Each member has three wrong answers to a riddle in any 24 hours. Repeating one that the team has tried costs nothing.
- How to reach someone starts as their email address. Only organizers and those who have shared a team with them see it.
- Everyone has to sign in again 30 days after they last did.
- Members are mailed a link when they get an envelope or a hint.
- Whoever has held a sealed envelope for 72 hours is mailed one reminder, unless it has been opened, taken back or solved by the time that the mail goes. Passing it on starts the count anew. One that was passed on before the app had reminders counts from its deal.
- Someone who is removed when their 72 hours are up gets no reminder, even if they're let back in.
- The birthday's form suggests the organizer's own time zone. No day can be given until a zone is saved, and it can then be changed but not removed.
- A riddle that isn't dealt can be given any day whose 9:00 is still to come, even one after the birthday. The day stands if whoever gave it stops being an organizer, and if the birthday changes.
- Changing the zone keeps each riddle's day, and moves its 9:00. If that has already passed in the new zone, the riddle is dealt at once. A held riddle is tried at the new zone's next 9:00, but never before its own day's.
- A riddle that's due is dealt within a minute, or as the server starts, to the team that Deal would offer then. Several go by day and then by number, held ones included, each counting the turns of those before it.
- A due riddle that can't have a team is held, and delays no other. It's tried at each later 9:00, until it's dealt or deleted, or its day is changed or cleared. The organizers are mailed once, and again only if it's held on a new day that it was given.
- Spreading gives a day to each riddle that isn't dealt and has none, in order of number. Of n riddles over d days, the kth from 0 comes k × d / n days after the first, rounded down. It suggests tomorrow, in the family's zone, and a week before the birthday.
- An organizer sees a spread before saving it. If it has changed by the time they press, nothing is saved.
- "Clear all days" clears held riddles' days too. Reminders carry on.
- The list of riddles starts with those being played, longest first, and then has those with a day, soonest first. The rest follow, newest first. A solved riddle shows no count of days, and a held one has "Held" beside its day.
- "Needs you" lists held riddles by day and number, and then those still unsolved 168 hours after their deal, oldest first. It's left out when it's empty. A held riddle's reason is the one that holds now, so once that's mended it says when the riddle will be dealt.
- The first screen gives the earliest day of a riddle that isn't held. Relatives see nothing else of the schedule.
- The countdown goes by the reader's own date, and the game carries on after the birthday.
- The book is in order of year, with undated stories last. A story has at most one photo, of up to 10 MB.
- "Print the book" prints once, when every photo has loaded, and until then says how many are ready. Leaving the screen ends the wait.
- If a photo can't be loaded, the screen names its story, and prints only once it's told to do without that photo. It still waits for the others. Pressing "Print the book" again tries the photo again.
- Once a photo is saved, any that was chosen before it for that riddle in that tab is refused, with why. That holds after a reload, and even if the later one has since been removed or replaced. Between two tabs or two organizers, the last to arrive is otherwise kept.
- A photo is kept as it's uploaded, so any place and date saved in it go to the family too.
- Each person can have five notes in a story's margins. They can erase their own, and organizers can erase any.
- Someone who is removed keeps their name in the book, and their envelopes until those are passed on.
- A branch can only be deleted once nobody is in it.
