# Reviews

## 2027-01-09, of 6f5e6a7
One small bug. I found no way to read another's clue, be dealt a known riddle or lose saved data.

### The bug: an edit can't be saved if its riddle is dealt while the form is open
- **Input:** riddle 1 has two clues and today's day. At 8:50 an organizer opens Edit, rewrites the story and changes a word of clue 1. The countdown deals it at 9:00, and at 9:05 they press "Save riddle".
- **Right answer:** the clue's change is refused, and they can still save the story. NOTES.md says that a riddle's "story, question and answers can be edited at any stage".
- **What it did:** every press is refused with "The clues can't change while a team holds them." Clue 1 is now read-only and still has their wording, so they can't put it back, and the form shows a clue that nobody holds. Cancel throws the new story away. A reload brings it back, but nothing says to try that.
- **If they had pressed "Add a clue" instead,** its Remove button has gone, and a reload only quotes their story in a notice. If they hadn't yet filled that clue in, Save says "Write something" at a field that they can't type in. I saw that one after a deal by hand.

### For the owner to decide
None breaks a rule in README.md or NOTES.md, but each could hurt someone, and I saw each happen.
1. **A member who has opened their envelope can't say "I already know this story",** and an organizer can't mark them. Reading the clue is a likely time to recognize a story. This is NOTES.md's open question.
2. **A small branch is dealt in every time.** With eight relatives in North and one in South, eight two-clue riddles gave her eight turns and the others one each. SPEC.md asks for both mixed branches and fewest teams first, and here branches always win.
3. **Some different answers match,** and a match opens the story for good: "3,5" and "35", "-5" and "5", "£5" and "$5", "B♭" and "B♯". "1½" doesn't match "1 1/2", though an organizer can accept it.
4. **The whole team can still be shown a clue or the answer.** Ann typed her clue as an answer, and Bo read it with his envelope sealed. The hints "It had the beard", for the clue "It had a beard", and "The answer is a goat" were both saved.
5. **Someone who is removed isn't offered under "Who already knows this story?"** So they can't be marked until they've been let back in.
6. **Bo can call himself "аnn",** with a Cyrillic first letter, in a family that has an "ann".
7. **A second organizer can remove the first,** who is then locked out.
8. **A photo goes to the family with whatever the camera saved in it,** such as the place.

### What I tried
- **The built server,** with 200 relatives, 200 five-clue riddles and stories of the greatest length. All were due at once, and I killed it as it dealt them. Each was dealt, within six seconds in all, and no mail had a clue or came twice. A full mailbox and a bad address didn't stop the others' mail. "I already know this story" took 9 ms, and the whole book 24 ms.
- **Races and repeats there:** 40 rounds of five members stepping aside at once, against an opening and a Pass on; one request sent again after a kill; twelve wrong answers at once, of which three counted; and a stranger and an outsider asking for a riddle.
- **The page, in scenes:** stepping aside with double clicks, a slow or dead network, and a Pass on or a new deal under the question; held riddles across a change of zone; the years 1 and 9999; two organizers editing at once; reloads; text over the limits; expired and repeated invitations; and a 10 MB photo across a restart.
- **Matching,** on about 50 pairs of answers, in many scripts.
