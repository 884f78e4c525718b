# Reviews

## 2027-01-09, of 6f5e6a7
One small bug. I found no way to read another's clue, be dealt a known riddle or lose saved data.

### The bug: an edit can't be saved if its riddle is dealt while the form is open
- **Input:** riddle 1 has two clues and today's day. At 8:50 an organizer opens Edit, rewrites the story and changes a word of clue 1. The countdown deals it at 9:00, and at 9:05 they press "Save riddle".
- **Right answer:** the clue's change is refused, and they can still save the story. NOTES.md says that a riddle's "story, question and answers can be edited at any stage".
- **What it did:** every press is refused with "The clues can't change while a team holds them." Clue 1 is now read-only and still has their wording, so they can't put it back, and the form shows a clue that nobody holds. Cancel throws the new story away. A reload brings it back, but nothing says to try that.
- **If they had pressed "Add a clue" instead,** its Remove button has gone, and a reload only quotes their story in a notice. If they hadn't yet filled that clue in, Save says "Write something" at a field that they can't type in. I saw that one after a deal by hand.

### For the owner to decide
None breaks a rule in README.md or NOTES.md, but each could hurt someone, and I saw each happen.
1. **A member who has opened their envelope can't say "I already know this story",** and an organizer can't mark them. Reading the clue is a likely time to recognize a story. This is NOTES.md's open question.
2. **A small branch is dealt in every time.** With eight relatives in North and one in South, eight two-clue riddles gave her eight turns and the others one each. SPEC.md asks for both mixed branches and fewest teams first, and here branches always win.
3. **Some different answers match,** and a match opens the story for good: "3,5" and "35", "-5" and "5", "£5" and "$5", "B♭" and "B♯". "1½" doesn't match "1 1/2", though an organizer can accept it.
4. **The whole team can still be shown a clue or the answer.** Ann typed her clue as an answer, and Bo read it with his envelope sealed. The hints "It had the beard", for the clue "It had a beard", and "The answer is a goat" were both saved.
5. **Someone who is removed isn't offered under "Who already knows this story?"** So they can't be marked until they've been let back in.
6. **Bo can call himself "аnn",** with a Cyrillic first letter, in a family that has an "ann".
7. **A second organizer can remove the first,** who is then locked out.
8. **A photo goes to the family with whatever the camera saved in it,** such as the place.

### What I tried
- **The built server,** with 200 relatives, 200 five-clue riddles and stories of the greatest length. All were due at once, and I killed it as it dealt them. Each was dealt, within six seconds in all, and no mail had a clue or came twice. A full mailbox and a bad address didn't stop the others' mail. "I already know this story" took 9 ms, and the whole book 24 ms.
- **Races and repeats there:** 40 rounds of five members stepping aside at once, against an opening and a Pass on; one request sent again after a kill; twelve wrong answers at once, of which three counted; and a stranger and an outsider asking for a riddle.
- **The page, in scenes:** stepping aside with double clicks, a slow or dead network, and a Pass on or a new deal under the question; held riddles across a change of zone; the years 1 and 9999; two organizers editing at once; reloads; text over the limits; expired and repeated invitations; and a 10 MB photo across a restart.
- **Matching,** on about 50 pairs of answers, in many scripts.

## 2027-01-09, a second review, of 8d0a877
Two bugs, both on a poor connection. The code is the same as in the review above, so its bug is still there.

### Bug 1: a riddle is dealt to someone who was just marked as knowing it, if the connection drops for over 30 seconds
- **Input:** Deal offers riddle 1 to Ann and Bo. The organizer's connection drops, and they mark Bo under "Who already knows this story?", where his name appears at once. After 15 seconds, with it still there, they press "Deal this riddle". The connection comes back 20 seconds later.
- **Right answer:** Bo isn't dealt it. NOTES.md says that "a mark counts from when it's made, even if Deal is pressed before it has been saved", and rule 6 that nobody is dealt a riddle that they're marked as knowing. After an outage of 25 seconds, the mark is saved and the deal is refused.
- **What it did:** the mark was lost and the deal went through. Bo got an envelope and its mail, and isn't marked. The page says "The server can't be reached. Please try again.", which doesn't say that it's about the mark. Marking him again is refused, since he's on the team, and once he opens his envelope it can't be undone.
- **The same happens** if the server is down for those 35 seconds, and with "Pass on", which gave the envelope to the relative who had just been marked. I saw Deal do it in scenes and in Chromium on the built server, and Pass on in a scene.

### Bug 2: a photo is overwritten by one that was chosen before it
- **Input:** on an uplink of 2 Mbit/s, an organizer chooses a 4 MB photo for a riddle. Two seconds later, they press "Replace the photo" again and choose a small one.
- **Right answer:** the story keeps the photo that was chosen last.
- **What it did:** the second photo was saved and shown. Some 15 seconds later the first finished uploading and took its place, with no message, so the book would get the one that they had replaced. Until then the first is listed with a Cancel button, but nothing says that it will win. I saw this in Chromium on the built server.

### For the owner to decide
These are besides the eight above. None breaks a rule in README.md or NOTES.md, and I saw each happen.
1. **"Print the book" doesn't wait for its photos.** With 100 stories, each with a 4 MB photo, on a 10 Mbit/s line, I pressed it after 30 seconds. Printing began with 9 of them loaded, and no warning. Thumbnails are the whole photo too, so the first screen took 13 MB, and the book's contents 50 MB before any scrolling.
2. **A reload can empty a new riddle's form.** That's if a clue was removed, as it is for any riddle of two, or an other answer was typed. All the text is then quoted in one notice, to be copied back field by field. Otherwise it's put back.
3. **One Backspace too many takes a mark off.** In the empty field under "Who already knows this story?", it unmarks the last person and saves that at once, without asking.
4. **A newcomer who is waiting can't be marked as knowing a story.** They can be dealt in as soon as they're let in, and have had no turns. "Let in" also starts with the first branch chosen, so one press puts them in it.
5. **One clue can contain another.** "It had a beard." was saved beside "It had a beard. It ate the veil.", so two members would read it. A question or a hint with those words is refused.
6. **A relative who is given the address /write gets the whole form,** and is only refused when they save.
7. **A photo that's cut short is accepted,** and replaces a good one. I sent the first 40 bytes of a PNG.

### What I tried
I looked mostly at a real browser, long outages, photos and running the server, which the review above did less of.
- **Chromium on the built server:** a book of 100 stories with photos, on a fast line and a slow one; printing it in dark mode, with a story that runs over five pages; leaving or reloading during an upload; Back after signing out; and the old zone name Asia/Calcutta.
- **Scenes:** outages of 10 to 55 seconds between a mark and a deal; a new riddle and an answer sent again after their replies were lost; a relative signing in after an organizer who had a riddle half written; a riddle deleted or edited under an open form; an invited relative who asks to join or to reset a password; one address in other capitals; and addresses of screens that don't exist.
- **Running it:** a second server on one data folder, and a data file cut short, both of which it refused; a folder reached through a link; ADMIN_EMAIL changed to a new address and to a relative's; and empty, oversized and disguised photos.
- **Not tried:** backing up and restoring. `stet release` passed, but this toolchain lacks the extra tools that `stet deploy` and `--verify` need.
