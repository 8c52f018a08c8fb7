# Reviews

## 2027-01-08, at 3574bd9 (after "Never dropped")

**No bug found.**

### What was tried

All of it was on the built server, with the page in Chromium.

- **Marks:** the ticket's class with 1 to 3 drops, and 210 students with 40 quizzes, of which 0, 1 or 36 were labelled. Each student's drops matched trying every choice. That gradebook took under 0.1 s on the server, and under 3 s to show.
- **The gradebook:** negative marks, sorting, searching, its second page, bad values in its address, the sign that there's more to the right, a phone's width, and a spreadsheet of odd names and titles.
- **Answering:** quick changes on a slow network, the keyboard, a minute offline, a close while offline, and a removal in mid-quiz. 150 students answered 100 questions at once, with 25 pages following.
- **Races and restarts:** 60 students raced a close, and the server was then killed. Just the accepted answers counted. Data from the release before 7b1971d opened, and no quiz in it had a label.
- **Strangers:** a visitor, an outsider, a classmate and another admin were each refused 12 of the teacher's calls. Back showed nothing after signing out.
- **Writing:** removing the marked choice, two editors, a reload, double clicks, Escape again and again, bad points, and correcting a key and changing it back.
- **Charts:** nine sets of points, with ties, zeros and some out of order. "Certain" was never too modest.

### For the owner to decide

README.md or NOTES.md names each of these, so none counts as a bug. Each was seen, and could hurt someone. The worst is first.

1. **A student can lose fewer quizzes than the ticket says, even when there are plenty to drop.** This is the open question in NOTES.md, which only gives a case of too few quizzes. With one drop, three weeks of 5 out of 6, and 9 out of 30 on a labelled exam, nothing is dropped and the mark is 50.0. By the ticket a week would go, leaving 45.2. The program's answer is never the lower one, but a teacher who works out marks by the syllabus will get different ones.
2. **One unseen space silences the warning about a shared key.** A closed quiz asks "Why 0?". A draft that asks it with the same choices is warned of, but not if its text ends in a space or a line break, as pasted text often does. The teacher then opens a quiz whose key is already out.
3. **Anyone who has a class's code can read all of its closed keys.** A student of another class joined, and was sent a closed quiz's key at once. So a second account is enough to get the answers to a copy that's still open elsewhere. The teacher sees only a new name in the class's list.
4. **An open quiz is stranded if its teacher is disabled.** Students can still answer it, but get no score, and an admin is refused when they try to close it. The only way out is to restore that teacher.
5. **Old data can let a student off a quiz that they missed.** Before there was a gradebook, Bo scored 6 of 6, missed a second quiz out of 6, and was removed and rejoined. After the upgrade that quiz says "Joined later", so he has 100.0 where the same history today gives 50.0. The teacher has no way to make it count.
6. **A quiz that was opened before 7b1971d still sends its editor's ids.** Its choices came as 0, 1 and 380634304823530, which shows that the last was added later. That only matters if such a quiz is still open.
