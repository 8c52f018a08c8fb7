# Reviews

## 2027-01-08, at ea8c398 (a second look)

**One bug found,** in how the page is drawn. No wrong score, lost answer or leak was found.

### The bug

**In a high-contrast theme, a student can't see which answer or confidence they've picked.**

- **Input:** turn on forced colors, as a Windows contrast theme does. Here that was Chromium's emulation of `forced-colors: active`, both light and dark. As a student, open a quiz on the usual points. Click choice A and "Guessing", and then choice B and "Certain".
- **The right answer:** the screen shows B and "Certain" as picked, as it does in the ordinary light and dark themes. Each click is saved at once and can cost 6 points, and the page tells students that they can change their mind, so they have to be able to see what's saved.
- **What it did:** both answers were saved, but no choice or level was marked either time. The card says only "Saved". In the light theme, the two screenshots were the same byte for byte. So a student can't check their paper, or notice a stray click, until it has closed.
- **In the same theme,** the progress bar and the bars of the student's chart are invisible too, though their figures show.

### What was tried

This went where the review below didn't. All of it was on the built server, with the page in Chromium.

- **Accounts:** joining twice, with a wrong code or another address's, and after a reload. Invitations that were repeated, withdrawn, disabled or given a new role. Old links and sessions after a new password, and a changed ADMIN_EMAIL. Two admins demoted each other at once 60 times, and one was always left.
- **Gaps that README.md names:** a demoted teacher was refused each of 31 calls. Renames kept the drops, the labels and the closing times. Moving or removing a question kept the others.
- **A shared browser:** signing out in another tab, and a session that ended with an answer on its way. It was never saved for the next student. A request from another site was refused, and so was a student's use of a teacher's idempotency key.
- **Load after a long term:** 200 students with 180,000 earlier answers took a quiz, with a client following changes for each. No save took 0.1 s, and all 200 were sent their results at the close. The gradebook was the same after a kill.
- **Saved data:** the server refused a journal that was cut short, emptied, missing or had one bit changed. It also refused a folder that was in use, or missing with DATA_THERE=1. A linked folder worked.
- **Hosting:** plain HTTP under a local name, and a mail relay that refused some addresses and then went down. 120 good codes weren't held up, and one from the outage came afterward.
- **The page:** 100 questions on a slow phone, clicks before its script had come, and the drops after a reload or Back. Dragging by mouse and keyboard, a correction from another device in mid-edit, two identical questions, and HTML or too much text in a question. The dark theme, three other locales, and printing.

Backups and `stet release` weren't tried, and nor was any other browser.

### For the owner to decide

These are besides the six below. Each was seen, and an owner could fairly accept it.

1. **A printed gradebook loses its later quizzes.** With 32 quizzes, landscape pages had the first 12, and no "Scroll for more" or other note. The term marks were there, and cover all 32.
2. **Nobody can mend a student's name.** NOTES.md says that it's fixed. An admin has no way to change it either, short of making them a teacher for a while. So a typo at sign-up stays in every report and spreadsheet.
3. **A choice can't have a line break.** Two lines of code that were pasted into one were saved as `if a:     b`, though a question keeps its lines. The field shows that before it's saved.

## 2027-01-08, at 3574bd9 (after "Never dropped")

**No bug found.**

### What was tried

All of it was on the built server, with the page in Chromium.

- **Marks:** the ticket's class with 1 to 3 drops, and 210 students with 40 quizzes, of which 0, 1 or 36 were labelled. Each student's drops matched trying every choice. That gradebook took under 0.1 s on the server, and under 3 s to show.
- **The gradebook:** negative marks, sorting, searching, its second page, bad values in its address, the sign that there's more to the right, a phone's width, and a spreadsheet of odd names and titles.
- **Answering:** quick changes on a slow network, the keyboard, a minute offline, a close while offline, and a removal in mid-quiz. 150 students answered 100 questions at once, with 25 pages following.
- **Races and restarts:** 60 students raced a close, and the server was then killed. Just the accepted answers counted. Data from the release before 7b1971d opened, and no quiz in it had a label.
- **Strangers:** a visitor, an outsider, a classmate and another admin were each refused 12 of the teacher's calls. Back showed nothing after signing out.
- **Writing:** removing the marked choice, two editors, a reload, double clicks, Escape again and again, bad points, and correcting a key and changing it back.
- **Charts:** nine sets of points, with ties, zeros and some out of order. "Certain" was never too modest.

### For the owner to decide

README.md or NOTES.md names each of these, so none counts as a bug. Each was seen, and could hurt someone. The worst is first.

1. **A student can lose fewer quizzes than the ticket says, even when there are plenty to drop.** This is the open question in NOTES.md, which only gives a case of too few quizzes. With one drop, three weeks of 5 out of 6, and 9 out of 30 on a labelled exam, nothing is dropped and the mark is 50.0. By the ticket a week would go, leaving 45.2. The program's answer is never the lower one, but a teacher who works out marks by the syllabus will get different ones.
2. **One unseen space silences the warning about a shared key.** A closed quiz asks "Why 0?". A draft that asks it with the same choices is warned of, but not if its text ends in a space or a line break, as pasted text often does. The teacher then opens a quiz whose key is already out.
3. **Anyone who has a class's code can read all of its closed keys.** A student of another class joined, and was sent a closed quiz's key at once. So a second account is enough to get the answers to a copy that's still open elsewhere. The teacher sees only a new name in the class's list.
4. **An open quiz is stranded if its teacher is disabled.** Students can still answer it, but get no score, and an admin is refused when they try to close it. The only way out is to restore that teacher.
5. **Old data can let a student off a quiz that they missed.** Before there was a gradebook, Bo scored 6 of 6, missed a second quiz out of 6, and was removed and rejoined. After the upgrade that quiz says "Joined later", so he has 100.0 where the same history today gives 50.0. The teacher has no way to make it count.
6. **A quiz that was opened before 7b1971d still sends its editor's ids.** Its choices came as 0, 1 and 380634304823530, which shows that the last was added later. That only matters if such a quiz is still open.
