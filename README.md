# How Sure Are You

A quiz where students say how confident they are of every answer, so that firmly held mistakes stand apart from honest guesses.

A teacher writes multiple-choice questions, and sets the points won or lost when guessing, fairly sure or certain. When the teacher closes the quiz, each student gets a score and a chart of how often they were right at each level. The teacher gets the questions, with the most students certain and wrong first. NOTES.md has the rules.

## Starting it

It's written in Stet, and its tests and `stet run --watch` need Node 22.15 or later.

    ADMIN_EMAIL=you@example.com ADMIN_PASSWORD=choose-a-long-one stet run --watch

1. Open http://127.0.0.1:8081, and sign in as that admin. An admin can teach, and makes others teachers under People. Admins can also demote or disable each other.
2. Start a class, and give your students its code or its link.
3. Students create their own accounts, with a code that's mailed to them. `stet run` prints that mail.
4. Write a quiz, open it, and close it when they've finished.

The server starts without those settings too, but nobody can teach until there's an admin.

## What's proved and what's tested

    stet prove --thorough
    stet test --thorough --scripts

The proofs take Stet's store and its sign-in on trust.

**Proved of every change that the server can make** (src/rules.stet):

- An answer or its confidence changes only while the quiz is open, and only by that student, who has to be in the class.
- A quiz never goes back a stage, and its questions and points are fixed once it opens.
- A quiz that someone has answered is never deleted.
- Only a class's teacher changes the class, its quizzes or their keys, or removes a student.

**Proved of reading** (src/access.stet):

- Only the class's teacher can read a saved key until the quiz closes, and after that only they and its students.
- Only its student can read a saved answer until the quiz closes, and after that only they and the teacher.

That no reply or refusal hints at a key or a classmate's answer in some other way is only tested. So is who sees drafts, questions, class lists and progress.

**Proved of the arithmetic** (share/scoring.stet, src/results.stet, src/ranking.stet, src/reports.stet):

- An answer earns exactly the gain or the loss for its confidence, a blank earns zero, and the score that a student is sent is their sum.
- A question's count of students who were certain and wrong is right for the answers that it's given, and the report is in the order of those counts.

Fetching the right answers, keys and points for those sums is only tested.

**Checked at every change, but not proved:** every question has a key, and a right answer that's changed after the close is marked as corrected.

**Only tested:** everything on the page, including the charts and the advice on when each level pays; that an answer is saved as it was given; and old screens, lost replies, races and crashes. test/largest_quiz.py has 30 students take the largest quiz at once, on the built server.

## Finding your way

- src/state.stet has the saved data and its rules, and src/access.stet says who may see and do what. src/quiz_view.stet leads to the code for each stage of a quiz.
- share/scoring.stet turns answers into points.
- site/src/ is the page, with the teacher's views in teacher/ and the student's in student/.
- Each .tests file is beside the code that it tests, and src/school.tests has the class that they share.

The page uses Stet's look, data table, sortable list, dialogs, menus, tabs, toasts and icons. Stet has no part for charts, so those are drawn here. It leaves out the combobox, since its longest list to pick from is one teacher's classes, and tooltips, since what needs explaining is written where a phone shows it too.

## Putting it online
Stet's pages are experimental, and `stet doc KNOWN.pages` lists their known bugs.

For a hosting service, run `stet release --verify --target x86_64-linux-gnu` and then `stet deploy docker`, which adds a Dockerfile and out/backup. Ship everything in out/, and give it these settings. `stet doc DEPLOY BACKUPS` has the rest.
- HOST=0.0.0.0 serves other machines, and PORT is 8080 by default. HOSTS lists the names that people call it by, separated by commas, such as notes.example.com or a router's nas.lan or nas.fritz.box. The server refuses any other, apart from an address or a local name such as localhost.
- STET_BEHIND_PROXY=https says that a proxy in front of it handles TLS. With no proxy, as on a local network, set it to `none`. Passwords and cookies then travel unencrypted.
- DATA is the folder that it saves in, which has to be on a disk that lasts. After the first start, set DATA_THERE=1, so that it won't start empty if that disk is missing. Back it up with `out/backup --from FOLDER --to NEW_FOLDER`, and never with cp.
- ADMIN_EMAIL and ADMIN_PASSWORD add an admin. Use an address that's yours, since its mail can reset the password. If no admin can sign in, a new address adds another.
- SMTP is the mail relay's HOST:PORT, and SMTP_LOGIN is user:password@HOST if it needs a login. MAIL_FROM is the sender's address, and SITE_URL is where a mail's links lead.
