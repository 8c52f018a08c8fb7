# How Sure Are You

A quiz where students say how confident they are of every answer, so that firmly held mistakes stand apart from honest guesses.

A teacher writes multiple-choice questions, and sets the points won or lost when guessing, fairly sure or certain. When the teacher closes the quiz, each student gets a score and a chart of how often they were right at each level. The teacher gets the questions, with the most students certain and wrong first. Each class has a gradebook, which adds its quizzes up to a term mark. NOTES.md has the rules.

## Starting it

It's written in Stet, and its tests and `stet run --watch` need Node 22.15 or later. The tests also need Chromium and Python 3.

    ADMIN_EMAIL=you@example.com ADMIN_PASSWORD=choose-a-long-one stet run --watch

1. Open http://127.0.0.1:8081, and sign in as that admin. An admin can teach, and makes others teachers under People. Admins can also demote or disable each other.
2. Start a class, and give your students its code or its link.
3. Students create their own accounts, with a code that's mailed to them. `stet run` prints that mail.
4. Write a quiz, open it, and close it when they've finished. You're warned first if the key of one of your quizzes would give away answers to another.
5. Open the class's Gradebook for the term marks, the drops and the spreadsheet. It prints with every quiz, for the students that the screen lists. A cell leads to a paper, where you can excuse that student. To mark a quiz as practice, or an exam as never dropped, use its More menu.

The server starts without those settings too, but nobody can teach until there's an admin.

**A drop that would lower a student's mark isn't taken,** even when there are plenty of quizzes to drop. That can only happen beside a quiz that's never dropped. With one drop, three weeks of 5 out of 6, and 9 out of 30 on such an exam, nothing is dropped and the mark is 50.0. Dropping a week would have left 45.2. So a mark can be higher than a syllabus that always drops one would give.

The warning about a key only finds a question that has the same text and the same choices, in any order. It ignores space at either end, the kind of space, zero-width characters and the like, and how an accent is stored. **Any other difference counts, and there's then no warning.** That includes a capital letter, a second space, a line break in place of a space, and a space at the end of any line but the last.

Before a teacher leaves, or is made a student, have them close their open quizzes. Nobody inherits a class, and an admin can't close its quizzes, so one that's left open isn't scored. Restoring the teacher under People restores their classes.

## What's proved and what's tested

    stet prove --thorough
    stet test --thorough --scripts

The proofs take Stet's store, its sign-in and its sending of replies on trust. They're about the server, except where it says otherwise, and say nothing of timing or of a call that panics.

They also go by who is on record as a class's teacher or its student. It's only tested that joining takes the class's current code, and that only an admin makes someone a teacher. For most calls, it's also only tested that a teacher who is made a student is refused.

**Proved of every change that the server can make** (src/rules.stet, src/state.stet):

- An answer or its confidence changes only while the quiz is open, and only by that student, who has to be in the class.
- A quiz starts as a draft, and never skips a stage or goes back one. Its questions and points are fixed once it opens.
- When a quiz opens, each question's choices are numbered in order, so their ids don't show students how it was edited. That doesn't cover a quiz that was opened before this rule came in.
- No key changes while its quiz is open. A right answer that's changed after the close is marked as corrected, and stays so.
- No change leaves a question without its own key.
- A quiz that someone has answered is never deleted, and nor is a class that has students or quizzes.
- Only a class's teacher changes the class, its quizzes or their keys, or removes a student. That includes the drops, the practice marks and the "Never dropped" labels.
- Only a quiz's teacher excuses anyone from it, once it has closed, or undoes that.
- When a student first joined is never forgotten or changed while their class exists.

**Proved of what's saved** (src/papers.stet, src/quizzes.stet, src/drafts.stet, src/corrections.stet, src/classes.stet, src/account.stet, src/excuses.stet, src/gradebook.stet):

- While a quiz is open, a student of the class can give any of a question's choices, or a blank. Anything else is refused. An answer is saved as it was given, and no other answer changes.
- A teacher can always close their open quiz, and it's then closed.
- Opening a quiz keeps its points, its questions and choices, which of those are right, and its explanations.
- A question that's added or edited is saved as it was sent, with exactly one right choice, the one that was marked. The exception is that its choices are trimmed and the blank ones dropped. Which choices count as blank is only tested.
- Editing a question leaves the other questions and their keys alone.
- New points, a new title or a new name are saved as they were sent.
- A correction saves the right choice and the explanation that were sent, and changes no other key. A key is marked as corrected only if its right answer has changed.
- A copy has the same questions, points, right choices, explanations, practice mark and "Never dropped" label, in the class that was asked for.
- A teacher can always set their class's drops, mark or unmark their quiz as practice or as never dropped, and excuse one of its students from it once it has closed. Each is saved as it was sent, and nothing else changes.
- Removing a student changes no answer and no excuse.

Unless it says so above, it isn't proved that a change leaves everything else alone. So nothing proves that adding, moving or removing a question keeps the others, or that a rename keeps a class's drops, a quiz's labels or the time that it closed. That each form sends what was typed in it is only tested.

**Proved of what's sent,** against the saved answers, keys and points (src/expected.stet, src/overlaps.stet, share/scoring.stet, src/term_marks.stet):

- A student of the class is never refused a quiz that has opened. They get their own saved answers while it's open, and their own results after, under their own name.
- In those results, each answer earns exactly the gain or the loss for its confidence, a blank earns zero, and the score is their sum. They say which keys were corrected, and have the same score or words as that student's cell in the gradebook.
- A report's list of students has everyone who is in the class or has answered, once each, with the right score and counts.
- The report has each question once, with the most certain and wrong first, and ties as NOTES.md says. Each question's counts of right, wrong and blank are over every student who answered any of the quiz, and so is its list of who was certain and wrong.
- The counts behind a student's chart and the class's are right at each level, and so is the count for each choice and confidence.
- A student's class lists just the quizzes that have opened. An open one has the number of questions that they've answered, and no score. A closed one has the same score or words as their cell in the gradebook.
- The warning before a quiz opens names just that teacher's closed quizzes that share a question with it, and the one before it closes names just their other open ones. Each has its title, its class and the number shared. Questions are compared with their unseen differences evened out. Which differences those are is only tested.
- The gradebook has just the class's students, and each closed quiz once, in order of closing. Each cell has the right score or words. It counts unless there's a reason for it not to, and the reason that's given is true.
- A student's chart for the term is over every closed quiz, whether that counts or not.
- A term mark is the sum of the scores that count over the sum of their top scores, rounded as NOTES.md says.
- A quiz that's labelled "Never dropped" is dropped for nobody. Nobody loses more quizzes than the class drops, or their last one that counts.
- Within those limits, the drops leave the highest mark before rounding. In a tie, as many as possible are dropped, and the older ones first.
- If none of a student's counting quizzes is labelled, they lose as many as the class drops, short of their last one. If one is labelled they may lose fewer, or none, when that leaves a higher mark.
- Scoring more on quizzes that count, or dropping more, never lowers a term mark, whichever quizzes are labelled (src/proofs/term_marks.stet).
- The term that a student is sent, and the one behind their name in the gradebook, follow those same rules.

Three things about those replies are only tested:

- Nothing is listed twice, where it doesn't say "once" above.
- The search for the best drops ends.
- A valid request is accepted, where it doesn't say so above. That includes a teacher's request for the report or the gradebook.

**Proved of what's hidden** (src/access.stet, src/privacy.stet, src/quiz_view.stet, src/overview.stet, src/addresses.stet, src/gradebook.stet, src/excuses.stet):

- Only the class's teacher can read a saved key until the quiz closes, and after that only they and its students. That goes quiz by quiz, so closing one still gives away the answers to any copy of it.
- Only its student can read a saved answer until the quiz closes, and after that only they and the teacher.
- Until the close, a key makes no difference to anyone else's reply or refusal when they load that quiz, ask for a marked paper of it, load their first screen or save an answer.
- Changing one answer for another makes no difference to the screen where the teacher watches an open quiz.
- Only a quiz's teacher gets its draft, its progress or its report. Only a class's teacher gets its code and its list of students.
- Only a class's teacher gets its gradebook, or can look up a student's term or excuse. A student's class shows only their own term.
- Only a student and their teacher get that student's results. Excusing them makes no difference to anyone else's reply or refusal when they load that quiz.
- Only a quiz's teacher gets its warning, which names only quizzes that they teach.
- Only its teacher can look up the email addresses for a class or a report. They get just those of the students that it lists, each under the right student. Putting them beside the names on the page is only tested. An admin sees everyone's address under People.

That no other reply or refusal hints at a key, a draft, an address, an excuse, a term mark or someone's answer is only tested. src/access.tests plays each scene in two worlds that differ in the secret, and compares every route. Each outsider asks for a marked paper and an excuse by every pair of quiz and account, and for a term by every pair of class and account.

**Proved of the page** (site/src/odds.stet): the verdict for "Certain" is never too modest, whatever the points and the counts.

**Checked as it runs, but not proved:** only an admin sets someone else's name. A new release also checks that each question that's already saved has a key and an id of its own.

**Only tested:**

- Everything else on the page, including the spreadsheets, the average, where a label is shown, the explanations of drops and the words above a score.
- That the page keeps a choice's lines, and which choices count as the same.
- Printing, and high-contrast themes. Both are tried only in Chromium, and the themes only by its emulation of forced colors.
- How the charts are drawn, their other verdicts, which points are out of order, and the advice on when each level pays.
- The gradebook's sorting, its two columns of certain answers, and its sign that there's more to the right.
- Old screens, lost replies, races and crashes.

src/quiz_view.tests compares generated lessons with a plain model. src/whole_term.tests does that for whole terms, and src/papers.tests for a student's presses on the page. On the built server, test/largest_quiz.py has 30 students take the largest quiz at once, and test/long_term.py checks the gradebook of 150 students and 40 quizzes, with and without labels. test/printed_gradebook.py prints one of that size, and reads its 6,000 cells back from the PDF. With forced colors, test/high_contrast.py measures the picks and the bars, and test/every_mark.py looks for any mark that has vanished from the main screens.

## Finding your way

- src/state.stet has the saved data and its rules, and src/access.stet says who may see and do what. src/quiz_view.stet leads to the code for each stage of a quiz.
- share/scoring.stet turns answers into points. src/terms.stet turns those into a student's row of the gradebook, and src/term_marks.stet chooses the drops and works out the mark.
- src/expected.stet, src/privacy.stet and src/proofs/ are only for proofs. `stet prove` keeps its longer searches in proofs/found/.
- site/src/ is the page, with the teacher's views in teacher/ and the student's in student/.
- Each .tests file is beside the code that it tests. src/school.tests has the class that they share, src/sample_term.tests has two terms of it, and src/unsaved.tests covers leaving a form without saving.

The page uses Stet's look, data table, sortable list, dialogs, menus, tabs, toasts and icons. Stet has no part for charts, so those are drawn here. The confirmation to open or close a quiz is an AlertDialog, since `dialog.confirm` can't show a list that changes. The gradebook is a data table in pages of 200, since the table's endless list cuts long names and addresses short. The page leaves out the combobox, since its longest list to pick from is one teacher's classes, and tooltips, since what needs explaining is written where a phone shows it too.

## Putting it online
Stet's pages are experimental, and `stet doc KNOWN.pages` lists their known bugs.

For a hosting service, run `stet release --verify --target x86_64-linux-gnu` and then `stet deploy docker`, which adds a Dockerfile and out/backup. Ship everything in out/, and give it these settings. `stet doc DEPLOY BACKUPS` has the rest.
- HOST=0.0.0.0 serves other machines, and PORT is 8080 by default. HOSTS lists the names that people call it by, separated by commas, such as notes.example.com or a router's nas.lan or nas.fritz.box. The server refuses any other, apart from an address or a local name such as localhost.
- STET_BEHIND_PROXY=https says that a proxy in front of it handles TLS. With no proxy, as on a local network, set it to `none`. Passwords and cookies then travel unencrypted.
- DATA is the folder that it saves in, which has to be on a disk that lasts. After the first start, set DATA_THERE=1, so that it won't start empty if that disk is missing. Back it up with `out/backup --from FOLDER --to NEW_FOLDER`, and never with cp. Do that before you upgrade, since a release from before the "Never dropped" label refuses the data afterward.
- ADMIN_EMAIL and ADMIN_PASSWORD add an admin. Use an address that's yours, since its mail can reset the password. If no admin can sign in, a new address adds another.
- SMTP is the mail relay's HOST:PORT, and SMTP_LOGIN is user:password@HOST if it needs a login. MAIL_FROM is the sender's address, and SITE_URL is where a mail's links lead.
