# How Sure Are You

This is a web app for quizzes where students say how confident they are of every answer, so that firmly held mistakes stand apart from honest guesses.

A teacher writes multiple-choice questions, and sets the points won or lost when guessing, fairly sure or certain. When the teacher closes the quiz, each student gets a score and a chart of how often they were right at each level. The teacher gets the questions, with the most students certain and wrong first. Each class also has a gradebook, which adds its quizzes up to a term mark. NOTES.md has the detailed rules.

## A first quiz

You need Stet, and Node 22.15 or later. Start the server from this folder, and leave it running:

    ADMIN_EMAIL=you@example.com ADMIN_PASSWORD=choose-a-long-one stet run

1. Open http://127.0.0.1:8080, and sign in with that address and password. You're an admin, so you can teach.
2. Press **New class**, call it `Science`, and press **Start class**. Note the code that students join with.
3. Press **New quiz**, call it `Planets`, and press **Start writing**.
4. Press **Add a question**. Ask `Which planet is hottest?`, with `Mercury` as choice A and `Venus` as choice B. Pick the round button beside Venus, and press **Save question**.
5. Press **Open quiz**, and then **Open it**.
6. Now be a student. Open the same address in a private window, and press **Create an account**. Enter `ann@example.com`, the name `Ann` and a long password, and press **Join**. The server prints her mail in your terminal. Enter the code from it, and press **Join** again.
7. Enter the class's code, and press **Join class**. Open **Planets**, and pick **Mercury** and then **Certain**. The answer is saved at once.
8. Back in the teacher's window, press **Close quiz**, and then **Close it**.

Ann's window now shows her score, which is **−6 out of 3**, since being certain and wrong costs 6 points on the usual scale. The teacher's shows the question with 1 student certain and wrong.

Over a term, the class's **Gradebook** has the term marks, the number of quizzes to drop and a spreadsheet, and it can be printed. A cell leads to a student's paper, where you can excuse them. A quiz's **More** menu labels it as practice or as never dropped. Under **People**, an admin makes others teachers, and admins can demote or disable each other. The server also starts without those two settings, but nobody can teach until there's an admin.

## Limits that teachers should know

**A drop that would lower a student's mark isn't taken,** even when there are plenty of quizzes to drop. That can only happen beside a quiz that's never dropped. With one drop, three weeks of 5 out of 6, and 9 out of 30 on a quiz that's never dropped, nothing is dropped and the mark is 50.0. Dropping a week would have left 45.2. So a mark can be higher than a syllabus that always drops one would give.

**Closing a quiz gives away the answers to any copy of it.** Before you open or close one, you're warned of your own quizzes that share a question with it. The warning only finds a question that has the same text and the same choices, in any order. It ignores space at either end, the kind of space or line ending, zero-width characters and the like, and how an accent is stored. **Any other difference counts, and there's then no warning.** That includes a capital letter, a second space, a line break in place of a space, and a space at the end of any line but the last.

**Nobody inherits a class.** A teacher who is disabled, or is made a student, loses their classes until an admin restores them under People. An admin can't close their quizzes, so one that's left open isn't scored. Have a teacher close their open quizzes before they leave.

**A printed gradebook has every quiz, but only the students that the screen lists.** It follows the search and the order, and a class of over 200 prints one page of 200 at a time.

## What's proved and what's tested

These two commands check everything below. The tests also need Chromium and Python 3.

    stet prove --thorough
    stet test --thorough --scripts

**The promises in SPEC.md are proved of the server:**

- No answer or confidence changes after the quiz closes, whatever an old screen sends.
- Only the class's teacher can read a key until the quiz closes. Until then it makes no difference to what anyone else is sent when they load that quiz, a scored paper of it or their first screen, or save an answer.
- Each answer earns exactly the gain or the loss for its confidence, a blank earns zero, and a score is their sum.
- Once a quiz has closed, each student of the class gets their own score, and the right counts for their chart.
- The teacher's report has each question once, with the right counts, and with the most students certain and wrong first.

**These are proved too:**

- A student can always answer their class's open quiz, and nobody answers for them. Only its teacher changes a class, its quizzes, keys or excuses.
- A quiz is a draft, then open, then closed. Its questions and points are fixed once it opens, and a key that's corrected after the close says so. A quiz that has answers is never deleted.
- Answers, questions, points, corrections, labels, excuses and drops are saved as they were sent, except that choices are trimmed and blank ones are left out.
- The gradebook and each student's term have the right cells and mark, and the drops that leave the highest mark. Scoring more or dropping more never lowers a mark.
- The warning names just the teacher's own quizzes whose key is at stake.
- Only a student and their teacher can look up that student's answers, results, excuses or term, and the teacher gets no answer before the close. A class's or a report's email addresses go only to its teacher, though an admin sees everyone's under People.
- On the page, a chart never calls "Certain" too modest.

The proofs take Stet's store, its sign-in and its sending of replies on trust, and say nothing of timing or of a call that panics. That only an admin sets someone else's name isn't proved, but is checked on every change. Data that an earlier release saved is only checked, for a key and an id to each question. It's proved that a quiz's choices are numbered from 1 as it opens, which hides how they were edited, but that doesn't cover a quiz that was opened before this rule came in.

**These are only tested:**

- That joining takes the class's current code, that only an admin makes someone a teacher, and, for most calls, that a former teacher is refused. The proofs go by who is on record as a class's teacher or student.
- That no other reply or refusal hints at a key, a draft, an address, an excuse, a term mark or someone's answer.
- That a change leaves everything else alone, which is proved for only some. For example, nothing proves that adding, moving or removing a question keeps the others, or that a rename keeps the drops, the labels or the time of closing.
- That a valid request is accepted, and that a list has nothing twice, each of which is also proved for only some. A teacher's requests for the report and the gradebook aren't among those.
- That the search for the best drops ends.
- Which choices count as blank or as the same, which differences the warning ignores, and which reason is given when a quiz has several for not counting.
- All the rest of the page, including what each form sends, the addresses beside the names, the charts and their other verdicts, the average and the spreadsheets. Printing and high-contrast themes are tried only in Chromium, and the themes only by its emulation of them.
- Lost replies, races, crashes, and what an old screen shows.

The tests also compare generated lessons and terms with plain models. The scripts in test/ run the built server with the largest quiz, and with a term of 150 students and 40 quizzes.

## Finding your way

- src/state.stet has the saved data and its rules, and src/access.stet says who may see and do what. src/quiz_view.stet leads to the code for each stage of a quiz.
- share/scoring.stet turns answers into points. src/cells.stet says what a cell of the gradebook holds, src/terms.stet builds a student's row, and src/term_marks.stet chooses the drops and works out the mark.
- Each claim is at the top of the function that it's about. src/expected.stet, src/privacy.stet and src/proofs/ are only for proofs, and `stet prove` keeps its longer searches in proofs/found/.
- site/src/ is the page, with the teacher's views in teacher/ and the student's in student/. `stet run --watch` serves it at http://127.0.0.1:8081, and follows your edits.
- Each .tests file is beside the code that it tests. AGENTS.md lists the helpers that they share, and the names that the code uses.

The page uses Stet's look, data table, sortable list, dialogs, menus, tabs, toasts and icons. Stet has no part for charts, so those are drawn here. The confirmation to open or close a quiz is an AlertDialog, since `dialog.confirm` can't show a list that changes. The gradebook is a data table in pages of 200, since the table's endless list cuts long names and addresses short. The page leaves out the combobox, since its longest list to pick from is one teacher's classes, and tooltips, since what needs explaining is written where a phone shows it too.

## Putting it online
Stet's pages are experimental, and `stet doc KNOWN.pages` lists their known bugs.

For a hosting service, run `stet release --verify --target x86_64-linux-gnu` and then `stet deploy docker`, which adds a Dockerfile and out/backup. Ship everything in out/, and give it these settings. `stet doc DEPLOY BACKUPS` has the rest.
- HOST=0.0.0.0 serves other machines, and PORT is 8080 by default. HOSTS lists the names that people call it by, separated by commas, such as notes.example.com or a router's nas.lan or nas.fritz.box. The server refuses any other, apart from an address or a local name such as localhost.
- STET_BEHIND_PROXY=https says that a proxy in front of it handles TLS. With no proxy, as on a local network, set it to `none`. Passwords and cookies then travel unencrypted.
- DATA is the folder that it saves in, which has to be on a disk that lasts. After the first start, set DATA_THERE=1, so that it won't start empty if that disk is missing. Back it up with `out/backup --from FOLDER --to NEW_FOLDER`, and never with cp. Do that before you upgrade, since an older release may refuse the data afterward.
- ADMIN_EMAIL and ADMIN_PASSWORD add an admin whenever the server starts with an address that has no account yet. Any other admins stay, and can still sign in until someone disables them under People. Use an address that's yours, since its mail can reset the password.
- SMTP is the mail relay's HOST:PORT, and SMTP_LOGIN is user:password@HOST if it needs a login. MAIL_FROM is the sender's address, and SITE_URL is where a mail's links lead.
