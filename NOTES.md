# Notes

## Rules that must always hold

Who may see and do what:

- A visitor can only sign in or create an account, and an account that they create is a student's.
- A student joins a class with its code. They see its open and closed quizzes, and their own answers and scores. They never see a draft, or another student's answers or score.
- Only a class's teacher changes it, its quizzes, their keys and labels, its drops or its excuses. They see their students' answers once a quiz has closed, and until then only how many each has given. In anyone else's class they're a stranger, or a student if they join it.
- Nobody sees a student's email address but that student, an admin, and the teacher of a class that they're in or have answered in.
- Nobody sees a student's term mark or excuses but that student and the class's teacher.
- A teacher is warned of every shared question in their own quizzes, and a warning tells nobody anything about a quiz that they don't teach.
- An admin says who is a teacher, and can teach too. Being an admin shows them nobody's class, key or answers.

Quizzes:

- Nobody's answer or confidence changes after the quiz closes, even from an old screen.
- Nobody answers for someone else, or in a class that they aren't in.
- No student sees a key or its explanation before the quiz closes, or is sent anything that hints at one.
- A quiz is a draft, then open, then closed, and never opens again.
- A quiz's questions and points don't change once it has opened, and its keys don't change while it's open.
- A question's right answer is never changed after the close without students being shown that it was.
- A quiz that someone has answered is never deleted, and nor is a class that has students or quizzes.

Scores:

- A right answer earns exactly the gain for its confidence, and a wrong one costs exactly the loss. A blank earns zero, and a score is the sum of what the answers earned.
- The teacher's report has every question, with the most students certain and wrong first.
- A chart never calls "Certain" too modest.

The term:

- Scoring more on a quiz, or dropping more quizzes, never lowers a student's term mark.
- A quiz that's labelled "Never dropped" is dropped for nobody. In a class with no such quiz, each student loses as many as the class drops, short of their last one.
- An excuse, a drop or a label never changes an answer, a quiz's score or a figure in its report.
- Removing a student erases nothing of their row in the gradebook, which is back if they rejoin.

## Other rules

Classes:

- A student who joins late sees the class's closed quizzes too, with their keys. A removed student loses sight of the class, and their answers stay in its reports. They can join again unless the teacher changes the code. Students keep their results if their teacher loses the class.
- A teacher can change their own name, but a student's is fixed, since reports go by it.
- A teacher sees their students' addresses on a report's Students tab, in the gradebook and in both spreadsheets, where namesakes are in order of address. The class's list hides them until the teacher asks, each time that it's opened. A removed student's address stays only in the reports that list them. The form for joining a class says that its teacher will see the address.

Writing a quiz:

- A quiz has up to 100 questions, and needs one to open. A question has 2 to 6 different choices, and exactly one is right. Two choices are the same if they differ only in the ways that README.md says a warning ignores.
- Questions, choices and explanations keep their spacing and their lines, and Enter starts a new line in each. A choice is trimmed at its ends, and has up to 300 characters.
- When a teacher is adding or editing a question, or correcting a key, Escape or a stray click never discards changes without asking. Escape closes at once if nothing has changed, and Cancel always does.
- A gain or a loss is a whole number from 0 to 100. A new quiz has +1/0 for guessing, +2/−2 for fairly sure and +3/−6 for certain.
- Points are out of order if a more confident level pays best at lower chances than a less confident one, leaving aside any that never pays best at a whole percent. They're accepted and scored by. The teacher is warned as they type them and on the draft, and that quiz's charts have no verdicts, boxes or note about boxes.
- A quiz has two labels, "Practice" and "Never dropped". Its teacher may set or take off either at any stage, its students see them, and a copy starts with its original's. A quiz that has both shows only "Practice".
- The confirmation to open a quiz names each of that teacher's closed quizzes that shares a question with it, and the one to close it names each of their other open ones. Each comes with its class, and how many of this quiz's questions it shares. The teacher may go ahead once that list has loaded.

Answers and results:

- There's nothing to hand in. An answer is saved as soon as it has both a choice and a confidence, and a choice alone is a blank. The last one saved counts, from whichever device.
- Questions that tie in the report are ordered by how many were fairly sure and wrong, and then as in the quiz.
- A student who answered nothing is listed in the report with a score of zero, but is left out of the average and of each question's counts.
- A teacher may correct a closed quiz's key at any time. Scores and term marks follow, and nobody is shown what the right answer was before.
- A chart calls a level too sure, well judged or too modest by whether its share of right answers is below, in or above the range where that level pays best. It's never too sure or too modest unless another level or blanks would have earned more. It takes three answers at that level to say so, and says nothing of a level that always or never pays best.

The gradebook:

- Each class has one for its teacher, on a screen apart from the class's code. It has a row for each student in the class, and a column for each closed quiz, in order of closing. It shows that it has more columns to the right, for as long as it does.
- A cell says the first of these that applies: "Excused", the student's score if they answered anything, "Joined later" if the quiz closed before they first joined, or "Missed". So a quiz that closed while they were removed is missed. Where older data lacks a first join, it's the earliest on record. The student's list of quizzes has the same words in place of a score. Their page for that quiz has them above the score, and adds for "Excused" and "Joined later" that the quiz isn't in their term mark.
- A teacher may excuse a student from a closed quiz whatever they answered, and undo that. The student has to be in the class for either.
- A quiz doesn't count for a student if they're excused, it's practice, its top score is 0, or they joined later, even if it's never dropped. Their term gives the first of those reasons. Any other quiz counts, and a missed one counts as 0.
- The term mark is the sum of the scores that count and aren't dropped, as a percentage of the sum of those quizzes' top scores. It has one decimal place, with halves rounded away from zero, and may be negative. If nothing counts, there's no mark.
- A class drops 0 to 3 quizzes, and 0 at first. Each student loses up to that many of the quizzes that count for them and may be dropped, and always keeps one that counts. They lose those that leave the highest mark before rounding, and in a tie as many as possible, with the older first.
- A student's class shows their own term mark, with its points and "out of". It names the quizzes that were dropped, those that don't count, and those that count and are never dropped. If a drop went unused because it would lower the mark, it says so.
- A row's counts of certain, and of certain and wrong, are over all closed quizzes, whether they count or not. The teacher can sort by those and by the mark, and a name leads to that student's chart.
- The spreadsheet's rows are in the order of a report's, however the screen is sorted. Its columns are Student, Email, one for each quiz, Points, Out of, Term mark, Certain, Certain and wrong, and Dropped. A quiz is headed as "Myths (12)", "Myths (12, practice)" or "Myths (12, never dropped)". Dropped has the titles, oldest first, with a semicolon and a space between them.

On paper and in high contrast:

- On paper, a long name or address wraps, so that no table loses a column. The gradebook's columns go in tables of eight, one below another, or of five if a title has over 40 characters or a word of over 9. Each has the names and addresses, and its headings are whole and on every sheet.
- In a high-contrast theme, every cue, such as a fill, an edge or a bar, can still be read. A pick is filled, and the keyboard's focus is a ring around it. A report's bars are solid for certain, striped for fairly sure and hollow for guessing.
