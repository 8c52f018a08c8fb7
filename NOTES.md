# Notes

## Rules that must always hold

Who may see and do what:

- A visitor can only sign in or create an account. Every new account is a student's.
- A student joins a class with its code. They see its open and closed quizzes, and their own answers and scores. They never see a draft, or another student's answers or score.
- A teacher starts classes, and writes, opens and closes their quizzes. They see their students' answers once a quiz has closed, and until then only how many each has given. In anyone else's class they're a stranger, or a student if they join it.
- Nobody sees a student's email address but that student, an admin, and the teacher of a class that they're in or have answered in.
- Nobody sees a student's term mark or excuses but that student and the class's teacher.
- A teacher is warned of every shared question in their own quizzes, and a warning tells nobody anything about a quiz that they don't teach.
- An admin says who is a teacher, and can teach too. Being an admin shows them nobody's class, key or answers.

Quizzes:

- Nobody's answer or confidence changes after the quiz closes, even from an old screen.
- Nobody answers for someone else, or in a class that they aren't in.
- No student sees a key or its explanation before the quiz closes, or is sent anything that hints at one.
- A quiz is a draft, then open, then closed, and never opens again.
- A quiz's questions and points don't change once it has opened, and its keys don't change while it's open.
- Only a class's teacher changes it, its quizzes or their keys.
- A question's right answer is never changed after the close without students being shown that it was.
- A quiz that someone has answered is never deleted, and nor is a class that has students or quizzes.

Scores:

- A right answer earns exactly the gain for its confidence, and a wrong one costs exactly the loss. A blank earns zero.
- A score is the sum of what the answers earned.
- The teacher's report has every question, with the most students certain and wrong first.
- A chart never calls "Certain" too modest.

The term:

- Scoring more on a quiz, or dropping more quizzes, never lowers a student's term mark.
- A quiz that's labelled "Never dropped" is dropped for nobody. In a class with no such quiz, each student loses as many as the class drops, short of their last one.
- An excuse, a drop, a practice mark or a "Never dropped" label never changes an answer, a quiz's score or a figure in its report, and only the class's teacher sets them.
- Removing a student erases nothing of their row in the gradebook, which is back if they rejoin.

## Other rules

- A question has 2 to 6 different choices, and exactly one is right. A quiz has up to 100 questions, and needs one to open.
- When a teacher is adding or editing a question, or correcting a key, Escape or a stray click never discards changes without asking. Escape closes at once if nothing has changed, and Cancel always does.
- Questions, choices and explanations keep their spacing and their lines, and Enter starts a new line in each. A choice is trimmed at its ends, and has up to 300 characters.
- Two choices are the same if they differ only by space at either end, the kind of space, a zero-width one or the like, or how an accent is stored. A line break inside one isn't a space, and is the same with Windows's line ending.
- When a quiz opens, each question's choices are numbered from 1, so that their ids don't show how it was edited.
- Two questions are shared if their text and their choices are the same by the rule for two choices, in any order of choices. Comparing them changes neither. The confirmation to open a quiz names each of that teacher's closed quizzes that shares a question with it, and the one to close it names each of their other open ones. Each comes with its class, and how many of this quiz's questions it shares. The teacher may go ahead once that list has loaded, and no results are held back.
- A gain or a loss is a whole number from 0 to 100. A new quiz has +1/0 for guessing, +2/−2 for fairly sure and +3/−6 for certain. A score can be below zero.
- There's nothing to hand in. An answer is saved as soon as it has both a choice and a confidence, and a choice alone is a blank. The last one saved counts, from whichever device.
- Questions that tie in the report are ordered by how many were fairly sure and wrong, and then as in the quiz.
- A removed student loses sight of the class, and their answers stay in its reports. They can join again unless the teacher changes the code.
- A teacher sees their students' email addresses on a report's Students tab, in the gradebook and in the spreadsheets of both, where namesakes are in order of address. The class's list hides them until the teacher asks, each time that it's opened. A removed student's address stays only in the reports that list them. The form for joining a class says that its teacher will see the address.
- A teacher who is made a student, or disabled, loses their classes until they're restored. Nobody inherits those, and their students keep their results.
- A teacher may correct a closed quiz's key at any time. Scores follow, and everyone is shown that the right answer was corrected, though not what it was before.
- A student who answered nothing is listed with a score of zero, but is left out of the average and of each question's counts.
- A chart calls a level too sure, well judged or too modest by whether its share of right answers is below, in or above the range where that level pays best. It's never too sure or too modest unless another level or blanks would have earned more. It takes three answers at that level to say so, and says nothing of a level that always or never pays best.
- Points are out of order if a more confident level pays best at lower chances than a less confident one, leaving aside any that never pays best at a whole percent. They're accepted and scored by. The teacher is warned as they type them and on the draft, and that quiz's charts have no verdicts, boxes or note about boxes.
- On paper, a long name or address wraps, so that no table loses a column.
- In a high-contrast theme, every mark and bar can still be read. A pick is filled, and the keyboard's focus is a ring around it. A report's bars are solid for certain, striped for fairly sure and hollow for guessing.
- A teacher can change their own name, but a student's is fixed, since reports go by it.
- A student who joins late sees the class's closed quizzes too, with their keys.

The gradebook:

- Each class has one for its teacher, on a screen apart from the class's code. It has a row for each student in the class, and a column for each closed quiz, in order of closing.
- A cell has the student's score, and leads to their marked paper. If they answered nothing, it says "Missed" and counts as 0, or "Joined later" if the quiz closed before they first joined, which doesn't count. So a quiz that closed while they were removed is missed.
- For a student who was removed before there was a gradebook, the first join is the earliest one on record. A quiz that they answered before that still has its score, and counts.
- On a student's marked paper, the teacher may excuse them from that quiz, whatever they answered, and undo that. They have to be in the class for either. The cell then says "Excused", and doesn't count.
- The teacher may mark a quiz as practice at any stage, or unmark it, and its students see that. A copy starts out marked as its original is. A practice quiz keeps its column and counts for nobody, and nor does one whose top score is 0.
- The teacher may label a quiz "Never dropped" at any stage, or take that off, and a copy starts out labelled as its original is. The label is shown wherever "Practice" would be, and a quiz that has both shows only practice. It doesn't make a quiz count, and a labelled quiz that's missed counts as 0.
- The term mark is the sum of the scores that count, as a percentage of the sum of those quizzes' top scores. It has one decimal place, with halves rounded away from zero, and may be negative. If nothing counts, there's no mark. It follows a corrected key.
- A class drops 0 to 3 quizzes, and 0 at first. Each student loses that many of their counting quizzes that aren't labelled "Never dropped", or all of those if there are too few, but always keeps one quiz that counts. Those that leave the highest mark before rounding are dropped, and in a tie the older. Points and "out of" leave them out.
- A drop that would lower a mark isn't taken, even when there are plenty of quizzes. So a student loses fewer than that, or none, just when fewer leave a higher mark before rounding, which takes a labelled quiz. They then lose as many as leave the highest mark, and their term says why.
- The gradebook shows that it has more columns to the right, for as long as it does.
- A printed gradebook has every column for each student that the screen lists, so it follows the search, the order and the page of 200. The columns go in tables of eight, or five if a title is long or has a long word, one below another. Each has the names and addresses, and its headings are whole and on every sheet.
- A row's counts of certain, and of certain and wrong, are over all closed quizzes, whether they count or not. The teacher can sort by those and by the mark, and a name leads to that student's chart.
- The spreadsheet's rows are in the order of a report's, however the screen is sorted. Its columns are Student, Email, one for each quiz, Points, Out of, Term mark, Certain, Certain and wrong, and Dropped. A quiz is headed as "Myths (12)", "Myths (12, practice)" or "Myths (12, never dropped)". Dropped has the titles, oldest first, with a semicolon and a space between them.
- A student's class shows their own term mark, with its points and "out of", and which quizzes were dropped or don't count, and why. If there are several reasons, it gives the first of excused, practice, no points to win and joined later. It also names the quizzes that count for them and are never dropped.
- A student's list of quizzes says "Missed", "Joined later" or "Excused" in place of a score, just where the gradebook does. Their page for that quiz says so too, above the score, the chart and the marked questions. For the last two, it adds that the quiz isn't in their term mark.
