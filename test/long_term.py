#!/usr/bin/env python3
"""Has 150 students take 40 quizzes on the built server, and checks every row of the gradebook."""
import random
from concurrent.futures import ThreadPoolExecutor
from decimal import ROUND_HALF_UP, Decimal
from itertools import combinations

from built_server import Quiz, new_class, new_students, with_server

DROPS = 3

# What each answer earns on the usual points, when A is right.
EARNED = {"A1": 1, "A2": 2, "A3": 3, "B1": 0, "B2": -2, "B3": -6}


def hold_quiz(teacher, class_id, students, question_count, rng):
    """Returns its id, and each student's score, which is None if they missed it."""
    quiz = Quiz(teacher, class_id, "Weekly", question_count).open()
    papers = [rng.choices(list(EARNED), k=rng.randint(0, question_count)) for _ in students]
    with ThreadPoolExecutor(30) as pool:
        list(pool.map(quiz.sit, students, map(" ".join, papers)))
    quiz.close()
    scores = [sum(EARNED[answer] for answer in paper) if paper else None for paper in papers]
    return quiz.id, scores


def best_by_trying_all(scores, tops, never_dropped):
    all_points, all_out_of, best = sum(scores), sum(tops), None
    others = [i for i in range(len(tops)) if i not in never_dropped]

    # Every drop is used, unless a quiz is never dropped and fewer leave a higher mark.
    counts = range(DROPS, -1, -1) if never_dropped else [DROPS]
    for dropped in (pick for count in counts for pick in combinations(others, count)):
        points = all_points - sum(scores[i] for i in dropped)
        out_of = all_out_of - sum(tops[i] for i in dropped)
        if best is None or points * best[2] > best[1] * out_of:
            best = (list(dropped), points, out_of)
    return best


def run_term():
    teacher, class_id, class_code = new_class()
    students = new_students(150, class_code)
    rng = random.Random(1)
    sizes = [rng.randint(1, 4) for _ in range(40)]
    quiz_ids, columns = zip(*[hold_quiz(teacher, class_id, students, size, rng) for size in sizes])

    teacher.call("gradebook/set_drops", class_id=class_id, drops=DROPS)
    for never_dropped in [range(0), range(4), range(36)]:
        for at in never_dropped:
            teacher.call("quizzes/set_never_dropped", quiz_id=quiz_ids[at], is_never_dropped=True)
        check_gradebook(teacher, class_id, students, sizes, columns, never_dropped)


def check_gradebook(teacher, class_id, students, sizes, columns, never_dropped):
    rows = teacher.call("gradebook/show", class_id=class_id)["rows"]
    assert sorted(int(row["name"]) for row in rows) == list(range(150))
    for row in rows:
        number, term = int(row["name"]), row["term"]
        scores = [column[number] for column in columns]
        entries = ["missed" if score is None else {"scored": score} for score in scores]
        assert [cell["entry"] for cell in term["cells"]] == entries, row

        dropped, points, out_of = best_by_trying_all(
            [score or 0 for score in scores], [3 * size for size in sizes], never_dropped
        )
        percent = float((Decimal(100 * points) / out_of).quantize(Decimal("0.1"), ROUND_HALF_UP))
        assert term["mark"] == {"points": points, "out_of": out_of, "percent": percent}, row
        statuses = ["dropped" if i in dropped else "counts" for i in range(40)]
        assert [cell["status"] for cell in term["cells"]] == statuses, row

        own = students[number].call("overview/show", class_id=class_id)["attending"]
        assert own["transcript"]["term"] == term, own


with_server(run_term)
