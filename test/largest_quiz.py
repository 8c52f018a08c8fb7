#!/usr/bin/env python3
"""Has a class of 30 take the largest quiz that's allowed, all at once, on the built server."""
from concurrent.futures import ThreadPoolExecutor

from built_server import new_class, new_student, with_server


def open_largest_quiz(teacher, class_id):
    quiz_id = teacher.call("quizzes/create", class_id=class_id, title="Everything")
    wording = {
        "prompt": "🌍" * 2000,
        "choices": [{"id": i, "text": f"{i}" + "🌍" * 299} for i in range(6)],
        "right_choice": 0,
        "explanation": "🌍" * 2000,
    }
    for _ in range(100):
        teacher.call("drafts/add_question", quiz_id=quiz_id, wording=wording)
    script = teacher.call("quiz_view/show", quiz_id=quiz_id)["script"]
    teacher.call("quizzes/open", seen=script)
    return quiz_id, [question["id"] for question in script["questions"]]


def run_class():
    teacher, class_id, class_code = new_class()
    quiz_id, question_ids = open_largest_quiz(teacher, class_id)

    # Student N is certain of every answer, and gets the last N wrong.
    # In an open quiz the choices count from 1, so the right one is 1.
    def sit(number, student):
        for i, question_id in enumerate(reversed(question_ids)):
            answer = {"choice": 2 if i < number else 1, "confidence": "certain"}
            student.call(
                "papers/save_answer", quiz_id=quiz_id, question_id=question_id, answer=answer
            )

    students = [new_student(number, class_code) for number in range(30)]
    with ThreadPoolExecutor(30) as pool:
        list(pool.map(sit, range(30), students))

    teacher.call("quizzes/close", quiz_id=quiz_id)
    copy_id = teacher.call("quizzes/duplicate", quiz_id=quiz_id, class_id=class_id, title="Again")
    warned = teacher.call("overlaps/of_quiz", quiz_id=copy_id)
    assert [(it["title"], it["shared_count"]) for it in warned] == [("Everything", 100)], warned

    report = teacher.call("quiz_view/show", quiz_id=quiz_id)["report"]
    scores = {int(student["name"]): student["score"] for student in report["students"]}
    assert scores == {n: 3 * (100 - n) - 6 * n for n in range(30)}, scores
    order = [question["number"] for question in report["questions"]]
    assert order == [*range(100, 71, -1), *range(1, 72)], order

    addresses = {it["id"]: f"s{it['name']}@example.com" for it in report["students"]}
    assert teacher.call("addresses/in_report", quiz_id=quiz_id) == addresses
    assert teacher.call("addresses/in_class", class_id=class_id) == addresses


with_server(run_class)
