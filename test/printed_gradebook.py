#!/usr/bin/env python3
"""Prints the gradebook of 150 students and 40 quizzes with the longest titles, and reads it back."""
import re

from built_server import Quiz, new_class, new_students, with_server
from chromium import Tab, chromium
from pdf_text import sheets_of

TITLES = [f"Week-{week:02} {'on what we all get wrong ' * 4}and the rest" for week in range(40)]


def read_back(sheets):
    """Returns each student's cells, with the title that's above each on the same sheet."""
    cells = {}
    for text in (table for words in sheets for table in " ".join(words).split("Student ")):
        headed = sorted((text.index(title), title) for title in TITLES if title in text)
        for number, row in re.findall(r"(\d+) s\1@example\.com (.*?)(?= \d+ s\d+@|$)", text):
            assert headed, f"this sheet has rows, but no headings: {text}"
            entries = re.findall(r"Missed|−6(?! of)", row)
            for (_, title), entry in zip(headed, entries, strict=True):
                cells.setdefault(int(number), []).append((title, entry))
    return cells


def print_term():
    teacher, class_id, class_code = new_class()
    students = new_students(150, class_code)

    # Each student is wrong in one week, and misses the rest.
    for week, title in enumerate(TITLES):
        quiz = Quiz(teacher, class_id, title, 1).open()
        for student in students[week::40]:
            quiz.sit(student, "B3")
        quiz.close()

    with chromium() as browser:
        tab = Tab(browser, teacher)
        tab.visit(f"/classes/{class_id}/gradebook", showing=".more-to-right")
        for is_landscape in [False, True]:
            cells = read_back(sheets_of(tab.print(is_landscape)))
            count = sum(len(row) for row in cells.values())
            assert count == 6000, f"{count} cells were printed"
            for number, row in cells.items():
                entries = ["−6" if week == number % 40 else "Missed" for week in range(40)]
                assert row == list(zip(TITLES, entries)), (number, row)


with_server(print_term)
