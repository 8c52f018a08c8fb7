"""Starts the built server for the scripts beside this, and makes calls to it."""
import json
import os
import re
import subprocess
import time
import urllib.request
import uuid
from concurrent.futures import ThreadPoolExecutor
from pathlib import Path

LOG = Path("server.log")
PASSWORD = "a-long-test-password"


class Person:
    def __init__(self):
        self.cookie = ""

    def call(self, export, **arguments):
        request = urllib.request.Request(
            f"{os.environ['URL']}/_calls/{export}",
            json.dumps(arguments, ensure_ascii=False).encode(),
            {
                "Content-Type": "application/json",
                "Idempotency-Key": str(uuid.uuid4()),
                "Cookie": self.cookie,
            },
        )
        with urllib.request.urlopen(request, timeout=60) as reply:
            if cookies := reply.headers.get_all("Set-Cookie"):
                self.cookie = "; ".join(cookie.split(";")[0] for cookie in cookies)
            return json.loads(reply.read() or "null")


def wait_for_log(pattern):
    for _ in range(600):
        if found := re.search(pattern, LOG.read_text(errors="replace"), re.S):
            return found
        time.sleep(0.1)
    raise TimeoutError(f"the server never logged {pattern}")


def new_student(number, class_code):
    student = Person()
    details = {"name": f"{number}", "email": f"s{number}@example.com", "password": PASSWORD}
    student.call("account/join", **details)
    code = wait_for_log(rf'to "s{number}@example\.com".*?mail:\s+(\S+)')[1]
    student.call("account/join", **details, code=code)
    student.call("classes/join", code=class_code)
    return student


def new_students(count, class_code):
    with ThreadPoolExecutor(4) as pool:
        return list(pool.map(lambda number: new_student(number, class_code), range(count)))


def new_class():
    teacher = Person()
    teacher.call("account/sign_in", email="admin@example.com", password=PASSWORD)
    class_id = teacher.call("classes/start", name="Science")
    class_code = teacher.call("overview/show", class_id=class_id)["teaching"]["code"]
    return teacher, class_id, class_code


class Quiz:
    """A draft on the usual points. Each of its questions has two choices, and A is right."""

    def __init__(self, teacher, class_id, title, question_count):
        self.teacher = teacher
        self.id = teacher.call("quizzes/create", class_id=class_id, title=title)
        choices = [{"id": 1, "text": "Yes"}, {"id": 2, "text": "No"}]
        for _ in range(question_count):
            wording = {"prompt": "Why?", "choices": choices, "right_choice": 1}
            teacher.call("drafts/add_question", quiz_id=self.id, wording=wording)
        self.script = teacher.call("quiz_view/show", quiz_id=self.id)["script"]

    def open(self):
        self.teacher.call("quizzes/open", seen=self.script)
        return self

    def sit(self, student, answers):
        """Takes answers as the scenes write them, so "B3 A1" is certain of B and guesses A."""
        for question, (letter, level) in zip(self.script["questions"], answers.split()):
            confidence = {"1": "guessing", "2": "fairly_sure", "3": "certain"}[level]
            answer = {"choice": "AB".index(letter) + 1, "confidence": confidence}
            student.call(
                "papers/save_answer", quiz_id=self.id, question_id=question["id"], answer=answer
            )

    def close(self):
        self.teacher.call("quizzes/close", quiz_id=self.id)


def with_server(scene):
    settings = {"ADMIN_EMAIL": "admin@example.com", "ADMIN_PASSWORD": PASSWORD, "SMTP": "log"}
    with LOG.open("w") as log:
        server = subprocess.Popen(
            os.environ["PROGRAM"], env=os.environ | settings, stdout=log, stderr=log
        )
    try:
        wait_for_log(r"ready \d+")
        scene()
    finally:
        server.terminate()
        server.wait()
