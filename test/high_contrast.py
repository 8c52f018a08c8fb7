#!/usr/bin/env python3
"""Looks at the built page with forced colors, as a high-contrast theme has, in light and dark."""
from itertools import combinations

from built_server import Quiz, new_class, new_student, with_server
from chromium import Tab, chromium
from pictures import PLAIN, changed_share, share

OPTIONS = ".question:first-child .option"
OPTION_NAMES = ["A", "B", "Guessing", "Fairly sure", "Certain"]


def ink(tab, box):
    """Says for each pixel in the box whether it stands out from the page's background."""
    background = tab.picture({"x": 0, "y": 200, "width": 1, "height": 1})[0][0]
    return [[abs(gray - background) > PLAIN for gray in row] for row in tab.picture(box)]


def option_pictures(tab):
    tab.wait_until("!document.body.innerText.includes('Saving')")
    return {name: tab.picture(box) for name, box in zip(OPTION_NAMES, tab.boxes(OPTIONS))}


def check_picks(tab, quiz):
    def filled():
        tab.run("document.activeElement.blur()")
        now = option_pictures(tab)
        return [name for name in OPTION_NAMES if changed_share(now[name], plain[name]) > 0.5]

    def pick(*names):
        for name in names:
            tab.click(OPTIONS, OPTION_NAMES.index(name))

    tab.visit(f"/quizzes/{quiz.id}")
    plain = option_pictures(tab)
    pick("A")
    assert filled() == ["A"], filled()
    pick("Guessing")
    assert filled() == ["A", "Guessing"], filled()
    pick("B", "Certain")
    assert filled() == ["B", "Certain"], filled()
    tab.visit(f"/quizzes/{quiz.id}")
    assert filled() == ["B", "Certain"], filled()
    tab.click("button[aria-label^='Leave blank']")
    assert filled() == [], filled()

    # The keyboard's focus shows around an option, and doesn't make it look picked.
    box = tab.boxes(OPTIONS)[0]
    above = box | {"y": box["y"] - 5, "height": 5}
    unfocused = tab.picture(above)
    tab.run(f"document.querySelector('{OPTIONS} input').focus({{ focusVisible: true }})")
    assert changed_share(tab.picture(above), unfocused) > 0.2
    assert changed_share(option_pictures(tab)["A"], plain["A"]) < 0.05


def check_half_full(tab, quiz):
    tab.visit(f"/quizzes/{quiz.id}")
    rows = ink(tab, tab.boxes("progress")[0])
    middle = rows[len(rows) // 2]
    half = len(middle) // 2
    assert share(middle[:half]) > 0.95 and share(middle[half:]) < 0.05, share(middle)
    assert share(rows[0][half:]) > 0.9, "nothing shows how long a full bar is"


def check_chart(tab, quiz):
    tab.visit(f"/quizzes/{quiz.id}")
    for track, percent in zip(tab.boxes(".track"), [50, 100, 67], strict=True):
        strip = ink(tab, track | {"x": track["x"] + 0.35 * track["width"], "width": 1})
        assert abs(100 * share([row[0] for row in strip]) - percent) < 3, percent
    for band in tab.boxes(".track .band"):
        assert share([row[0] for row in ink(tab, band | {"width": 1})]) > 0.3


def check_report(tab, quiz):
    tab.resize(1280, 2200)  # A picture only has what's in the window.
    tab.visit(f"/quizzes/{quiz.id}")
    looks = {}
    for level in ["certain", "fairly_sure", "guessing"]:
        legend, *bars = [sum(ink(tab, box), []) for box in tab.boxes(f".shade-{level}")]
        looks[level] = share(legend)
        assert bars and all(share(bar) > 0.1 for bar in bars), level
        assert all(abs(share(bar) - looks[level]) < 0.15 for bar in bars), level
    assert all(abs(a - b) > 0.25 for a, b in combinations(looks.values(), 2)), looks


def run_class():
    teacher, class_id, class_code = new_class()
    ann = new_student(0, class_code)
    closed = Quiz(teacher, class_id, "Closed", 6).open()
    closed.sit(ann, "A1 B1 A2 A3 A3 B3")
    closed.close()
    with chromium() as browser:
        anns, desk = Tab(browser, ann), Tab(browser, teacher)
        for scheme in ["light", "dark"]:
            for tab in [anns, desk]:
                tab.set_theme(scheme, is_forced=True)
            quiz = Quiz(teacher, class_id, "Open", 2).open()
            check_picks(anns, quiz)
            quiz.sit(ann, "B3")
            for tab in [anns, desk]:
                check_half_full(tab, quiz)
            check_chart(anns, closed)
            check_report(desk, closed)


with_server(run_class)
