#!/usr/bin/env python3
"""Finds the fills, edges and bars on each screen, and checks that forced colors hide none."""
from built_server import Person, Quiz, new_class, new_student, with_server
from chromium import Tab, chromium
from pictures import FAINT, changed_share

# Lists whatever a screen shows without words, each with a way to take it away and to put it back.
FIND_CUES = """(() => {
    const named = element => [element.localName, ...element.classList].join('.')
    const paint = element => {
        const { color, backgroundColor, borderTopColor } = getComputedStyle(element)
        return { color, fill: backgroundColor + borderTopColor }
    }
    const has_words = node => node.nodeType == Node.TEXT_NODE ? node.data.trim() != ''
        : [...node.childNodes].some(
            child => child.computedStyleMap?.().get('position') != 'absolute' && has_words(child))

    window.cues = []
    for (const element of (document.querySelector('dialog') ?? document).querySelectorAll('body *')) {
        if (!element.checkVisibility() || element.closest('svg')) continue
        const add = (kind, toggle) => cues.push({
            name: `${kind}: ${named(element.parentElement)} > ${named(element)}`, element, toggle,
        })

        if (!has_words(element)) add('shape', is_on => {
            element.style.visibility = is_on ? '' : 'hidden'
            for (const child of element.children) child.style.visibility = is_on ? '' : 'visible'
        })
        if (element.checked) add('checked', is_on => element.checked = is_on)

        // A class that colors the words too is only their tone.
        for (const name of [...element.classList]) {
            const before = paint(element)
            element.classList.remove(name)
            const after = paint(element)
            element.classList.add(name)
            if (before.fill != after.fill && before.color == after.color) {
                add(name, is_on => element.classList.toggle(name, is_on))
            }
        }
    }
    return cues.map(cue => cue.name)
})()"""


def showing_of(tab, number):
    """How much of its surroundings a cue changes faintly, and how much plainly."""
    box = tab.run(f"""(() => {{
        const {{ x, y, width, height }} = cues[{number}].element.getBoundingClientRect()
        return {{ x: x - 3, y: y - 3, width: Math.min(width, 200) + 6, height: height + 6 }}
    }})()""")
    shown = tab.picture(box)
    tab.run(f"cues[{number}].toggle(false)")
    gone = tab.picture(box)
    tab.run(f"cues[{number}].toggle(true)")
    return changed_share(shown, gone, by=FAINT), changed_share(shown, gone)


def lost_cues(tab, tried):
    """The cues on this screen that show in the ordinary theme, but not with forced colors."""
    tab.set_theme("light", is_forced=False)
    fresh = {name: i for i, name in enumerate(tab.run(FIND_CUES)) if name not in tried}
    tried.update(fresh)
    usual = {name: showing_of(tab, number) for name, number in fresh.items()}
    for scheme in ["light", "dark"]:
        tab.set_theme(scheme, is_forced=True)
        for name, (usual_faint, usual_plain) in usual.items():
            if usual_faint > 0:
                faint, plain = showing_of(tab, fresh[name])
                if faint == 0 or plain < usual_plain / 4:
                    yield name


def visit_screens():
    teacher, class_id, class_code = new_class()
    ann = new_student(0, class_code)
    closed = Quiz(teacher, class_id, "Closed", 4).open()
    closed.sit(ann, "B3 A1 A2 A3")
    closed.close()
    for _ in range(12):
        Quiz(teacher, class_id, "So that the gradebook scrolls", 1).open().close()
    draft, running = Quiz(teacher, class_id, "Draft", 1), Quiz(teacher, class_id, "Open", 2).open()
    running.sit(ann, "B3")

    lost, tried = set(), set()
    with chromium() as browser:
        anns, desk, visitors = [Tab(browser, person) for person in [ann, teacher, Person()]]

        # A screen may need a click, and then shows something more.
        for tab, path, click, showing in [
            (visitors, "/", None, "form"),
            (anns, "/", None, "form"),
            (anns, f"/quizzes/{running.id}", ".question:nth-child(2) .option", ".unrated"),
            (anns, f"/quizzes/{closed.id}", None, ".chart"),
            (anns, f"/classes/{class_id}", None, ".chart"),
            (desk, f"/classes/{class_id}", None, ".roster"),
            (desk, f"/quizzes/{draft.id}", None, ".written"),
            (desk, f"/quizzes/{draft.id}", ".question-top button", "dialog"),
            (desk, f"/quizzes/{running.id}", None, "progress"),
            (desk, f"/quizzes/{closed.id}", None, ".votes"),
            (desk, f"/quizzes/{closed.id}", ".question-top button", "dialog"),
            (desk, f"/quizzes/{closed.id}?show=students", None, "tbody"),
            (desk, f"/classes/{class_id}/gradebook", None, ".more-to-right"),
            (desk, "/people", None, "tbody"),
        ]:
            tab.visit(path)
            if click:
                tab.click(click)
            tab.wait_for(showing)
            lost.update(lost_cues(tab, tried))

    assert not lost, "\n".join(["these can't be seen with forced colors:", *sorted(lost)])


with_server(visit_screens)
