#!/usr/bin/env -S python3 -B
"""Wins on a phone with motion on, and measures the page while the stamp comes down."""
from chromium import control, open_phone

NEXT_CASE = "Next case, with 20 more biscuits"
WIDTH = "Math.max(innerWidth, document.documentElement.scrollWidth)"


def fax(department, answers, enclosures=()):
    return {"send": {"department": department, "answers": answers.split(), "enclosures": enclosures}}


def case(number, moves):
    return {"case_number": number, "steps": [{"move": move} for move in moves]}


def career(eaten, dossier):
    return {"career": {"number": 253, "eaten": eaten, "is_paid": False, "dossier": dossier}}


ALMOST_4253 = case(4253, [
    {"befriend": "fire"},
    fax("fire", "at_sea none_living"),
    fax("drains", "at_sea contemplation", [0]),
    {"reclassify": "wetland"},
    fax("stationery", "migratory"),
])

ALMOST_8253 = case(8253, [
    {"befriend": "fire"},
    {"reclassify": "ship"},
    fax("maps", "in_1987 paperclips"),
    {"reclassify": "wetland"},
    fax("census", "in_1987", [0]),
    fax("morale", "paperclips"),
    fax("fire", "migratory in_1987"),
    fax("registry", "underground migratory", [3, 2]),
    fax("legal", "underground", [4, 1]),
    fax("drains", "bronze_age", [5]),
])

# Each has a different ending: a single case, a career's case, and a whole career.
WINS = [
    (ALMOST_4253, ["At sea", "Migratory"]),
    (career([5], ALMOST_4253), ["At sea", "Migratory"]),
    (career([6, 8, 10, 12, 12], ALMOST_8253), ["Paperclips"]),
]

# Faxes Payroll, and steps all that then moves through its first two seconds, so that no moment is
# missed on a slow machine. It gives the widths of the page and the stamp at each step.
WIN = f"""(async () => {{
  {control("Fax it to Payroll")}.click()
  while (!document.querySelector('.ending')) await new Promise(requestAnimationFrame)
  const animations = document.getAnimations(), seen = []
  for (let time = 0; time <= 2000; time += 20) {{
    for (const animation of animations) animation.currentTime = time
    seen.push([{WIDTH}, document.querySelector('.ending .seal').getBoundingClientRect().width])
  }}

  for (const animation of animations) animation.currentTime = 0
  return seen
}})()"""


def check_win(phone, width, save, answers):
    phone.open(width, 760, save)
    for answer in answers:
        phone.click(answer)
    assert phone.run(WIDTH) == width
    pages, stamps = zip(*phone.run(WIN))
    assert set(pages) == {width}, f"a win makes a page of {width} as wide as {max(pages)}"
    assert stamps[0] > 2 * stamps[-1], "the stamp doesn't come down"


with open_phone() as phone:
    # These take in both sides of each width at which the layout changes.
    for width in [320, 344, 559, 560, 759, 760, 1099, 1100]:
        for save, answers in WINS:
            check_win(phone, width, save, answers)

    for width in [390, 320, 360, 430]:
        check_win(phone, width, career([5], ALMOST_4253), ["At sea", "Migratory"])
        phone.wait_for("!document.querySelector('.ending .seal').getAnimations().length")
        phone.wait_for("!document.querySelector('.printing')")
        assert phone.run(WIDTH) == width
        phone.run("scrollTo(0, document.documentElement.scrollHeight)")
        phone.run("new Promise(done => requestAnimationFrame(() => requestAnimationFrame(done)))")
        phone.tap(NEXT_CASE)
        phone.wait_for("!document.querySelector('.ending')")
        assert (phone.text(".case-number"), phone.text(".biscuits")) == ("Case 5253", "34 biscuits left")
