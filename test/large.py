#!/usr/bin/env python3
"""Checks full 200x60 screens against four catalogs of 10,000 messages, with one wrong amount.

Then it does the same with amounts that wrap inside messages, with a table that fills the screen,
in another order in each version, and with one whose columns are one space apart, and which has a
cursor. Last, it accepts that table's problem among 100,000 known texts.
"""
import os
import random
import subprocess

LANGUAGES = ["de", "fr", "it", "rm"]
MESSAGES = 10_000
PAY = {"de": ("Bitte", "zahlen"), "fr": ("Payez", "ici"), "it": ("Pagare", "qui"), "rm": ("Pajar", "qua")}
random.seed(1)


def invent_messages():
    """Real messages share a small vocabulary, so that many begin alike."""
    words = ["".join(random.choices("adeilnorstuäé", k=random.randint(3, 8))) for _ in range(400)]
    messages = set()
    while len(messages) < MESSAGES:
        messages.add(" ".join(random.choices(words, k=random.randint(1, 3))).capitalize())
    return random.sample(sorted(messages), MESSAGES)


def screen(language, texts):
    rows = ["┌" + "─" * 198 + "┐"]
    for row in range(57):
        cells = []
        for index in range(row * 4, row * 4 + 4):
            cents = index * 1_234_567 + (1 if (language, index) == ("it", 100) else 0)
            amount = f"{cents // 100:,}.{cents % 100:02}".replace(",", "'")
            cells.append(f" {texts[index]:28}{amount:>18} ")
        rows.append("│" + "".join(cells).ljust(198) + "│")
    return "\n".join(rows + ["└" + "─" * 198 + "┘"])


def wrapped(language, texts):
    """Eight columns of messages, each of which wraps after its amount's currency."""
    rows = []
    for row in range(29):
        places = range(row * 8, row * 8 + 8)
        signs = ["" if (language, place) == ("it", 100) else "-" for place in places]
        rows.append("│".join(f"{texts[0]} {sign}CHF".ljust(23) for sign in signs))
        rows.append("│".join(f"{place}.50 {texts[1]}".ljust(23) for place in places))
    return "\n".join(rows)


def table(language, texts, is_tight):
    """Column 0 is the key, column 1 has a message, and the others have amounts."""
    columns = random.sample(range(7), 7)
    lines = [[texts[column] for column in columns]]
    for row in random.sample(range(57), 57):
        cells = [str(4700 + row), texts[7 + row]] + [f"{row}.{cents:02}" for cents in range(5)]
        if (language, row) == ("it", 30):
            cells[6] = "30.99"
        lines.append([cells[column] for column in columns])
    if is_tight:
        widths = [max(map(len, cells)) for cells in zip(*lines)]
        rows = [" ".join(map(str.ljust, line, widths)) for line in lines]
        rows = [("> " if index == 1 else "  ") + row for index, row in enumerate(rows)]
    else:
        rows = ["│".join(f"{cell:27}" for cell in line) for line in lines]
    rows = ["│" + row.ljust(198) + "│" for row in rows]
    return "\n".join(["┌" + "─" * 198 + "┐"] + rows + ["└" + "─" * 198 + "┘"])


def run(plan):
    with open("plan", "w", encoding="utf-8") as file:
        file.write(plan)

    command = [os.environ["PROGRAM"], "plan", "--report", "report.html"]
    return subprocess.run(command, capture_output=True, encoding="utf-8", timeout=120)


def check(plan, finding):
    result = run(plan)
    totals = result.stdout.splitlines()[-4:]
    assert totals == ["de: 0 problems", "fr: 0 problems", "it: 1 problem", "rm: 0 problems"], result
    assert finding in result.stdout, result
    assert result.returncode == 1, result
    return result.stdout


ids = invent_messages()
catalogs = {}
plan = "screen 200x60\n"
for language in LANGUAGES:
    texts = invent_messages()
    with open(f"{language}.po", "w", encoding="utf-8") as file:
        file.writelines(f'msgid "{id}"\nmsgstr "{text}"\n' for id, text in zip(ids, texts))
        file.write('msgid "Pay %s"\nmsgstr "{} %s {}"\n'.format(*PAY[language]))
    with open(f"{language}.txt", "w", encoding="utf-8") as file:
        file.write(screen(language, texts))
    catalogs[language] = texts
    plan += f"language {language}\ncatalog {language}.po\namounts 1'234.50\n"

    # All but the first are still starting up while its screen is being traced.
    delay = 0 if language == LANGUAGES[0] else 1
    plan += f"run sh -c 'sleep {delay}; cat {language}.txt; read key'\n"

check(
    plan + "task Look\n" + "".join(f"see {id}\n" for id in ids[:201]),
    f'it figure: at "{ids[100]}", this has 1\'234\'567.01',
)

for language in LANGUAGES:
    with open(f"{language}.txt", "w", encoding="utf-8") as file:
        file.write(wrapped(language, PAY[language]))

check(plan + "task Pay\nsee Pay %s\n", 'it figure: at "Pay %s", this has 100.50 where de has -CHF 100.50')

for is_tight in [False, True]:
    for language, texts in catalogs.items():
        with open(f"{language}.txt", "w", encoding="utf-8") as file:
            file.write(table(language, texts, is_tight))

    output = check(
        plan + f"task List\ntable {ids[0]}\n",
        f'it figure: for "4730" at "{ids[6]}", this has 30.99',
    )

heading, problem = output.splitlines()[:2]
stale = [f"{problem.strip()} {number}" for number in range(99_999)]
known = "".join(f"known {text}\n" for text in stale + [problem])
result = run(known + plan + f"task List\ntable {ids[0]}\n")
assert result.returncode == 0, result.stderr
assert result.stdout.split("\n\n") == [
    f"{heading}\n{problem} (known)",
    "\n".join(f"known, but not found: {text}" for text in stale),
    "de: 0 problems\nfr: 0 problems\nit: 0 problems, 1 known\nrm: 0 problems\n",
], result.stdout[:1000]
