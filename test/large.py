#!/usr/bin/env python3
"""Checks full 200x60 screens against four catalogs of 10,000 messages, with one wrong amount."""
import os
import random
import subprocess

LANGUAGES = ["de", "fr", "it", "rm"]
MESSAGES = 10_000
random.seed(1)


def invent_messages():
    """Real messages share a small vocabulary, so that many begin alike."""
    words = ["".join(random.choices("adeilnorstuäé", k=random.randint(3, 8))) for _ in range(400)]
    messages = set()
    while len(messages) < MESSAGES:
        messages.add(" ".join(random.choices(words, k=random.randint(1, 3))).capitalize())
    return random.sample(sorted(messages), MESSAGES)


def screen(language, texts):
    rows = ["┌" + "─" * 198 + "┐"]
    for row in range(57):
        cells = []
        for index in range(row * 4, row * 4 + 4):
            cents = index * 1_234_567 + (1 if (language, index) == ("it", 100) else 0)
            amount = f"{cents // 100:,}.{cents % 100:02}".replace(",", "'")
            cells.append(f" {texts[index]:28}{amount:>18} ")
        rows.append("│" + "".join(cells).ljust(198) + "│")
    return "\n".join(rows + ["└" + "─" * 198 + "┘"])


ids = invent_messages()
plan = "screen 200x60\n"
for language in LANGUAGES:
    texts = invent_messages()
    with open(f"{language}.po", "w", encoding="utf-8") as file:
        file.writelines(f'msgid "{id}"\nmsgstr "{text}"\n' for id, text in zip(ids, texts))
    with open(f"{language}.txt", "w", encoding="utf-8") as file:
        file.write(screen(language, texts))
    plan += f"language {language}\ncatalog {language}.po\namounts 1'234.50\n"

    # All but the first are still starting up while its screen is being traced.
    delay = 0 if language == LANGUAGES[0] else 1
    plan += f"run sh -c 'sleep {delay}; cat {language}.txt; read key'\n"

with open("plan", "w", encoding="utf-8") as file:
    file.write(plan + "task Look\n" + "".join(f"see {id}\n" for id in ids[:201]))

command = [os.environ["PROGRAM"], "plan", "--report", "report.html"]
result = subprocess.run(command, capture_output=True, encoding="utf-8", timeout=120)
totals = result.stdout.splitlines()[-4:]
assert totals == ["de: 0 problems", "fr: 0 problems", "it: 1 problem", "rm: 0 problems"], result
assert f'it figure: at "{ids[100]}", this has 1\'234\'567.01' in result.stdout, result
assert result.returncode == 1, result
