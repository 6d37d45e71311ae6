"""A small claims program to try the checker on: claims.py LANGUAGE

Its layout was made for German, and it has the faults that example/claims.plan lists.
"""
import curses
import locale
import re
import sys
import textwrap
from decimal import ROUND_HALF_UP, Decimal

LANGUAGE = sys.argv[1]
EXCESS = Decimal("200.00")
CLAIMS = [
    ("4711", "Anna Caduff", "08.01.2027", "open", Decimal("12480.35")),
    ("4712", "Luc Favre", "29.12.2026", "under review", Decimal("950.00")),
    ("4713", "Gina Rossi", "17.12.2026", "open", Decimal("1204350.10")),
]


def read_catalog(language):
    with open(f"po/{language}.po", encoding="utf-8") as file:
        return dict(re.findall(r'msgid "(.+)"\nmsgstr "(.+)"', file.read()))


CATALOG = read_catalog("de") | read_catalog(LANGUAGE)


def _(message):
    return CATALOG[message]


def money(amount):
    if LANGUAGE == "fr":
        return f"{amount:,.2f} CHF".replace(",", "\u202f").replace(".", ",")
    return f"CHF {amount:,.2f}".replace(",", "’")


def payout(amount):
    exact = amount - EXCESS
    if LANGUAGE == "it":
        return exact.quantize(Decimal("0.1"), ROUND_HALF_UP)
    return exact


def open_window(screen, title, rows, columns):
    screen.erase()
    screen.derwin(rows, columns, 0, 0).box()
    screen.addstr(0, 2, f" {title} ", curses.A_BOLD)


def choose(screen, row, column, items, across=False):
    """Draws a menu, and returns the first item whose key is pressed."""
    keys = {}
    for item in items:
        before, after = _(item).split("&")
        keys.setdefault(after[0].lower(), item)
        screen.addstr(row, column, before)
        screen.addstr(after[0], curses.A_UNDERLINE)
        screen.addstr(after[1:])
        if across:
            column += len(before + after) + 3
        else:
            row += 1
    while (key := screen.get_wch()) not in keys:
        pass
    return keys[key]


def list_claims(screen):
    open_window(screen, _("Open claims"), 11, 68)
    headings = f"{_('Number'):8}{_('Name'):13}{_('Date'):12}{_('Status'):13}{_('Amount'):>17}"
    screen.addstr(2, 2, headings, curses.A_BOLD)
    for row, (number, name, date, status, amount) in enumerate(CLAIMS, 3):
        screen.addstr(row, 2, f"{number:8}{name:13}{date}  {_(status):12.12} {money(amount):>17}")
    total = money(sum(claim[4] for claim in CLAIMS))
    screen.addstr(7, 2, _("{count} claims for {total}").format(count=len(CLAIMS), total=total))
    choose(screen, 9, 2, ["&Back"])


def settle_claim(screen):
    open_window(screen, _("Settle a claim"), 5, 44)
    screen.addstr(2, 2, _("Claim number:") + " ")
    curses.echo()
    wanted = screen.getstr().decode()
    curses.noecho()
    number, name, _date, _status, amount = next(claim for claim in CLAIMS if claim[0] == wanted)

    open_window(screen, _("Claim %s") % number, 11, 44)
    fields = [
        ("Insured person", name),
        ("Total", money(amount)),
        ("Excess", money(-EXCESS)),
        ("Payout", money(payout(amount))),
    ]
    for row, (label, value) in enumerate(fields, 2):
        screen.addstr(row, 2, f"{_(label):20.20}  {value:>17}")
    screen.addstr(7, 2, _("Check the account before paying."))
    if choose(screen, 9, 2, ["&Pay", "P&rint", "&Back"], across=True) != "&Pay":
        return

    open_window(screen, _("Receipt"), 8, 44)
    receipt = _("{amount} will be paid to {name} within 30 days.")
    for row, line in enumerate(textwrap.wrap(receipt.format(amount=money(payout(amount)), name=name), 40), 2):
        screen.addstr(row, 2, line)
    choose(screen, 6, 2, ["&Back"])


def main(screen):
    while True:
        open_window(screen, _("Main menu"), 7, 44)
        choice = choose(screen, 2, 2, ["&List claims", "&Settle a claim", "&Quit"])
        if choice == "&Quit":
            return
        (list_claims if choice == "&List claims" else settle_claim)(screen)


locale.setlocale(locale.LC_ALL, "")
curses.wrapper(main)
