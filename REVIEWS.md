# Reviews

## 2027-01-09, at f39c14e

I ran the built program on about 200 handmade cases: amounts, dates, messages, boxes, tables, menus, catalogs and `known` lines. They included versions that crash, hang, flood or leave children behind, screens up to 4096x4096, 10,000 messages that begin alike, and the real catalogs of coreutils and grep. 60,000 random steps gave no panic or hang. In 3,000 more, copying every problem into a `known` line passed and kept them all printed, and leaving one out failed the run.

Unless a case says otherwise, the plan is like the first in examples.jsonl: de, fr, it and rm each `cat` a screen, and the one step is `see Claim`. Every screen has that title, and each label is in its own language.

### Bugs

**1. A minus is lost before `US$`, `sFr.` or `Fr`, so a debit passes as a credit.** Since fixed.
- Input: at `Payout`, de, it and rm show `-US$ 200.00`, and fr shows `US$ 200.00`. The same goes for `-sFr. 200.00`, `-Fr 200.00` and `-JPY 200.00`.
- Right: a figure finding for fr, as there is with `-SFr. 200.00`. The amounts differ by 400, and SPEC.md says that they're compared exactly. README.md's limits say that other currencies aren't compared, but not that they hide the sign.
- Seen: no problems, and exit 0. And if fr rightly shows `-200,00 $US`, it's blamed: `this has -200,00 where de has 200.00`.

**2. A message with a blank line in it is never recognized whole.** Since fixed.
- Input: the msgid is `Closed.\n\nThe fee is due.`, with these texts, each printed as it's written.

      de  Der Fall ist abgeschlossen.\n\nDie Gebühr ist fällig.
      fr  Le sinistre est clos.\n\nLes frais sont dus.
      it  Il sinistro è chiuso.\n\nLa tassa è dovuta.
      rm  Il cas da donn è serrà.\n\nLa taxa è debitada.

  In (a), fr shows the German text. In (b), fr shows none. In (c), each shows its own in full, one space in from the left wall of a box that's 29 columns wide inside.
- Right: (a) is untranslated (SPEC.md), (b) is missing (rule 9), and (c) has no problem. With one `\n` in place of two, (a) and (c) come out right.
- Seen: (a) and (b) exit with 0. In (c) all four are called clipped, as in `"Der Fall ist abgeschlossen. Die Gebühr ist fällig." is cut off after "Der Fall ist abgeschlossen."`. The real `wc --help` gets such a finding in German.
- It also breaks rule 3. Let de have `Status` for a message that rm has as `Stadi`. When rm shows its own `Il cas è serrà.\n\nStatus: %s`, it gets `rm untranslated: "Status" is the de text of "Status"`.
- A message whose later lines start beyond the end of its first fares no better. `see` doesn't find `Choix:\n        un ici\n        deux là`, so the version loses its way on the right screen.

**3. A missing label passes if its word is anywhere else on the screen, even in a name.**
- Input: every version shows `Total Suisse SA` at `Name`. On the row above, de, it and rm show their `Total` label and `200.00`, and fr shows just the `200.00`. The French for `Total` is `Total`.
- Right: `fr missing: "Total" is on every other screen, but not on this one` (rule 9). That's what it says if the name is `Meier Suisse SA`. NOTES.md says that a word among others doesn't count as showing a message.
- Seen: no problems, and exit 0.
- The same happens when two messages share a text. With `Cancel` and `Undo` both `Annuler` in French, and both on the other three screens, fr passes with a single `Annuler`.

**4. A message that writes part of an amount itself, as in `Fr. %d.–`, isn't recognized whole.**
- Input: de has `Gebühr von Fr. %d.– bezahlt`, fr `Frais de %d fr. payés`, it `Tassa di %d fr. pagata` and rm `Taxa da %d fr. pajada`. Each shows its own, with 20.
- Right: no problem. All of the text is there, and that's the usual way to write whole francs.
- Seen: `de clipped: "Gebühr von Fr. {}.– bezahlt" is cut off after "Gebühr von Fr."`, and exit 1.
- It hides faults too. With `Gebühr: %d.%02d Franken` in de and `Frais : %d,%02d francs` in fr, a French screen that shows `Gebühr: 20.50 Franken` passes, and a `see` of that message loses every version on the right screen. A de text of `Eröffnet am %02d.%02d.%d` is called clipped if the others have `%s` for the date.

### For the owner to decide

These follow from README.md or NOTES.md, or may be meant. I saw each one, and each could hurt.

A real fault passes, with exit 0:
- **`varies` can cover another label's amount.** With `varies Claim %s`, `Fall 17 - Auszahlung: 200.00` passes against `Dossier 18 - Versement: 900,00`, since a value runs on to a gap of two spaces. README.md's limits only warn of a figure one space after the value.
- **A blank row under the headings empties a table, with no warning.** Below it, `Meier 200`, `Favre 300` passes against `Favre 200`, `Meier 300`. The same rows in another order are reported. Since fixed.
- **A `known` line can hide new damage.** A border's line names only its first broken row. With `… is broken on row 3` known, the box may break on row 4 too.
- **A currency is only compared right beside its amount.** `Auszahlung (CHF)   200` passes against `Versement (EUR)   200`. So do the headings `Betrag in CHF` and `Montant en EUR`, and `2 Mio. CHF` against `2 mio. EUR`. `CHF 10` passes against `US$ 10`, `10 euros` or `10%`.
- **A translation may drop an amount.** `Des frais sont dus` passes against `Die Gebühr beträgt CHF 250.00`, as if it had spelled the figure out. Two figures in a message's own text may also be swapped.
- **A label that's cut in every version passes,** as `Versicherte Pe`, `Personne assur`, `Persona assicu` and `Persuna assicu` do, two spaces before their values. One narrow column is enough to cause that.
- **Some German on a French screen passes:** `Versichert Anna Meier` if every version shows it so, though each has a translation of `Versichert`, and `AUSZAHLUNG` where a program puts its labels in capitals.
- **Labels above their values aren't paired with them.** `Payout` over 200 and `Excess` over 50 passes against `Excess` over 200 and `Payout` over 50.
- **The keys `1.1` and `1.10` are one key.** Their rows' amounts may be exchanged unnoticed if the rows are too, and the right rows in another order are reported.
- **Some signs aren't read.** `200.00 CHF-`, `> - 5.00`, and a minus that's a no-break hyphen (U+2011) all pass as positive.
- **Also:** `8. Januar 2027` passes against `8 février 2027`, an unfilled `Client %s` against `Kunde Meier`, and an error message that just one version shows. A key's echo is enough to reach a step whose message was on the last screen.

A key may be pressed for the wrong item:
- `Pay` and `Print` both have `p`, in two boxes of one screen. `choose &Pay` presses it, and no clash is reported.

A right screen fails:
- The Swiss `Fr. –.50` is read as negative, and so differs from `0,50 fr.`.
- A total with no key and no ruled line above it joins the last row. So a table that's sorted differently in one language gets two figure findings.
- If a translation moves a value to its other end, the figures beside it go with it. `Nummer 7, 3 Fälle offen, Total 9` against `Numéro 7, Cas ouverts : 3, Total 9` gets four findings.
- A policy number `12.345` on all four screens blames all four, if a language groups with points: `this has 12.345 where fr has 12.345`.
- `08.01.` differs from `08/01`, and `8.00–12.00 Uhr` from `8h00–12h00`.

## 2027-01-09, a second review, at 122f4e0

I looked where the first review didn't: live curses programs and the keys that they get, boxes that overlap or are drawn in ASCII, messages wrapped at every width from 20 to 69, more kinds of placeholder, and timing. These held:
- 160 random curses drawings were read just as curses has them, and about 30 kinds of key arrived as meant.
- Plans with CRLF, catalogs that are cut short, and reports through links all worked or were refused.
- Full 200x60 screens against the catalogs of git and coreutils took 5 seconds at most. A task of 500 steps ran too.

I couldn't see the report in a browser, since there was none. The plan is the first review's, unless a case says otherwise.

### Bugs

**5. An amount that wraps loses its minus, or becomes two figures.** Since fixed.
- Input: de, it and rm show `We pay %s today.` in their own words, with `CHF 200.00` on one row. fr has a debit, which its program wraps at a space:

      │ Nous versons ce jour -CHF    │
      │ 200,00 au client.            │

- Right: a figure finding for fr, as there is in a wider box. The amounts differ by 400 (rule 4), and README.md says that any value may wrap. NOTES.md keeps a currency to its amount's row, but doesn't say that the sign goes with it.
- Seen: no problems, and exit 0. And if all four rightly show `-CHF 200.00`, fr is blamed: `this has 200,00 where de has -CHF 200.00`.
- A right amount also fails if the row ends among its digits. With `amounts 1 234,50` (a plain space), `1` above `200,00` gets `this has 1 where de has 1’200.00`. So does an amount that the terminal wraps at column 80, as in `this has 12’45 where fr has 12 450,35`.

**6. A clash is missed, and the key of another item is pressed, if an item has a different key from the one in its own catalog.** Since fixed.
- Input: a curses menu underlines its keys. rm has `Status` for the heading `Status`, and `&Stampar` for `&Print`. It has no translation of the item `&Status`, so it shows the German `&Status`, above `Stampar`. Both have the S underlined. The task is `see Claim`, `choose &Print`, `see Receipt`, and either item leads to a receipt.
- Right: `rm clashing shortcut`, and rm stops without pressing the key (rule 5). NOTES.md says that an untranslated item has the key of the text that's shown.
- Seen: rm is sent `s` and runs Status. There are no problems, and it exits with 0.
- The same happens if fr has `O&ptions` but shows the msgid `&Options`, with the O underlined. Beside `&Ouvrir` no clash is reported, and `choose &Open` runs Options. `choose &Options` presses `p`, which isn't the key that's shown.

**7. A box that loses a left corner passes, if it does so in two versions.**
- Input: a box is 22 columns wide, with a centered title. `Zahlung bestätigen` and `Confermar pajament` fit. `Confirmation du versement` and `Conferma del versamento` overwrite the whole top edge:

      Confirmation du versement
        │                    │
        │ Versement          │
        └────────────────────┘

- Right: a broken border for fr and for it, since text has overwritten it (README.md). With a short Italian title, fr does get one.
- Seen: no problems, and exit 0. Text over the bottom left corner passes too, in two versions or in all four.

**8. A message isn't recognized whole if a value takes three rows, or two values are padded between its words.**
- Input: de has `Als Grund wurde %s angegeben.`, and fr has `Le motif indiqué est %s selon le client.`. The value is `Wasserrohrbruch im Keller an der Bahnhofstrasse in Chur`, and Python's textwrap wraps the text, one space in from a box's walls. In (a) the width is 30, and fr shows the German. In (b) it's 40, and each shows its own.
- Right: (a) is untranslated (SPEC.md), and (b) has no problem. With a short value, a like message came out right at all 50 widths.
- Seen: (a) exits with 0. In (b) de and fr are called clipped, as in `"Le motif indiqué est {} selon le client." is cut off after "Le motif indiqué est"`.
- The same goes for `Kunde %-12s %10s bezahlt` on one row, with `Meier` and `200`. It passes on a French screen, and `see` doesn't find it on a German one. With values that fill their widths, it's reported as untranslated. NOTES.md ends a value at two spaces, but these are the format's own padding.

**9. A message with `%<PRIu64>` isn't recognized.** That's how gettext writes C's `"%" PRIu64`. git's German catalog has such a placeholder over 130 times.
- Input: de has `%<PRIu64> Fälle sind offen`, and the others have their own. fr shows `12 Fälle sind offen`.
- Right: untranslated, as it is with `%lu`. README.md says that placeholders may be printf's.
- Seen: no problems, and exit 0. A `see` of that message loses all four versions on the right screens. German also passes on a French screen if the message has `%m`, `% .2f` or `20%02d`.

**10. An overwritten divider passes in an ASCII table, if it's on the row beside a ruled line.**
- Input: the other versions' texts fit their cells, and fr has:

      +----------------------+--------------+
      | Versement            |              |
      +----------------------+--------------+
      | Confirmation du versement           |
      | Meier                |              |
      | Meier                |              |
      +----------------------+--------------+

- Right: `fr broken border`. That's what it gets on the middle one of the three rows, or on any of them if the table is drawn with `│` and `┼`.
- Seen: no problems, and exit 0, on the first row and on the last.

**11. What a dialog covers is reported as a fault.**
- Input: a dialog is centered over a form, and is as wide as its question. The French one is the widest, and hides the front of `12 450,35`:

      │ Versement   │ Voulez-vous vraiment payer ? │50,35        │

- Right: no problem. All four have the same amount, and a dialog that hides a wall is already allowed for.
- Seen: `fr figure: at "Payout", this has 50,35 where de has 12’450.35`, and exit 1. A dialog over the end of a label blames all four, as in `"Versicherte Person" is cut off after "Versicherte"`.

**12. With a short timeout, a version that's lost can make the others lose their way.**
- Input: the plan has `screen 200x60` and `timeout 1s`, and each catalog has git's 5,500 or so messages. fr is on a wrong screen that's full of git's French messages, with a counter that ticks each second. The others show the right screen, which is one line, 0.4 seconds after they start and after each of three keys.
- Right: only fr loses its way (SPEC.md, rule 2). That's so if fr just hangs.
- Seen: in three runs of four, two or three of the others got `lost its way: the screen was still changing after 1s`. I didn't see it with a timeout of 2 seconds or more.

### For the owner to decide

These follow from README.md or NOTES.md, or may be meant. I saw each one, and each could hurt.

A key may be pressed for the wrong item:
- **A highlighted item can hide a clash.** `&Payer` is in reverse, with no underline, beside `Im&primer`. If the catalog also has a plain `Payer`, no clash is reported, and `choose &Print` pays.
- **A slow version gets a key that was found on its last screen.** After `press enter`, fr takes a second to draw. `choose &Pay` finds the item on the old screen, and its key goes to the new one, where the other versions stop.

A real fault passes, with exit 0:
- **A wrapped currency isn't compared.** In bug 5's box, `EUR` above `200,00` passes against `CHF 200.00`. Since fixed.
- **A table is empty if its first key is also a menu item's text,** such as `Glas` where the catalog has `&Glas`. There's no warning, and amounts under the wrong headings then pass.
- **A label that's cut in all but the German version can pass,** since only one screen then shows it. That's so if it loses its front, as in `onne assurée`, or a value in small letters overwrites its end, as in `Personne assuanna@example.ch`.
- **Outside a table, messages may change places.** `Payout Yes` and `Excess No` pass against `Payout No` and `Excess Yes`.
- **What has scrolled off the screen isn't compared,** even a wrong amount.
- **Also:** `2½` passes against `2¼`, `0042` against `42`, and a cell's `✓` against `✗`. Garbled accents such as `GebÃ¼hr` pass if three versions have some. So does German on a French screen if its catalog text has escape codes for bold, and a wall that's pushed aside where there's no box with corners.

A right screen fails:
- A row of tabs, whose open tab joins the box below it with `└`, gets a broken border in all four versions.
- A message that the program hyphenates as it wraps, as in `dreis-` above `sig`, is called clipped.
- A cursor that's `*` or `->` is part of a table's key, so rows in another order are reported.

Last, `--report` refuses to overwrite the plan or a catalog, but does overwrite the program that a `run` line names.
