# Reviews

## 2027-01-09, at f39c14e

I ran the built program on about 200 handmade cases: amounts, dates, messages, boxes, tables, menus, catalogs and `known` lines. They included versions that crash, hang, flood or leave children behind, screens up to 4096x4096, 10,000 messages that begin alike, and the real catalogs of coreutils and grep. 60,000 random steps gave no panic or hang. In 3,000 more, copying every problem into a `known` line passed and kept them all printed, and leaving one out failed the run.

Unless a case says otherwise, the plan is like the first in examples.jsonl: de, fr, it and rm each `cat` a screen, and the one step is `see Claim`. Every screen has that title, and each label is in its own language.

### Bugs

**1. A minus is lost before `US$`, `sFr.` or `Fr`, so a debit passes as a credit.**
- Input: at `Payout`, de, it and rm show `-US$ 200.00`, and fr shows `US$ 200.00`. The same goes for `-sFr. 200.00`, `-Fr 200.00` and `-JPY 200.00`.
- Right: a figure finding for fr, as there is with `-SFr. 200.00`. The amounts differ by 400, and SPEC.md says that they're compared exactly. README.md's limits say that other currencies aren't compared, but not that they hide the sign.
- Seen: no problems, and exit 0. And if fr rightly shows `-200,00 $US`, it's blamed: `this has -200,00 where de has 200.00`.

**2. A message with a blank line in it is never recognized whole.**
- Input: the msgid is `Closed.\n\nThe fee is due.`, with these texts, each printed as it's written.

      de  Der Fall ist abgeschlossen.\n\nDie Gebühr ist fällig.
      fr  Le sinistre est clos.\n\nLes frais sont dus.
      it  Il sinistro è chiuso.\n\nLa tassa è dovuta.
      rm  Il cas da donn è serrà.\n\nLa taxa è debitada.

  In (a), fr shows the German text. In (b), fr shows none. In (c), each shows its own in full, one space in from the left wall of a box that's 29 columns wide inside.
- Right: (a) is untranslated (SPEC.md), (b) is missing (rule 9), and (c) has no problem. With one `\n` in place of two, (a) and (c) come out right.
- Seen: (a) and (b) exit with 0. In (c) all four are called clipped, as in `"Der Fall ist abgeschlossen. Die Gebühr ist fällig." is cut off after "Der Fall ist abgeschlossen."`. The real `wc --help` gets such a finding in German.
- It also breaks rule 3. Let de have `Status` for a message that rm has as `Stadi`. When rm shows its own `Il cas è serrà.\n\nStatus: %s`, it gets `rm untranslated: "Status" is the de text of "Status"`.
- A message whose later lines start beyond the end of its first fares no better. `see` doesn't find `Choix:\n        un ici\n        deux là`, so the version loses its way on the right screen.

**3. A missing label passes if its word is anywhere else on the screen, even in a name.**
- Input: every version shows `Total Suisse SA` at `Name`. On the row above, de, it and rm show their `Total` label and `200.00`, and fr shows just the `200.00`. The French for `Total` is `Total`.
- Right: `fr missing: "Total" is on every other screen, but not on this one` (rule 9). That's what it says if the name is `Meier Suisse SA`. NOTES.md says that a word among others doesn't count as showing a message.
- Seen: no problems, and exit 0.
- The same happens when two messages share a text. With `Cancel` and `Undo` both `Annuler` in French, and both on the other three screens, fr passes with a single `Annuler`.

**4. A message that writes part of an amount itself, as in `Fr. %d.–`, isn't recognized whole.**
- Input: de has `Gebühr von Fr. %d.– bezahlt`, fr `Frais de %d fr. payés`, it `Tassa di %d fr. pagata` and rm `Taxa da %d fr. pajada`. Each shows its own, with 20.
- Right: no problem. All of the text is there, and that's the usual way to write whole francs.
- Seen: `de clipped: "Gebühr von Fr. {}.– bezahlt" is cut off after "Gebühr von Fr."`, and exit 1.
- It hides faults too. With `Gebühr: %d.%02d Franken` in de and `Frais : %d,%02d francs` in fr, a French screen that shows `Gebühr: 20.50 Franken` passes, and a `see` of that message loses every version on the right screen. A de text of `Eröffnet am %02d.%02d.%d` is called clipped if the others have `%s` for the date.

### For the owner to decide

These follow from README.md or NOTES.md, or may be meant. I saw each one, and each could hurt.

A real fault passes, with exit 0:
- **`varies` can cover another label's amount.** With `varies Claim %s`, `Fall 17 - Auszahlung: 200.00` passes against `Dossier 18 - Versement: 900,00`, since a value runs on to a gap of two spaces. README.md's limits only warn of a figure one space after the value.
- **A blank row under the headings empties a table, with no warning.** Below it, `Meier 200`, `Favre 300` passes against `Favre 200`, `Meier 300`. The same rows in another order are reported.
- **A `known` line can hide new damage.** A border's line names only its first broken row. With `… is broken on row 3` known, the box may break on row 4 too.
- **A currency is only compared right beside its amount.** `Auszahlung (CHF)   200` passes against `Versement (EUR)   200`. So do the headings `Betrag in CHF` and `Montant en EUR`, and `2 Mio. CHF` against `2 mio. EUR`. `CHF 10` passes against `US$ 10`, `10 euros` or `10%`.
- **A translation may drop an amount.** `Des frais sont dus` passes against `Die Gebühr beträgt CHF 250.00`, as if it had spelled the figure out. Two figures in a message's own text may also be swapped.
- **A label that's cut in every version passes,** as `Versicherte Pe`, `Personne assur`, `Persona assicu` and `Persuna assicu` do, two spaces before their values. One narrow column is enough to cause that.
- **Some German on a French screen passes:** `Versichert Anna Meier` if every version shows it so, though each has a translation of `Versichert`, and `AUSZAHLUNG` where a program puts its labels in capitals.
- **Labels above their values aren't paired with them.** `Payout` over 200 and `Excess` over 50 passes against `Excess` over 200 and `Payout` over 50.
- **The keys `1.1` and `1.10` are one key.** Their rows' amounts may be exchanged unnoticed if the rows are too, and the right rows in another order are reported.
- **Some signs aren't read.** `200.00 CHF-`, `> - 5.00`, and a minus that's a no-break hyphen (U+2011) all pass as positive.
- **Also:** `8. Januar 2027` passes against `8 février 2027`, an unfilled `Client %s` against `Kunde Meier`, and an error message that just one version shows. A key's echo is enough to reach a step whose message was on the last screen.

A key may be pressed for the wrong item:
- `Pay` and `Print` both have `p`, in two boxes of one screen. `choose &Pay` presses it, and no clash is reported.

A right screen fails:
- The Swiss `Fr. –.50` is read as negative, and so differs from `0,50 fr.`.
- A total with no key and no ruled line above it joins the last row. So a table that's sorted differently in one language gets two figure findings.
- If a translation moves a value to its other end, the figures beside it go with it. `Nummer 7, 3 Fälle offen, Total 9` against `Numéro 7, Cas ouverts : 3, Total 9` gets four findings.
- A policy number `12.345` on all four screens blames all four, if a language groups with points: `this has 12.345 where fr has 12.345`.
- `08.01.` differs from `08/01`, and `8.00–12.00 Uhr` from `8h00–12h00`.
