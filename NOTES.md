# Notes

## Open questions
- What if a screen marks a letter that no catalog gives an item's text? That may be a key that the program chose for itself, or a search's highlight. The ticket only names the catalogs' keys, so such a mark is ignored, and the catalog's key is pressed. The version could be stopped there instead.

## Rules that must always hold
1. Screens are only compared with those from the same step of the same task.
2. A version that loses its way gets no more keys, and the others carry on.
3. Text that a language's own catalog has is never called untranslated, even if another catalog has it too.
4. Amounts are compared exactly. A difference in any digit is reported, and a difference in local formatting never is.
5. A menu item is chosen by the key that the screen marks for it, or else by the one that its text has in the catalog, and never by a key that two of its items share.
6. A run in which a version lost its way never passes, even if the loss is known.
7. Lining amounts up never hides a difference in currency or sign.
8. Versions that show the same money are never reported because they pad it differently.
9. A message that two versions show is never absent from a third without a finding.
10. An amount that one version puts at the wrong label is reported.
11. Versions that show the same date, in the forms below, are never reported for it. A different day, month or year always is.
12. Tables with the same rows and distinct keys are never reported for the order of rows or paired columns.
13. A figure in the wrong row of a table, or the wrong paired column, is reported.
14. A table whose headings are all messages gets the same findings whether one space or several part its columns.
15. Where a cursor stands never changes a table's findings.
16. A problem that no `known` line matches exactly fails the run.
17. A `known` line never removes a problem from the output or the report.
18. A message gets the same findings with its own blank lines and indents as with plain line breaks.
19. Wrapping a message never hides or invents a difference in an amount between its words.
20. A failed run's report never looks like a pass.

Rule 5 knows a mark only on a key that some catalog or the msgid gives that text. Rules 7 and 8 hold as far as a screen can settle what a dash or a currency belongs to. README.md's limits give the rules for the rest. Rule 10 holds where every version shows both labels, and for a figure on a label's own row. Rules 12 to 15 hold for a step with a `table` line, as README.md's limits read its table. Rule 14 holds as far as those limits can settle whose a dash, a currency or a group of digits is, and which space parts two columns. Rule 15 gives way where a cursor changes how an amount is read, as those limits say. Rule 19 holds where the message is recognized whole, within those limits.

## Other rules
- A plan may have any number of languages from two up. They run at the same time, and the tasks run one after another.
- After a step's last key, the screen has to change. One that never stops changing, as with a spinner, loses its way. A ticking clock counts as a change, so only the step's messages then tell its screen from the last one.
- A message still counts for `see` and `choose` if it's untranslated, or is clipped but recognizable. An untranslated item is chosen by the key of the text that's shown. But a language's own text for one message never counts as another that it translates, as the French `Location` might for the English.
- If the key that a task needs is shared by two menu items, that version stops without pressing it.
- A task may end with the program exiting with 0. Any other exit loses its way.
- At the end of a task, a version gets SIGHUP. A second later, it and all that it started are killed.
- A version gets TERM=xterm-256color unless the plan sets it, and doesn't inherit COLUMNS or LINES.
- A fuzzy or blank translation counts as none, as it does in gettext. So its message is reported as untranslated even if the msgid happens to be right, such as "Total".
- Text is matched with its case. A message with no letters isn't traced. Any other may wrap over rows. It goes on over as many blank rows as it has itself, or fewer, and a line that it indents may start anywhere between the same walls.
- Text that's in no catalog is taken for data. So is another language's word among other words, unless some version shows that message translated, or it has a marked key.
- For a finding that a message is missing, a version doesn't count as showing it among words that no catalog has, since there it may be part of a name. Unless every other version shows it, the finding lists those that do, in the plan's order.
- A language's own text with dots after it, such as `Total…`, isn't untranslated. It's only clipped if the other screens point to a longer message that begins with it.
- A message that just stops short is clipped only if another version shows it, or dots follow it, or a good part of it runs up to a border.
- Letters or digits in a box's bottom edge or divider break its border, unless every version has some there. In its top edge they're a title, unless no other version has one.
- A menu is the items in one box, or those outside all boxes. Shortcuts ignore case.
- An item's key is marked if it's in brackets, has a style of its own, or stands alone before the item, as in `s Save`. Without a mark, text that's also a message with no shortcut is taken for that message, and text among other words is only an item if it comes first and no key on the screen is marked.
- If the screen marks the key that any catalog or the msgid gives an item's text, that's the item's key, for clashes and for choosing. A marked item is chosen before a title with the same text. Brackets around a whole item mark no key. Of two letters, the marked one is underlined, or else bold, or else unlike what follows the item.
- A message's value ends at two spaces, unless they're an amount's padding.
- Placeholders with only spaces between them count as one, unless their place has just a figure for each.
- Outside a table, a figure is paired by its message's placeholder, or else by the nearest message on its row, or else in reading order. Where every version shows two labels, a figure at one never matches a figure at the other, so both rows are reported. A figure on a row with no such label may match one at any, since it may have wrapped.
- For `varies` on a plain label, a wall parts two figures as two spaces do, and the padding beside a currency doesn't. Of two figures that are equally near, the one after the label varies.
- A figure in a message's own text may be reordered or spelled out, and a plural form may spell out the number 1, but no other. The versions that do write it in digits have to agree.
- The versions outside the majority are blamed for a figure. Without a majority, all are.
- 12.5 equals 12.50, .50 equals 0.50 if no text touches its point, and the Swiss 12.– or 12.-- equals 12. CHF, Fr., fr., Fr, SFr., sFr. and sFr are one currency, and so are USD, $, US$ and $US. EUR and GBP are known too. A version may leave the currency out.
- Padding is spaces, colons, square brackets, stars, underscores and dots. A full stop isn't padding. A single dot before digits is a decimal mark in `CHF .50`, and padding in `CHF .200.00`.
- Between a message's words, a figure is read as if its rows were one, with one space for the program's break and nothing for the terminal's. That goes for a date or a time too, and for a sign or currency in the message's own text. A break is the terminal's only if text ran past the last column, with no wall in between. The message's own line breaks part figures. A figure is on the row where its digits begin, and the report marks it on all of its rows.
- Otherwise a currency may be any amount of padding from its amount, on the same row, with nothing else but a sign between them. It belongs to the amount after it, unless it stands at most one space after an amount that has no currency before it. With no amount after it, it belongs to the one before. An amount has one currency at most.
- A minus that touches the front of an amount's currency, or stands between that currency and the digits, is the amount's sign, whatever the padding. So are parentheses, in a language that uses them, and a minus that touches the amount's brackets or fill, as in `-[  200.00]`, `-***200.00` or `[200.00]-`. A dash that joins words is no minus, as in `Total-CHF 5`, `50-CHF-Gutschein` or `4711 - Fr. Meier`. Nor is the one in `[10]-[20]` or `[-] 200.00`.
- Three capitals are themselves a message if any catalog or msgid has them as a whole text, with or without punctuation, as in `TVA :`. In a table's key column, other capitals that follow a minus are part of the key, as a currency is.
- A dash that joins two figures, with only a currency or `%` and no space between them, is neither one's sign, as in `10%-20%` or `€10-€20`. The one in `10 CHF-20` is still the 20's.
- The long dash `—` is a minus only where it touches the front of an amount or of its currency.
- An amount is quoted from its minus to its last digit, with each run of spaces shortened to one. A minus, `.–` or `.--` after the digits is quoted too, and so are parentheses that make it negative. A finding about a currency puts its code first, unless the quote shows the currency, as `-Fr. 200.00` does.
- A figure that doesn't fit its language's format is read by the others' formats if they agree, and is otherwise compared as text, with its sign. It then counts as an amount if it seems to have decimals, as 1,234.50 does. One like 756.1234.5678.97 only gets a currency that no amount takes.
- If a language's `amounts` line has a plain space, "12 450" is one figure on every screen. Write a no-break space there if the program uses one.
- Dates are day, month and year, or ISO, on one row. One space may follow each point. A day-month-year date may have a two-digit year, which matches any year that ends in those digits. Of the versions that agree on the rest of a date, those that write the century have to agree, and only they are blamed or listed when they don't.
- A space after a point parts two figures if what follows is a date, an amount or a time by itself, as in `1. 08. 01. 27`, `1. 12.50` or `08.01. 14:30`. With a space after just one of its points, a date needs a day and a month that could be real.
- `14:30`, `14h30`, `14 h 30` and `14.30 Uhr` are times of day, which aren't compared. Digits that no clock could show, such as the ratio `80:20`, are figures. So are a bare `14.30`, and hours of work such as `2.50 h`.
- In a table, a cell's figures are paired as a screen's are, but only by the messages in that cell. So are a heading's own figures, whose findings name no row.
- A heading is its message, whatever else it has, as in `Payout (CHF)`. Of headings with the same message, those with the same figures are paired first, then those with the same messages in their values or parentheses, and the rest from left to right.
- Among close headings, a value at either end of a message reaches to the next message, and has at least its nearest word, even if that's a message. But a text that may be `Claim` as well as `Claim %s` is only sure of a word with a digit. A symbol that touches a message, as in `▲Status`, goes with it. A parenthesis that's never closed encloses nothing.
- Any other cell is a message if it has just one, and no letters outside that and its values. A `data` text doesn't count toward the two versions that make a cell's message be compared. A text that several messages share may be any of them.
- A row with a menu item is a menu, unless no item's key is marked there and the row has a key with no message in it.
- A ruled line has no letters or digits. A row with only upright walls is blank. A box beside a table or over it isn't part of it, but one that starts right under the key's heading, or after one blank row, holds its rows.
- A space that parts two columns counts as a gap for all else. So a message may wrap there, and isn't among the next column's words. It's never one between a message and its value. Text that ends one space before a column, and reaches no heading, is the left column's if that would otherwise be empty, unless the text goes on to end flush with the right one's heading.
- A cursor counts as blank at the front of any cell, so one alone on a row makes a blank row. Several in a row are all cursors. A `>` that's in a message's own text isn't one.
- The rest of a wrapped message isn't a key. A row with no key right under the headings continues them, even after the blank row that's skipped.
- A key leaves out a message's own figures and those that vary, an amount's currency, and dots that stand alone. Its dates match as other dates do, and its times of day in any of their forms. A currency that stands under the key's heading, with its amount in another column, is part of the key, unless a gap parts it from a key on its left.
- A finding about a whole row comes before those about its cells. Rows with equal keys share a finding if its words are the same. An empty cell is marked under its heading.
- A `known` text is matched against the line as it's printed, where a control character or a direction mark is U+FFFD, and before ` (known)` is added. Spaces around the text are dropped, as for any value in a plan, and those inside it count.
- A `known` text is listed as not found even if its problem is on a screen that a version didn't reach.
- If all of a failed run's problems are known, standard error says that a loss failed it.
- The report shows bold, underlined and reversed text, but not the program's colors.
