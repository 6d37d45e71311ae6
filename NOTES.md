# Notes

There are no open questions.

## Rules that must always hold
Where today's program falls short of a rule, the rule says so, and README.md says more.

1. Screens are only compared with those from the same step of the same task.
2. A version that loses its way gets no more keys, and the others carry on. *Exception:* with a short timeout, tracing its screen can make the others late.
3. A menu item is chosen by the key that the screen marks for it, or else by the one that its text has in the catalog, and never by a key that two items of its menu share. A mark on a letter that no catalog or msgid gives that text is ignored. *Exceptions:* a highlighted item may be taken for a title, and a slow version's key may be found on its previous screen.
4. Text that a language's own catalog has is never called untranslated, even if another catalog has it too. *Exception:* a word inside a message that isn't recognized whole.
5. A message that two versions show is never absent from a third without a finding. *Exceptions:* its text is elsewhere on the third screen, even in a name or as another message, or the message isn't recognized whole.
6. A message gets the same findings with its own blank lines and indents as with plain line breaks.
7. Amounts are compared exactly. A difference in any digit, sign or currency is reported. Local formatting, padding, and wrapping between a message's words neither hide a difference nor invent one. This holds as far as the rules below can settle what a dash or a currency belongs to. *Exceptions:* an amount that a dialog partly covers, and one that wraps in a message that isn't recognized whole.
8. Versions that show the same date, in the forms below, are never reported for it. A different day, month or year always is. *Exception:* a date that a dialog partly covers.
9. A figure in the wrong place is reported. That's the wrong row or paired column of a table, or the row of the wrong label, if every version shows both labels.
10. A table's layout never changes its findings. That goes for the order of its paired columns, and of rows with distinct keys, for where a cursor stands, and for whether one space or several part its columns, if its headings are all messages. It holds as far as the rules below can settle which space parts two columns, and whose a dash, a currency or a group of digits is. *Exception:* a cursor that changes how an amount is read.
11. A run fails if it has a problem that no `known` line matches exactly, or if a version lost its way, even if the loss is known. A failed run's report never looks like a pass.
12. A `known` line never removes a problem from the output or the report.

A table is one that a step's `table` line names, as the rules below read it.

## Other rules

### Running the versions
- A plan may have any number of languages from two up. They run at the same time, and the tasks run one after another.
- A version gets TERM=xterm-256color unless the plan sets it, and doesn't inherit COLUMNS or LINES.
- After a step's last key, the screen has to change. One that never stops changing, as with a spinner, loses its way. A ticking clock counts as a change, so only the step's messages then tell its screen from the last one.
- A task may end with the program exiting with 0. Any other exit loses its way.
- At the end of a task, a version gets SIGHUP. A second later, it and all that it started are killed.

### Messages
- Text is matched with its case. A message with no letters isn't traced. Any other may wrap over rows. It goes on over as many blank rows as it has itself, or fewer, and a line that it indents may start anywhere between the same walls.
- A message still counts for `see` and `choose` if it's untranslated, or is clipped but recognizable. But a language's own text for one message never counts as another that it translates, as the French `Location` might for the English.
- A fuzzy or blank translation counts as none, as it does in gettext. So its message is reported as untranslated even if the msgid happens to be right, such as "Total".
- Text that's in no catalog is taken for data. So is another language's word among other words, unless some version shows that message translated, or it has a marked key.
- For a finding that a message is missing, a version doesn't count as showing it among words that no catalog has, since there it may be part of a name. *Exception:* that's enough to spare the version itself. Unless every other version shows it, the finding lists those that do, in the plan's order.
- A message that just stops short is clipped only if another version shows it, or dots follow it, or a good part of it runs up to a border. *Exception:* a whole message may be called clipped if it writes part of an amount itself, if its value takes three rows, or if a dialog covers its end.
- A language's own text with dots after it, such as `Total…`, isn't untranslated. It's only clipped if the other screens point to a longer message that begins with it.

### Values and wrapping
- A message's value ends at two spaces, unless they're an amount's padding. So the padding that `%-12s` asks for ends it too.
- Placeholders with only spaces between them count as one, unless their place has just a figure for each.
- Between a message's words, a figure is read as if its rows were one, with one space for the program's break and nothing for the terminal's. That goes for a date or a time too, and for a sign or currency in the message's own text. A break is the terminal's only if text ran past the last column, with no wall in between. A figure is on the row where its digits begin, and the report marks it on all of its rows.
- A value may wrap once, or at each of the message's own line breaks. It only goes on past further rows that begin or end with a part of its amount, and if it has no more figures than placeholders. Otherwise the message isn't recognized whole, and its amount is read row by row.
- A value at the start or the end of a message ends with its row, unless the terminal wrapped it there. A dot of padding may be taken for the message's last full stop, and then that's its end.
- A message's own line break always parts figures. If there's one between two placeholders with no words between them, so does any of the program's breaks in their values.

### Menus
- An item's key is marked if it's in brackets, has a style of its own, or stands alone before the item, as in `s Save`. Brackets around a whole item mark no key. Of two letters, the marked one is underlined, or else bold, or else unlike what follows the item.
- Without a mark, text that's also a message with no shortcut is taken for that message, and text among other words is only an item if it comes first and no key on the screen is marked. A marked item is chosen before a title with the same text.
- An item has the same key for clashes as for choosing, and its case is ignored. An untranslated item has the key of the text that's shown.

### Borders
- Letters or digits in a box's bottom edge or divider break its border, unless every version has some there. In its top edge they're a title, unless no other version has one. *Exceptions:* text over a left corner in two versions or more, and text over an ASCII table's upright divider on the row beside a ruled line.

### Amounts
- 12.5 equals 12.50, .50 equals 0.50 if no text touches its point, and the Swiss 12.– or 12.-- equals 12.
- A figure that doesn't fit its language's format is read by the others' formats if they agree, and is otherwise compared as text, with its sign. It then counts as an amount if it seems to have decimals, as 1,234.50 does. One like 756.1234.5678.97 only gets a currency that no amount takes.
- If a language's `amounts` line has a plain space, "12 450" is one figure on every screen. Write a no-break space there if the program uses one.
- Padding is spaces, colons, square brackets, stars, underscores and dots. A full stop isn't padding. A single dot before digits is a decimal mark in `CHF .50`, and padding in `CHF .200.00`.
- An amount is quoted from its minus to its last digit, with each run of spaces shortened to one. A minus, `.–` or `.--` after the digits is quoted too, and so are parentheses that make it negative. A finding about a currency puts its code first, unless the quote shows the currency, as `-Fr. 200.00` does.

### Currencies
- CHF, Fr., fr., Fr, SFr., sFr. and sFr are one currency, and so are USD, $, US$ and $US, EUR and €, and GBP and £. An amount has one at most, and a version may leave it out.
- A currency may be any amount of padding from its amount, on the same row, with nothing else but a sign between them.
- It belongs to the amount after it, unless it stands at most one space after an amount that has no currency before it. With no amount after it, it belongs to the one before. So in `100.00   CHF   200.00   EUR` it's 200.00's. After an input field, that space is counted from the field's end, if the first amount has decimals or the second is in a field too. So `[1] CHF 200` is 200 francs.

### Signs
- A minus that touches the front of an amount's currency, or stands between that currency and the digits, is the amount's sign, whatever the padding. So are parentheses, in a language that uses them, and a minus that touches the amount's brackets or fill, as in `-[  200.00]`, `-***200.00` or `[200.00]-`.
- A lone dash one space before an amount, or before its currency, is a minus if the amount has a currency or decimals, and the dash follows two spaces or is first in its row, box or input field. `12.–` counts as having decimals. So `Auszahlung - 200.00`, `10 – 20` and a list's `- 3` are positive.
- A minus that touches the front of any other three capitals is the sign of the amount after them, as in `-JPY 900`, unless they're themselves a message. They are if any catalog or msgid has them as a whole text, with or without punctuation, as in `TVA :`. A minus before any other word is no sign.
- A dash that joins words is no minus, as in `Total-CHF 5`, `50-CHF-Gutschein` or `4711 - Fr. Meier`. Nor is the one in `[10]-[20]` or `[-] 200.00`, or one that joins two figures with only a currency or `%` and no space between them, as in `10%-20%` or `€10-€20`.
- The long dash `—` is a minus only where it touches the front of an amount or of its currency.

### Dates and times
- Dates are day, month and year, or ISO, on one row. One space may follow each point. A day-month-year date may have a two-digit year, which matches any year that ends in those digits. Of the versions that agree on the rest of a date, those that write the century have to agree, and only they are blamed or listed when they don't.
- A space after a point parts two figures if what follows is a date, an amount or a time by itself, as in `1. 08. 01. 27`, `1. 12.50` or `08.01. 14:30`. With a space after just one of its points, a date needs a day and a month that could be real.
- `14:30`, `14h30`, `14 h 30` and `14.30 Uhr` are times of day. Digits that no clock could show, such as the ratio `80:20`, are figures. So are a bare `14.30`, and hours of work such as `2.50 h`.

### Pairing figures
- Outside a table, a figure is paired by its message's placeholder, or else by the nearest message on its row, or else in reading order. Where every version shows two labels, a figure at one never matches a figure at the other, so both rows are reported. A figure on a row with no such label may match one at any, since it may have wrapped.
- In a table, a cell's figures are paired as a screen's are, but only by the messages in that cell. So are a heading's own figures, whose findings name no row.
- A figure in a message's own text may be reordered or spelled out, and a plural form may spell out the number 1, but no other. The versions that do write it in digits have to agree.
- The versions outside the majority are blamed for a figure. Without a majority, all are.
- For `varies` on a plain label, a wall parts two figures as two spaces do, and the padding beside a currency doesn't. Of two figures that are equally near, the one after the label varies.

### A table's headings
- The headings are on the row that shows the key's heading with the most other messages, the topmost if several tie. Untranslated or clipped headings count, as for `see`.
- Each message on that row is a heading of its own, with all its words and values, even one space from the next. Other words in its cell, and anything in parentheses, go with the message on their left, or else with the first. A symbol that touches a message, as in `▲Status`, goes with it. A parenthesis that's never closed encloses nothing. A cell with no message is one heading.
- Among close headings, a value at either end of a message reaches to the next message, and has at least its nearest word, even if that's a message. But a text that may be `Claim` as well as `Claim %s` is only sure of a word with a digit.
- A heading is its message, whatever else it has, as in `Payout (CHF)`. Of headings with the same message, those with the same figures are paired first, then those with the same messages in their values or parentheses, and the rest from left to right.

### A table's rows
- A table stays inside the box around it. A box beside it or over it isn't part of it, but one that starts right under the key's heading, or after one blank row, holds its rows.
- A ruled line has no letters or digits. A row with only upright walls is blank. One blank row before the first row is skipped.
- A row with a menu item is a menu, unless no item's key is marked there and the row has a key with no message in it.
- A row with no key continues the one above, but after a ruled line it ends the table. Right under the headings it continues them, even after the blank row that's skipped. The rest of a wrapped message isn't a key.
- A cursor counts as blank at the front of any cell, with or without spaces after it, so one alone on a row makes a blank row, and the key `> 1000` matches `1000`. Several in a row are all cursors, and a finding doesn't quote them. A `>` that's in a message's own text isn't one.

### A table's cells and keys
- Walls, and gaps of two spaces or more, part cells. An amount's padding doesn't. One space does if it's between two headings, and no row has text at that place. If several such spaces line up, it's the one that cuts the fewest cells, then the one that's least often between two words that no catalog has, and then the last.
- A space that parts two columns counts as a gap for all else. So a message may wrap there, and isn't among the next column's words. It's never one between a message and its value. Text that ends one space before a column, and reaches no heading, is the left column's if that would otherwise be empty, unless the text goes on to end flush with the right one's heading.
- A cell belongs to the only heading between the same walls. Failing that, it's the heading that it overlaps, else the nearest on its left, else the first. In a cell that overlaps two, each message, figure or other word goes by its own place, and an amount's sign goes with its digits.
- Below the headings, a cell is a message if it has just one, and no letters outside that and its values. A `data` text doesn't count toward the two versions that make a cell's message be compared. A text that several messages share may be any of them.
- A key leaves out a message's own figures and those that vary, an amount's currency, and dots that stand alone. Its dates match as other dates do, and its times of day in any of their forms.
- A currency that stands under the key's heading, with its amount in another column, is part of the key, unless a gap parts it from a key on its left. So are three other capitals that follow a minus.
- A finding about a whole row comes before those about its cells. Rows with equal keys share a finding if its words are the same. An empty cell is marked under its heading.

### Known problems and the report
- A `known` text is matched against the line as it's printed, where a control character or a direction mark is U+FFFD, and before ` (known)` is added. Spaces around the text are dropped, as for any value in a plan, and those inside it count.
- A `known` text is listed as not found even if its problem is on a screen that a version didn't reach.
- If all of a failed run's problems are known, standard error says that a loss failed it.
- The report shows bold, underlined and reversed text, but not the program's colors.
