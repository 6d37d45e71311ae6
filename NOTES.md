# Notes

## Open questions
- The spec names no catalog format. This reads gettext's .po files, in UTF-8.
- The spec doesn't say how anyone knows that a version is still on its way. Here each step of a task names the messages that its screen has to show.

## Rules that must always hold
1. Screens are only compared with those from the same step of the same task.
2. A version that loses its way gets no more keys, and the others carry on.
3. Text that a language's own catalog has is never called untranslated, even if another catalog has it too.
4. Amounts are compared exactly. A difference in any digit is reported, and a difference in local formatting never is.
5. A menu is chosen by the key that this language shows for it, and never by a key that two of its items share.
6. A run in which a version lost its way never passes.
