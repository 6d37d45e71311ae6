List the open claims, step 2 (Open claims, Number)
  fr clipped: "en cours d’examen" is cut off after "en cours d’e"

Settle a claim, step 3 (Claim %s, Payout)
  fr broken border: the box at row 1, column 1 is broken on row 8
  it figure: at "Payout", this has 12’280.40 where de has 12’280.35; fr has 12 280,35; rm has 12’280.35
  rm clashing shortcut: "Pajar" and "Stampar" have the same key, p
  rm untranslated: "Selbstbehalt" is the de text of "Excess", which has no translation

Settle a claim, step 4 (Receipt)
  it figure: at "{amount} will be paid to {name} within 30 days.", this has 12’280.40 where de has 12’280.35; fr has 12 280,35
  rm lost its way: can't choose "Pajar", since "Stampar" has the key p too

de: 0 problems
fr: 2 problems
it: 2 problems
rm: 3 problems
