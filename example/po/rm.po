msgid ""
msgstr ""
"Language: rm_CH\n"
"Content-Type: text/plain; charset=UTF-8\n"

msgid "Main menu"
msgstr "Menu principal"

msgid "&List claims"
msgstr "&Glista dals donns"

msgid "&Settle a claim"
msgstr "&Reglar in donn"

msgid "&Quit"
msgstr "&Terminar"

msgid "&Back"
msgstr "&Enavos"

msgid "Open claims"
msgstr "Donns averts"

msgid "Number"
msgstr "Numer"

msgid "Name"
msgstr "Num"

msgid "Date"
msgstr "Data"

msgid "Status"
msgstr "Stadi"

msgid "Amount"
msgstr "Import"

msgid "open"
msgstr "avert"

msgid "under review"
msgstr "en examen"

msgid "{count} claims for {total}"
msgstr "{count} donns per {total}"

msgid "Settle a claim"
msgstr "Reglar in donn"

msgid "Claim number:"
msgstr "Numer dal donn:"

msgid "Claim %s"
msgstr "Donn %s"

msgid "Insured person"
msgstr "Persuna assicurada"

msgid "Total"
msgstr "Total"

msgid "Excess"
msgstr ""

msgid "Payout"
msgstr "Pajament"

msgid "Check the account before paying."
msgstr "Controllar il conto avant che pajar."

msgid "&Pay"
msgstr "&Pajar"

msgid "P&rint"
msgstr "Stam&par"

msgid "Receipt"
msgstr "Quittanza"

msgid "{amount} will be paid to {name} within 30 days."
msgstr "{name} survegn {amount} entaifer 30 dis."
