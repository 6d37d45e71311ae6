msgid ""
msgstr ""
"Language: de_CH\n"
"Content-Type: text/plain; charset=UTF-8\n"

msgid "Main menu"
msgstr "Hauptmenü"

msgid "&List claims"
msgstr "Schäden &auflisten"

msgid "&Settle a claim"
msgstr "Schaden &regulieren"

msgid "&Quit"
msgstr "&Beenden"

msgid "&Back"
msgstr "&Zurück"

msgid "Open claims"
msgstr "Offene Schäden"

msgid "Number"
msgstr "Nummer"

msgid "Name"
msgstr "Name"

msgid "Date"
msgstr "Datum"

msgid "Status"
msgstr "Status"

msgid "Amount"
msgstr "Betrag"

msgid "open"
msgstr "offen"

msgid "under review"
msgstr "in Prüfung"

msgid "{count} claims for {total}"
msgstr "{count} Schäden über {total}"

msgid "Settle a claim"
msgstr "Schaden regulieren"

msgid "Claim number:"
msgstr "Schadennummer:"

msgid "Claim %s"
msgstr "Schaden %s"

msgid "Insured person"
msgstr "Versicherte Person"

msgid "Total"
msgstr "Total"

msgid "Excess"
msgstr "Selbstbehalt"

msgid "Payout"
msgstr "Auszahlung"

msgid "Check the account before paying."
msgstr "Vor der Zahlung das Konto prüfen."

msgid "&Pay"
msgstr "&Auszahlen"

msgid "P&rint"
msgstr "&Drucken"

msgid "Receipt"
msgstr "Quittung"

msgid "{amount} will be paid to {name} within 30 days."
msgstr "{name} erhält innert 30 Tagen {amount}."
