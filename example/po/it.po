msgid ""
msgstr ""
"Language: it_CH\n"
"Content-Type: text/plain; charset=UTF-8\n"

msgid "Main menu"
msgstr "Menu principale"

msgid "&List claims"
msgstr "&Elenca i sinistri"

msgid "&Settle a claim"
msgstr "&Liquida un sinistro"

msgid "&Quit"
msgstr "Es&ci"

msgid "&Back"
msgstr "&Indietro"

msgid "Open claims"
msgstr "Sinistri aperti"

msgid "Number"
msgstr "Numero"

msgid "Name"
msgstr "Nome"

msgid "Date"
msgstr "Data"

msgid "Status"
msgstr "Stato"

msgid "Amount"
msgstr "Importo"

msgid "open"
msgstr "aperto"

msgid "under review"
msgstr "in esame"

msgid "{count} claims for {total}"
msgstr "{count} sinistri per {total}"

msgid "Settle a claim"
msgstr "Liquida un sinistro"

msgid "Claim number:"
msgstr "Numero del sinistro:"

msgid "Claim %s"
msgstr "Sinistro %s"

msgid "Insured person"
msgstr "Persona assicurata"

msgid "Total"
msgstr "Totale"

msgid "Excess"
msgstr "Franchigia"

msgid "Payout"
msgstr "Versamento"

msgid "Check the account before paying."
msgstr "Verificare il conto prima di pagare."

msgid "&Pay"
msgstr "&Paga"

msgid "P&rint"
msgstr "&Stampa"

msgid "Receipt"
msgstr "Ricevuta"

msgid "{amount} will be paid to {name} within 30 days."
msgstr "{amount} saranno versati a {name} entro 30 giorni."
