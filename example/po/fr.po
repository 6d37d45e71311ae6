msgid ""
msgstr ""
"Language: fr_CH\n"
"Content-Type: text/plain; charset=UTF-8\n"

msgid "Main menu"
msgstr "Menu principal"

msgid "&List claims"
msgstr "&Lister les sinistres"

msgid "&Settle a claim"
msgstr "&Régler un sinistre"

msgid "&Quit"
msgstr "&Quitter"

msgid "&Back"
msgstr "&Retour"

msgid "Open claims"
msgstr "Sinistres ouverts"

msgid "Number"
msgstr "Numéro"

msgid "Name"
msgstr "Nom"

msgid "Date"
msgstr "Date"

msgid "Status"
msgstr "Statut"

msgid "Amount"
msgstr "Montant"

msgid "open"
msgstr "ouvert"

msgid "under review"
msgstr "en cours d’examen"

msgid "{count} claims for {total}"
msgstr "{total} pour {count} sinistres"

msgid "Settle a claim"
msgstr "Régler un sinistre"

msgid "Claim number:"
msgstr "Numéro du sinistre :"

msgid "Claim %s"
msgstr "Sinistre %s"

msgid "Insured person"
msgstr "Personne assurée"

msgid "Total"
msgstr "Total"

msgid "Excess"
msgstr "Franchise"

msgid "Payout"
msgstr "Versement"

msgid "Check the account before paying."
msgstr "Vérifiez le compte avant d’effectuer le paiement."

msgid "&Pay"
msgstr "&Payer"

msgid "P&rint"
msgstr "&Imprimer"

msgid "Receipt"
msgstr "Quittance"

msgid "{amount} will be paid to {name} within 30 days."
msgstr "{amount} seront versés à {name} dans les 30 jours."
