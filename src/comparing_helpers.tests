// What the tests of comparing screens share.
import ./comparing { compare }
import ./findings { Finding }
import ./helpers { book_of, language_names, views_of }
import ./phrasebook { EntryId, LanguageId }
import ./plan { Exemptions }

const form_catalogs = """
  Refund = Zahlung = Remboursement = Rimborso
  Total = Total = Total = Totale
  Policy = Police = Police = Polizza
  Note = Notiz = = Nota
  &Save = S&peichern = &Sauver = &Salva
  &Delete = &Löschen = &Supprimer = &Elimina
  Number = Nummer = # = Numero
  Claim %s is closed = %s ist zu = Le dossier %s est clos = %s chiuso
  """

// What a comparison is given, apart from its screens.
pub data Given {
  catalogs: Text = form_catalogs,
  data: List<Text> = [],
  varying: List<EntryId> = [],
  key_heading: EntryId? = none,
  has_parentheses: Bool = false,
  columns: Int = 60,
}

pub fn findings_on(screens: [Str], given: Given = Given {}) -> List<Finding> {
  compare(
    book_of(given.catalogs),
    views_of(screens, given.has_parentheses, given.columns),
    Exemptions { data: given.data, varying: given.varying },
    given.key_heading,
  )
}

// The findings, as they're printed.
pub fn found(screens: [Str], given: Given = Given {}) -> List<Text> {
  findings_on(screens, given).map(finding => {
    "{language_names[finding.language]} {finding.kind.title}: {finding.text}"
  })
}

// The languages that have any finding.
pub fn blamed(screens: [Str], given: Given = Given {}) -> List<LanguageId> {
  Set.of(findings_on(screens, given).map(finding => finding.language)).keys()
}

pub fn amount_text(cents: Int, language: Int) -> Text {
  whole = (cents / 100).with_commas().replace(",", if language == 0 { "'" } else { " " })
  "{whole}{if language == 0 { "." } else { "," }}{(cents % 100).zero_pad(2)}"
}

pub const sentences = """
  Pay %s now = Bitte %s jetzt zahlen = Payez %s maintenant = Pagare %s subito
  %s is due = %s ist fällig = %s est dû = %s è dovuto
  Total %s = Summe %s = Somme %s = Somma %s
  Refund = Zahlung = Remboursement = Rimborso
  """

pub const in_sentences = Given { catalogs: sentences }

const list_catalogs = """
  Number = Nummer = Numéro = Numero = Numer
  Status = Status = Statut = Stato = Stadi
  Excess = Selbstbehalt = Franchise = Franchigia = Resalva
  Payout = Auszahlung = Versement = Versamento = Pajament
  Approved = Bewilligt = Approuvé = Approvato = Approvà
  Rejected = Abgelehnt = Refusé = Respinto = Refusà
  Declined = Verweigert = Refusé = Negato = Snegà
  %s of %s = %1$s von %2$s = sur %2$s, %1$s = %1$s di %2$s = %1$s da %2$s
  Policy = Police = Contrat = Polizza = Polissa
  Constabulary = Polizei = Police = Polizia = Polizia
  Customer = Kunde = Client = Cliente = Client
  Term = Frist = Délai = Termine = Termin
  %d days = %d Tage = %d jours = %d giorni = %d dis
  In review = wird noch geprüft = en cours d'examen = in corso di esame = en examinaziun
  Paid so far = Bisher bezahlt = Déjà versé = Pagato finora = Gia pajà
  """

// For tables whose key is their Number.
pub const in_tables = Given { catalogs: list_catalogs, key_heading: 0 }
pub const in_wide_tables = Given { ..in_tables, columns: 160 }
