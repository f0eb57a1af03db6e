// A player's money, as they and the organizers see it.
import locale
import ../../share/money { Balance, pesos }
import ../../src/book { EntryDetails, ListedEntry, Signed }

pub view BalanceStats(balance: Balance) {
  <dl class="stats balance">
    <div><dt>"Price"</dt><dd>{pesos(balance.price)}</dd></div>
    <div><dt>"Paid"</dt><dd>{pesos(balance.paid)}</dd></div>
    <div><dt>"Due"</dt><dd>{pesos(balance.due)}</dd></div>
    <div><dt>"Credit"</dt><dd>{pesos(balance.credit)}</dd></div>
  </dl>
}

// Such as "₱200 GCash payment".
pub fn summary(details: EntryDetails) -> Text {
  "{pesos(details.amount)} {details.method.label} {details.kind.label.lower_ascii()}"
}

fn by_whom(signed: Signed) -> Text { "by {signed.by} on {locale.date_time(signed.at)}" }

// `children` goes at the end of the row.
pub view EntryRow(entry: ListedEntry, children: view()) {
  <li class="entry" tabindex="-1">
    <div>
      <b class.void={entry.voided is not none}>{summary(entry.details)}</b>
      if not entry.details.note.is_blank() { <span class="note">{entry.details.note}</span> }
      <small>"Recorded {by_whom(entry.recorded)}"</small>
      if entry.voided is some(voided) { <small class="danger">"Voided {by_whom(voided)}"</small> }
    </div>
    children()
  </li>
}
