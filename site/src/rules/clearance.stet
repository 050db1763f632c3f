// What a change would do to the holds on posted invoices.
import ./books { Books }
import ./money { Money }

// How much more is payable on an invoice. It's negative if a correction takes pieces away.
pub data Clearance { key id: Int, number: Text, amount: Money, still_held: Money }

pub fn clearances(before: Books, after: Books) -> List<Clearance> {
  var found = List<Clearance>()
  for id, standing in after.standings {
    verdict = standing.verdict
    amount = verdict.payable() - (before.standings.get(id) else continue).verdict.payable()
    if amount == 0 { continue }
    found.push(Clearance { id, number: verdict.invoice.number, amount, still_held: verdict.held() })
  }

  found
}
