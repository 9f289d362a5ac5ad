// Turns condemned links into a list of jobs for editors.
import ./citations { Audience, Readers }
import ./diagnosis { Problem }
import ./ledger { Ledger }

pub data Repair { subject: Text, problem: Problem, audience: Audience, readers: Readers }

pub fn needed(ledger: Ledger) -> List<Repair> {
  var repairs = List<Repair>()
  for address, audience in ledger.cited {
    :condemned(problem) = ledger.links[address].strikes.standing else continue
    repairs.push(Repair {
      subject: "{address}",
      problem,
      audience,
      readers: audience.values().sum(),
    })
  }

  repairs
}

// The first `limit` repairs by readership. Ties keep their order.
pub fn most_read(repairs: [Repair], limit: Size) -> List<Repair> {
  var ranked = repairs.sorted_by(repair => -repair.readers)
  ranked.truncate(limit)
  ranked
}
