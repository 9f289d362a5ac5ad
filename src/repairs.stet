// Turns condemned links into a list of jobs for editors.
import ./citations { Audience }
import ./diagnosis { Problem }
import ./ledger { Ledger }

// The subject is a link's address, or the name of a host that's down.
pub data Repair { subject: Text, problem: Problem, audience: Audience = Map(), readers: i128 = 0 }

pub fn needed(ledger: Ledger) -> List<Repair> {
  var repairs = Map<Text, Repair>()
  for address, audience in ledger.cited {
    :condemned(problem) = ledger.links[address].strikes.standing else continue
    subject = if problem is :host_down(_) { copy address.host } else { address.text() }
    repairs.get_or_insert(subject, Repair { subject, problem }).add_audience(audience)
  }

  repairs.values()
}

// A page's readers count once, even if it cites several links on the host.
fn Repair.add_audience(edit self, audience: Audience) {
  for page, readers in audience {
    if @audience.put(page, readers) is none { @readers += readers }
  }
}

// The hosts that were down at their latest crawl, but not at the one before.
pub fn hosts_to_watch(ledger: Ledger) -> List<Text> {
  down = ledger.cited.keys()
    .filter(address => ledger.links[address].strikes.standing is :suspect(:host_down(_)))
  Set.of(down.map(address => copy address.host)).keys()
}

// The first `limit` repairs by readership. Ties keep their order.
pub fn most_read(repairs: [Repair], limit: Size) -> List<Repair> {
  claim result.size == min(limit, repairs.size)
  claim every at in 1..result.size { result[at - 1].readers >= result[at].readers }
  claim every shown in result {
    any repair in repairs { identical(shown, repair) }
  }

  // Nothing is left off the list for the sake of something that's less read.
  claim every repair in repairs {
    (any shown in result { identical(shown, repair) })
      or (every shown in result { shown.readers >= repair.readers })
  }

  var ranked = repairs.sorted_by(repair => -repair.readers)
  ranked.truncate(limit)
  ranked
}
