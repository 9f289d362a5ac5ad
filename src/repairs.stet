// Turns condemned links into a list of jobs for editors.
import ./address { Address }
import ./citations { Audience }
import ./diagnosis { Problem }
import ./ledger { Ledger }

pub type Repair {
  pub readonly subject: Text,  // A link's address, or the name of a host that's down.
  pub readonly problem: Problem,
  pub readonly audience: Audience = Map(),
  pub readonly readers: i128 = 0,
}
  claim @readers == @audience.values().sum()

// Whether this link is condemned, and belongs under this subject.
pub spec fn is_listed_as(ledger: Ledger, address: Address, subject: Str) -> Bool {
  some(link) = ledger.links.get(address) else return false
  match link.strikes.standing {
    :condemned(:host_down(_)) => subject == address.host
    :condemned(_) => subject == address.text()
    :sound | :suspect(_) => false
  }
}

// Whether a repair stands for this link, and counts every page that cites it.
pub spec fn covers(repair: Repair, ledger: Ledger, address: Address) -> Bool {
  is_listed_as(ledger, address, repair.subject)
    and ledger.cited.get(address) is some(audience)
    and every page, _ in audience { repair.audience.has(page) }
}

// Whether a repair's problem, and each of its pages, comes from a cited link that it stands for.
spec fn is_founded(repair: Repair, ledger: Ledger) -> Bool {
  (any address, _ in ledger.cited {
    is_listed_as(ledger, address, repair.subject)
      and ledger.links.get(address)?.strikes.problem() == repair.problem
  })
    and every page, readers in repair.audience {
      any address, audience in ledger.cited {
        is_listed_as(ledger, address, repair.subject) and audience.get(page) == readers
      }
    }
}

pub fn needed(ledger: Ledger) -> List<Repair> {
  claim every address, _ in ledger.cited {
    if ledger.links[address].strikes.is_condemned() {
      any repair in result { covers(repair, ledger, address) }
    }
  }

  claim every repair in result { is_founded(repair, ledger) }
  claim result.all_distinct(repair => repair.subject)

  var repairs = Map<Text, Repair>()
  for address, audience in ledger.cited {
    invariant every subject, repair in repairs {
      repair.subject == subject and is_founded(repair, ledger)
    }

    invariant every done, _ in ledger.cited {
      if not _rest.has(done) and ledger.links[done].strikes.is_condemned() {
        any _, repair in repairs { covers(repair, ledger, done) }
      }
    }

    :condemned(problem) = ledger.links[address].strikes.standing else continue
    subject = if problem is :host_down(_) { copy address.host } else { address.text() }
    repairs.get_or_insert(subject, Repair { subject, problem }).add_audience(audience)
  }

  repairs.values()
}

// A page's readers count once, even if it cites several links on the host.
fn Repair.add_audience(edit self, audience: Audience) {
  claim @subject == old @subject and @problem == old @problem
  claim every page: Text {
    @audience.get(page) == ((old @audience).get(page) else audience.get(page))
  }

  for page, readers in audience {
    if @audience.has(page) { continue }
    @audience[page] = readers
    @readers += readers
  }
}

// The hosts that a crawl found down, apart from those that have a repair or have answered since.
pub fn hosts_to_watch(ledger: Ledger, repairs: [Repair]) -> List<Text> {
  var down_at = Map<Text, Moment>()
  for address, _ in ledger.cited {
    link = ledger.links[address]
    if link.strikes.standing is :suspect(:host_down(_)) and link.latest is some(fetch) {
      down_at[address.host] = max(fetch.at, down_at.get(address.host) else fetch.at)
    }
  }

  var settled = Set.of(repairs.map(repair => copy repair.subject))
  for address, link in ledger.links {
    fetch = link.latest else continue
    if fetch.outcome.shows_host_is_up()
        and down_at.get(address.host) is some(at)
        and fetch.at > at {
      settled.add(address.host)
    }
  }

  down_at.keys().filter(host => not settled.has(host))
}

// The first `limit` repairs by readership. Ties keep their order.
pub fn most_read(repairs: [Repair], limit: Size) -> List<Repair> {
  claim result.size == min(limit, repairs.size)
  claim every at in 1..result.size { result[at - 1].readers >= result[at].readers }
  claim every shown in result {
    any repair in repairs { identical(shown, repair) }
  }

  // No repair is repeated in place of another.
  claim every shown in result { result.count_of(shown) <= repairs.count_of(shown) }
  claim if limit >= repairs.size { is_permutation(result, repairs) }

  // Nothing is left off the list for the sake of something that's less read.
  claim every repair in repairs {
    (any shown in result { identical(shown, repair) })
      or (every shown in result { shown.readers >= repair.readers })
  }

  var ranked = repairs.sorted_by(repair => -repair.readers)
  ranked.truncate(limit)
  ranked
}
