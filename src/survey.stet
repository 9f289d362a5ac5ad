// Looks at all the links together, before any one of them is judged.
import ./address { Address }
import ./crawl { Crawl, Fetch }
import ./crowds { Arrival, Crowds }
import ./diagnosis { Context, diagnose }
import ./link { Link }

const fetches_in_an_outage = 3

pub type Survey { crowds: Crowds, hosts_down: Set<Text> }

pub fn Survey.of(links: Map<Address, Link>, crawl: Crawl) -> Survey {
  var arrivals = List<Arrival>()
  for address, link in links {
    // A link that this crawl has no news of is taken to be where it was last seen.
    fetch = if crawl.fetches.get(address) is some(new) and link.is_news(new) {
      new
    } else {
      link.latest else continue
    }

    if arrival_of(address, link, fetch) is some(arrival) { arrivals.push(arrival) }
  }

  Survey { crowds: Crowds.of(arrivals), hosts_down: hosts_down(crawl) }
}

pub fn Survey.context(self, address: Address, link: Link, fetch: Fetch) -> Context {
  claim result.is_in_doubt == link.is_in_doubt(address)
  claim if fetch.outcome is :page(page) {
    result.has_left_cited_site == not page.landing.is_on_site_of(address)
  }

  // A page without words is only in a collapse if it has left the place where it was approved.
  claim if fetch.outcome is :page(page)
      and link.approval is some(approval)
      and page.fingerprint is none
      and page.landing == approval.page.landing {
    result.collapsed_pages is none
  }

  is_in_doubt = link.is_in_doubt(address)
  arrival = arrival_of(address, link, fetch)
    else return Context { is_host_down: @hosts_down.has(address.host), is_in_doubt }
  Context {
    collapsed_pages: @crowds.collapse_of(arrival) else earlier_collapse(link, arrival),
    has_left_cited_site: not arrival.page.landing.is_on_site_of(address),
    is_in_doubt,
  }
}

// Whether the page that a link last brought is part of a collapse.
pub fn Survey.finds_collapsed(self, address: Address, link: Link) -> Bool {
  link.latest is some(fetch) and @context(address, link, fetch).collapsed_pages is not none
}

// A link that still leads to the page it collapsed onto isn't let off because its crowd has shrunk.
fn earlier_collapse(link: Link, arrival: Arrival) -> Int? {
  collapse = try link.collapse()
  has_same_landing =
    arrival.has_moved() and arrival.page.landing.place() == collapse.landing.place()
  has_same_text = collapse.fingerprint is some(text) and arrival.page.fingerprint == text
  if has_same_landing or has_same_text { collapse.pages } else { none }
}

fn hosts_down(crawl: Crawl) -> Set<Text> {
  var outages = Map<Text, Int>(), answering = Set<Text>()
  for address, fetch in crawl.fetches {
    if fetch.outcome.shows_host_is_up() {
      answering.add(address.host)
    } else {
      outages.increment(address.host)
    }
  }

  for address in crawl.unrecorded_304s { answering.add(address.host) }
  outages.retain((host, count) => count >= fetches_in_an_outage and not answering.has(host))
  Set.of(outages.keys())
}

fn arrival_of(address: Address, link: Link, fetch: Fetch) -> Arrival? {
  :page(page) = fetch.outcome else return none
  Arrival { address, approved: link.approved_page(), page }
}

// Once a link has an approved version, the address that it's cited at has no bearing on a move.
pub proof fn cited_address_is_ignored(
  survey: Survey,
  link: Link,
  fetch: Fetch,
  one: Address,
  other: Address,
) {
  require link.approval is not none and fetch.outcome is :page(_)

  claim diagnose(fetch.outcome, link.approved_page(), survey.context(one, link, fetch))
    == diagnose(fetch.outcome, link.approved_page(), survey.context(other, link, fetch))
}
