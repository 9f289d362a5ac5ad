// Finds the collapses among all the links, as a crawl leaves them.
import ./address { Address }
import ./crawl { Crawl, Fetch }
import ./crowds { Arrival, Crowds }
import ./diagnosis { diagnose }
import ./link { Link }
import ./page { Spot }

// Each count takes in more than the one before, and is none if it would add nothing. The widest
// can't stand in for the others, since one more link may show that two pages were always one.
pub type Collapses {
  held: Map<Address, Spot>,  // No failed fetch breaks up a collapse, so its link is held there.
  latest: Crowds,            // Each link whose latest fetch is a page.
  with_held: Crowds?,        // Also the links that are held.
  with_earlier: Crowds?,     // Also the new pages and 304s that gave way to a later line.
}

pub fn Collapses.of(links: Map<Address, Link>, crawl: Crawl) -> Collapses {
  var arrivals = latest_arrivals(links, crawl)
  latest = Crowds.of(arrivals)

  held = spots_held(links, crawl)
  for address, spot in held { arrivals.push(arrival_at(address, links[address], spot)) }
  with_held = if held.is_empty() { none } else { some(Crowds.of(arrivals)) }

  earlier = earlier_arrivals(links, crawl)
  with_earlier = if earlier.is_empty() { none } else { some(Crowds.of(arrivals + earlier)) }
  Collapses { held, latest, with_held, with_earlier }
}

// If a link's latest fetch is part of a collapse, returns how many pages have become one.
//
// Editors see that number, so the surest count comes first: the pages that are there now. If too
// few are, a link that was collapsed keeps the number that it was listed with. The links that are
// held are only presumed to be there, so they're the last resort.
pub fn Collapses.size_at(self, address: Address, link: Link, fetch: Fetch) -> Int? {
  arrival = try arrival_of(address, link, fetch)
  @latest.collapse_of(arrival)
    else remembered_size(link, arrival)
    else @with_held?.collapse_of(arrival)
}

// A page or a 304 that gave way to a later line may also collapse with others that did.
pub fn Collapses.size_with_earlier(self, address: Address, link: Link, answer: Fetch) -> Int? {
  @with_earlier?.collapse_of(try arrival_of(address, link, answer))
}

// Whether the page that a link last brought is part of a collapse.
pub fn Collapses.has(self, address: Address, link: Link) -> Bool {
  link.latest is some(fetch) and @size_at(address, link, fetch) is not none
}

// Where a link whose fetches are failing still counts toward a collapse.
pub fn Collapses.held_spot(self, address: Address) -> Spot? { @held.get(address) }

// A link that still leads to the page it collapsed onto isn't let off because its crowd has shrunk.
fn remembered_size(link: Link, arrival: Arrival) -> Int? {
  collapse = try link.collapse()
  spot = collapse.spot()
  has_same_landing = arrival.has_moved() and arrival.spot.landing.place() == spot.landing.place()
  has_same_text = spot.fingerprint is some(text) and arrival.spot.fingerprint == text
  if has_same_landing or has_same_text { collapse.pages } else { none }
}

// The links that counted toward a collapse before this crawl, and have brought no real page since.
fn spots_held(links: Map<Address, Link>, crawl: Crawl) -> Map<Address, Spot> {
  var held = Map<Address, Spot>(), newly_failing = List<Arrival>()
  for address, link in links {
    news = news_of(address, link, crawl)
    if news is some(fetch) and not has_failed(link, fetch) { continue }
    if link.spot_in_collapse() is some(spot) {
      held[address] = spot
    } else if news is not none
        and link.latest is some(last)
        and arrival_of(address, link, last) is some(arrival) {
      newly_failing.push(arrival)
    }
  }

  // A link can count toward a collapse with no strike to show for it. So when it begins to fail,
  // the only way to tell is to count the links as they were before this crawl.
  if newly_failing.is_empty() { return held }
  before = crowds_before_crawl(links)
  for arrival in newly_failing {
    if before.counts(arrival) { held[arrival.address] = arrival.spot }
  }

  held
}

// What `with_held` would be with no crawl. It's only built for a crawl in which a link begins to
// fail.
fn crowds_before_crawl(links: Map<Address, Link>) -> Crowds {
  var arrivals = latest_arrivals(links, Crawl {})
  for address, link in links {
    if link.spot_in_collapse() is some(spot) { arrivals.push(arrival_at(address, link, spot)) }
  }

  Crowds.of(arrivals)
}

fn has_failed(link: Link, fetch: Fetch) -> Bool {
  diagnose(fetch.outcome, link.approved_page()) is some(problem) and problem.is_failed_fetch()
}

fn latest_arrivals(links: Map<Address, Link>, crawl: Crawl) -> List<Arrival> {
  var arrivals = List<Arrival>()
  for address, link in links {
    // A link that this crawl has no news of is taken to be where it was last seen.
    fetch = news_of(address, link, crawl) else link.latest else continue
    if arrival_of(address, link, fetch) is some(arrival) { arrivals.push(arrival) }
  }

  arrivals
}

fn earlier_arrivals(links: Map<Address, Link>, crawl: Crawl) -> List<Arrival> {
  var arrivals = List<Arrival>()
  for address, link in links {
    for answer in crawl.answers_before_latest(address) {
      if link.is_news(answer) and arrival_of(address, link, answer) is some(arrival) {
        arrivals.push(arrival)
      }
    }
  }

  arrivals
}

fn news_of(address: Address, link: Link, crawl: Crawl) -> read Fetch? {
  if crawl.fetches.get(address) is some(new) and link.is_news(new) { new } else { none }
}

fn arrival_of(address: Address, link: Link, fetch: Fetch) -> Arrival? {
  :page(page) = fetch.outcome else return none
  arrival_at(address, link, page.spot())
}

fn arrival_at(address: Address, link: Link, take spot: Spot) -> Arrival {
  Arrival { address, approved: link.approved_page(), spot }
}
