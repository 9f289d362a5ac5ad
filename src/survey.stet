// Looks at all the links together, before any one of them is judged.
import ./address { Address }
import ./crawl { Crawl, Fetch }
import ./crowds { Arrival, Crowds }
import ./diagnosis { Context, diagnose }
import ./link { Link }
import ./page { Spot }

const fetches_in_an_outage = 3

pub type Survey {
  crowds: Crowds,

  // A failed fetch breaks up no collapse, since its link is held where it was.
  held: Map<Address, Spot>,
  crowds_with_held: Crowds?,

  // These also have the new pages and 304s that gave way to the crawl's latest fetches.
  crowds_with_earlier: Crowds?,

  hosts_down: Set<Text>,
}

pub fn Survey.of(links: Map<Address, Link>, crawl: Crawl) -> Survey {
  held = spots_held(links, crawl)
  var arrivals = latest_arrivals(links, crawl)
  crowds = Crowds.of(arrivals)
  for address, spot in held { arrivals.push(arrival_at(address, links[address], spot)) }
  crowds_with_held = if held.is_empty() { none } else { some(Crowds.of(arrivals)) }

  earlier = earlier_arrivals(links, crawl)
  crowds_with_earlier = if earlier.is_empty() { none } else { some(Crowds.of(arrivals + earlier)) }
  Survey { crowds, held, crowds_with_held, crowds_with_earlier, hosts_down: hosts_down(crawl) }
}

fn earlier_arrivals(links: Map<Address, Link>, crawl: Crawl) -> List<Arrival> {
  var arrivals = List<Arrival>()
  for address, link in links {
    for answer in crawl.answers_before_latest(address) {
      if link.is_news(answer) and arrival_of(address, link, answer) is some(arrival) {
        arrivals.push(arrival)
      }
    }
  }

  arrivals
}

fn latest_arrivals(links: Map<Address, Link>, crawl: Crawl) -> List<Arrival> {
  var arrivals = List<Arrival>()
  for address, link in links {
    // A link that this crawl has no news of is taken to be where it was last seen.
    fetch = news_of(address, link, crawl) else link.latest else continue
    if arrival_of(address, link, fetch) is some(arrival) { arrivals.push(arrival) }
  }

  arrivals
}

fn news_of(address: Address, link: Link, crawl: Crawl) -> read Fetch? {
  if crawl.fetches.get(address) is some(new) and link.is_news(new) { new } else { none }
}

// The links that counted toward a collapse before this crawl, and have brought no real page since.
fn spots_held(links: Map<Address, Link>, crawl: Crawl) -> Map<Address, Spot> {
  var held = Map<Address, Spot>(), newly_failing = List<Arrival>()
  for address, link in links {
    news = news_of(address, link, crawl)
    if news is some(fetch) and not has_failed(link, fetch) { continue }
    if link.spot_in_collapse() is some(spot) {
      held[address] = spot
    } else if news is not none
        and link.latest is some(last)
        and arrival_of(address, link, last) is some(arrival) {
      newly_failing.push(arrival)
    }
  }

  if newly_failing.is_empty() { return held }
  before = crowds_on_record(links)
  for arrival in newly_failing {
    if before.counts(arrival) { held[arrival.address] = arrival.spot }
  }

  held
}

fn has_failed(link: Link, fetch: Fetch) -> Bool {
  diagnose(fetch.outcome, link.approved_page()) is some(problem) and problem.is_failed_fetch()
}

fn crowds_on_record(links: Map<Address, Link>) -> Crowds {
  var arrivals = latest_arrivals(links, Crawl {})
  for address, link in links {
    if link.spot_in_collapse() is some(spot) { arrivals.push(arrival_at(address, link, spot)) }
  }

  Crowds.of(arrivals)
}

pub fn Survey.context(self, address: Address, link: Link, fetch: Fetch) -> Context {
  claim result.is_in_doubt == link.is_in_doubt(address)
  claim if fetch.outcome is :page(page) {
    result.has_left_cited_site == not page.landing.is_on_site_of(address)
  }

  // A page without words is only in a collapse if it has left the place where it was approved.
  claim if fetch.outcome is :page(page)
      and link.approval is some(approval)
      and page.fingerprint is none
      and page.landing == approval.page.landing {
    result.collapsed_pages is none
  }

  is_in_doubt = link.is_in_doubt(address)
  arrival = arrival_of(address, link, fetch)
    else return Context { is_host_down: @hosts_down.has(address.host), is_in_doubt }
  Context {
    collapsed_pages: @crowds.collapse_of(arrival)
      else earlier_collapse(link, arrival)
      else @crowds_with_held?.collapse_of(arrival),
    has_left_cited_site: not arrival.spot.landing.is_on_site_of(address),
    is_in_doubt,
  }
}

// The same for a page or a 304 that gave way to a later line, as those of other links may have.
pub fn Survey.context_of_earlier(self, address: Address, link: Link, answer: Fetch) -> Context {
  var context = @context(address, link, answer)
  if context.collapsed_pages is none and arrival_of(address, link, answer) is some(arrival) {
    context.collapsed_pages = @crowds_with_earlier?.collapse_of(arrival)
  }

  context
}

pub fn Survey.held_spot(self, address: Address) -> Spot? { @held.get(address) }

// Whether the page that a link last brought is part of a collapse.
pub fn Survey.finds_collapsed(self, address: Address, link: Link) -> Bool {
  link.latest is some(fetch) and @context(address, link, fetch).collapsed_pages is not none
}

// A link that still leads to the page it collapsed onto isn't let off because its crowd has shrunk.
fn earlier_collapse(link: Link, arrival: Arrival) -> Int? {
  collapse = try link.collapse()
  has_same_landing =
    arrival.has_moved() and arrival.spot.landing.place() == collapse.spot().landing.place()
  has_same_text = collapse.spot().fingerprint is some(text) and arrival.spot.fingerprint == text
  if has_same_landing or has_same_text { collapse.pages } else { none }
}

fn hosts_down(crawl: Crawl) -> Set<Text> {
  var outages = Map<Text, Int>(), answering = Set<Text>()
  for address, fetch in crawl.fetches {
    if fetch.outcome.shows_host_is_up() {
      answering.add(address.host)
    } else {
      outages.increment(address.host)
    }
  }

  for address in crawl.unrecorded_304s { answering.add(address.host) }
  outages.retain((host, count) => count >= fetches_in_an_outage and not answering.has(host))
  Set.of(outages.keys())
}

fn arrival_of(address: Address, link: Link, fetch: Fetch) -> Arrival? {
  :page(page) = fetch.outcome else return none
  arrival_at(address, link, page.spot())
}

fn arrival_at(address: Address, link: Link, take spot: Spot) -> Arrival {
  Arrival { address, approved: link.approved_page(), spot }
}

// Once a link has an approved version, the address that it's cited at has no bearing on a move.
pub proof fn cited_address_is_ignored(
  survey: Survey,
  link: Link,
  fetch: Fetch,
  one: Address,
  other: Address,
) {
  require link.approval is not none and fetch.outcome is :page(_)

  claim diagnose(fetch.outcome, link.approved_page(), survey.context(one, link, fetch))
    == diagnose(fetch.outcome, link.approved_page(), survey.context(other, link, fetch))
}
