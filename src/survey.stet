// Looks at all the links together, before any one of them is judged.
import ./address { Address }
import ./collapses { Collapses }
import ./crawl { Crawl, Fetch }
import ./diagnosis { Context, diagnose }
import ./link { Link }

const fetches_in_an_outage = 3

pub type Survey { pub readonly collapses: Collapses, hosts_down: Set<Text> }

pub fn Survey.of(links: Map<Address, Link>, crawl: Crawl) -> Survey {
  Survey { collapses: Collapses.of(links, crawl), hosts_down: hosts_down(crawl) }
}

pub fn Survey.context(self, address: Address, link: Link, fetch: Fetch) -> Context {
  claim result.is_in_doubt == link.is_in_doubt(address)
  claim if fetch.outcome is :page(page) {
    result.has_left_cited_site == not page.landing.is_on_site_of(address)
  }

  // A page without words is only in a collapse if it has left the place where it was approved.
  claim if fetch.outcome is :page(page)
      and link.approval is some(approval)
      and page.fingerprint is none
      and page.landing == approval.page.landing {
    result.collapsed_pages is none
  }

  is_in_doubt = link.is_in_doubt(address)
  :page(page) = fetch.outcome
    else return Context { is_host_down: @hosts_down.has(address.host), is_in_doubt }
  Context {
    collapsed_pages: @collapses.size_at(address, link, fetch),
    has_left_cited_site: not page.landing.is_on_site_of(address),
    is_in_doubt,
  }
}

// The same for a page or a 304 that gave way to a later line.
pub fn Survey.context_of_earlier(self, address: Address, link: Link, answer: Fetch) -> Context {
  var context = @context(address, link, answer)
  if context.collapsed_pages is none {
    context.collapsed_pages = @collapses.size_with_earlier(address, link, answer)
  }

  context
}

fn hosts_down(crawl: Crawl) -> Set<Text> {
  var outages = Map<Text, Int>(), answering = Set<Text>()
  for address, fetch in crawl.fetches {
    if fetch.outcome.shows_host_is_up() {
      answering.add(address.host)
    } else {
      outages.increment(address.host)
    }
  }

  for address in crawl.unrecorded_304s { answering.add(address.host) }
  outages.retain((host, count) => count >= fetches_in_an_outage and not answering.has(host))
  Set.of(outages.keys())
}

// Once a link has an approved version, the address that it's cited at has no bearing on a move.
pub proof fn cited_address_is_ignored(
  survey: Survey,
  link: Link,
  fetch: Fetch,
  one: Address,
  other: Address,
) {
  require link.approval is not none and fetch.outcome is :page(_)

  claim diagnose(fetch.outcome, link.approved_page(), survey.context(one, link, fetch))
    == diagnose(fetch.outcome, link.approved_page(), survey.context(other, link, fetch))
}
