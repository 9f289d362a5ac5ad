// Looks at all the links together, before any one of them is judged.
import ./address { Address }
import ./crawl { Crawl, Fetch }
import ./crowds { Arrival, Crowds }
import ./diagnosis { Context }
import ./link { Link }

pub type Survey { crowds: Crowds }

pub fn Survey.of(links: Map<Address, Link>, crawl: Crawl) -> Survey {
  var crowds = Crowds()
  for address, link in links {
    // A link that this crawl has no news of is taken to be where it was last seen.
    fetch = if crawl.fetches.get(address) is some(new) and link.is_news(new) {
      new
    } else {
      link.latest else continue
    }

    if arrival_of(address, link, fetch) is some(arrival) { crowds.add(arrival) }
  }

  Survey { crowds }
}

pub fn Survey.context(self, address: Address, link: Link, fetch: Fetch) -> Context {
  arrival = arrival_of(address, link, fetch) else return Context {}
  Context { collapsed_pages: @crowds.collapse_of(arrival) }
}

fn arrival_of(address: Address, link: Link, fetch: Fetch) -> Arrival? {
  :page(page) = fetch.outcome else return none
  Arrival { address, approved: link.approved_page(), page }
}
