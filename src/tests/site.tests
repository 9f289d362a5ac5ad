// Three links on one site, for the tests that work on a Ledger without running the tool.
import ../citations { Audience }
import ../crawl { Crawl, Fetch, Outcome }
import ../ledger { Ledger }
import ../samples { address_of, day, flood_text, page_of }
import ../strikes { Standing }

pub const urls: List<Text> = ["https://a.org/kit", "https://a.org/maps", "https://a.org/claims"]

pub fn crawl_of(fetched: [Text], on: Int, outcome: fn(Str) -> Outcome) -> Crawl {
  Crawl {
    fetches: Map.of(
      fetched,
      url => (address_of(url), Fetch { at: day(on), outcome: outcome(url) }),
    ),
  }
}

pub fn cited_site() -> Ledger {
  var ledger = Ledger()
  ledger.cite(Map.of(urls, url => (address_of(url), Audience())))
  ledger
}

// Three approved pages on one site, which have most of their words in common.
pub fn approved_site() -> Ledger {
  var ledger = cited_site()
  _ = ledger.record(crawl_of(urls, 1, url => :page(page_of("{flood_text} {url}", url))))
  for url in urls { ledger.approve(address_of(url), "Ann", day(1), force: false) }
  ledger
}

pub fn standings(ledger: Ledger) -> List<Standing> {
  ledger.links.values().map(link => link.strikes.standing)
}

// What the first link's 304s would stand for.
pub fn last_outcome(ledger: Ledger) -> Outcome? {
  ledger.links[address_of(urls[0])].last_page()?.outcome
}
