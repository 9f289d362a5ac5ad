import ./crawl { Fetch, Outcome }
import ./samples { address_of, day, flood_text, page_of }
import ./strikes { Standing }

const urls: List<Text> = ["https://a.org/kit", "https://a.org/maps", "https://a.org/claims"]

fn crawl_of(fetched: [Text], on: Int, outcome: fn(Str) -> Outcome) -> Crawl {
  Crawl {
    fetches: Map.of(
      fetched,
      url => (address_of(url), Fetch { at: day(on), outcome: outcome(url) }),
    ),
  }
}

// Three approved pages on one site, which have most of their words in common.
fn approved_site() -> Ledger {
  var ledger = Ledger()
  ledger.cite(Map.of(urls, url => (address_of(url), Audience())))
  _ = ledger.record(crawl_of(urls, 1, url => :page(page_of("{flood_text} {url}", url))))
  for url in urls { ledger.approve(address_of(url), "Ann", day(1), force: false) }
  ledger
}

fn Ledger.standings(self) -> List<Standing> { @links.values().map(link => link.strikes.standing) }

test "a collapse is noticed with little drift, and across crawls that each see part of it" {
  home = page_of("{flood_text} Welcome home, visitor", "https://a.org/")
  collapsed = Standing.suspect(:collapsed(3, home.landing))
  var ledger = approved_site()
  _ = ledger.record(crawl_of(urls[..2], 2, _ => :page(home)))
  _ = ledger.record(crawl_of(urls[2..], 3, _ => :page(home)))
  expect ledger.standings() == [:sound, :sound, collapsed]
  _ = ledger.record(crawl_of(urls, 4, _ => :page(home)))
  expect ledger.standings() == [collapsed, collapsed, :condemned(:collapsed(3, home.landing))]
}
