import ./crawl { Fetch, Outcome }
import ./samples { address_of, day, flood_text, page_of }
import ./strikes { Standing }

const urls: List<Text> = ["https://a.org/kit", "https://a.org/maps", "https://a.org/claims"]

fn crawl_of(fetched: [Text], on: Int, outcome: fn(Str) -> Outcome) -> Crawl {
  Crawl {
    fetches: Map.of(
      fetched,
      url => (address_of(url), Fetch { at: day(on), outcome: outcome(url) }),
    ),
  }
}

// Three approved pages on one site, which have most of their words in common.
fn approved_site() -> Ledger {
  var ledger = Ledger()
  ledger.cite(Map.of(urls, url => (address_of(url), Audience())))
  _ = ledger.record(crawl_of(urls, 1, url => :page(page_of("{flood_text} {url}", url))))
  for url in urls { ledger.approve(address_of(url), "Ann", day(1), force: false) }
  ledger
}

fn Ledger.standings(self) -> List<Standing> { @links.values().map(link => link.strikes.standing) }

test "a collapse is noticed with little drift, and across crawls that each see part of it" {
  home = page_of("{flood_text} Welcome home, visitor", "https://a.org/")
  collapsed = Standing.suspect(:collapsed(3, home.landing))
  var ledger = approved_site()
  _ = ledger.record(crawl_of(urls[..2], 2, _ => :page(home)))
  _ = ledger.record(crawl_of(urls[2..], 3, _ => :page(home)))
  expect ledger.standings() == [:sound, :sound, collapsed]
  _ = ledger.record(crawl_of(urls, 4, _ => :page(home)))
  expect ledger.standings() == [collapsed, collapsed, :condemned(:collapsed(3, home.landing))]
}

test "a host isn't down if it answered once, or if too few of its links were tried" {
  var ledger = approved_site(), crawl = crawl_of(urls, 2, _ => :failed(:bad_status(503)))
  if each(true, false) {
    answer = each(Outcome.failed(:bad_status(404)), Outcome.page(page_of("Hello")))
    crawl.fetches[address_of("https://a.org/uncited")] = Fetch { at: day(2), outcome: answer }
  } else {
    crawl.fetches.swap_remove(address_of(urls[2]))
  }

  _ = ledger.record(crawl)
  expect ledger.standings()[0] == :suspect(:dead(:bad_status(503)))
}

test "a collapsed link stays so when the others die, until its own page is back" {
  is_redirected = each(true, false)
  var ledger = approved_site()
  for today in [2, 3] {
    _ = ledger.record(crawl_of(urls, today, url => {
      if today == 3 and url != urls[0] { return :failed(:bad_status(404)) }
      landing = if is_redirected { "https://a.org/" } else { url }
      :page(page_of("{flood_text} Welcome home, visitor", landing))
    }))
  }

  expect ledger.standings()[0] is :condemned(:collapsed(3, _))
  _ = ledger.record(crawl_of(urls[..1], 4, url => :page(page_of("{flood_text} New kit list", url))))
  expect ledger.standings()[0] == :sound
}
