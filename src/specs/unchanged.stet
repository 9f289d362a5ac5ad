// What settling a crawl's 304s may do to it, for unchanged.stet's claims. None of this runs.
part of unchanged

import ../link { newer_page }

// Whether a fetch stands for a 304 in the file: it has that line's time and the link's last page,
// or its last before some time, and the line ends where that page did.
spec fn repeats_last_page(
  reading: Reading,
  links: Map<Address, Link>,
  address: Address,
  fetch: Fetch,
  before: Moment?,
) -> Bool {
  some(link) = links.get(address) else return false
  some(lines) = reading.not_modified.get(address) else return false
  repeats(fetch, lines, link, reading.crawl.last_brought(address, before))
}

spec fn repeats(fetch: Fetch, lines: [NotModified], link: Link, brought: read Fetch?) -> Bool {
  last = if brought is some(page) { newer_page(link, page) } else { link.last_page() }
  link.is_news(fetch)
    and identical(last?.outcome, some(fetch.outcome))
    and fetch.outcome is :page(page)
    and any line in lines { line.at == fetch.at and line.landing == page.landing }
}

// Each fetch is as it was read, or repeats the last page.
spec fn is_settled(reading: Reading, links: Map<Address, Link>, crawl: Crawl) -> Bool {
  (every address, fetch in crawl.fetches {
    identical(reading.crawl.fetches.get(address), some(fetch))
      or repeats_last_page(reading, links, address, fetch, none)
  })
    and every address, fetch in crawl.earlier_304s {
      identical(reading.crawl.earlier_304s.get(address), some(fetch))
        or repeats_last_page(reading, links, address, fetch, fetch.at)
    }
}

// A fetch only gives way to an accepted 304 that beats it, and no page is lost or made up.
spec fn keeps_fetches(reading: Reading, links: Map<Address, Link>, crawl: Crawl) -> Bool {
  every address, fetch in reading.crawl.fetches {
    earlier = reading.crawl.pages_before_latest(address)
    crawl.fetches.get(address) is some(kept)
      and if identical(kept, fetch) {
        identical(crawl.pages_before_latest(address), earlier)
      } else {
        repeats_last_page(reading, links, address, kept, none)
          and (kept.at > fetch.at or (kept.at == fetch.at and fetch.outcome is :failed(_)))
          and identical(
            crawl.pages_before_latest(address),
            if fetch.outcome is :page(_) { earlier + [fetch] } else { earlier },
          )
      }
  }
}
