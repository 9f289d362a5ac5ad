// Works out what a crawl's 304s stand for. One that's accepted becomes a fetch of the link's last
// page, and is judged like any other, so it clears a good link and never a bad one.
import ./address { Address }
import ./crawl { Crawl, Fetch, NotModified, Reading }
import ./link { Link }

pub table Gap | message: Str {
  no_page     | "no page is on record for it"
  elsewhere   | "its last page was at another address"
}

pub data Skipped { line_number: Int, address: Address, gap: Gap }

// Returns the crawl with its 304s in it, and those that were skipped, in the order of their lines.
pub fn settle(take reading: Reading, links: Map<Address, Link>) -> (Crawl, List<Skipped>) {
  var crawl = take reading.crawl, skipped = List<Skipped>()
  for address, lines in reading.not_modified {
    link: read Link? = links.get(address)
    page = copy last_page(link, crawl.last_page(address))
    newest = lines.filter(line => gap_in(line, link, page) is none).max_by(line => line.at)
    for line in lines {
      if gap_in(line, link, page) is some(gap)
          and line.at >= (newest?.at else line.at)
          and crawl.is_beaten_by(address, line) {
        skipped.push(Skipped { line_number: line.line_number, address, gap })
      }
    }

    accepted = newest else continue
    is_latest = crawl.is_beaten_by(address, accepted)
    if is_news(accepted, link) and page is some(fetch) {
      if is_latest {
        crawl.fetches[address] = fetch.repeated_at(accepted.at)
      } else if crawl.fetches[address].outcome is :failed(_) {
        crawl.earlier_304s[address] = fetch.repeated_at(accepted.at)
      }
    } else if is_latest {
      crawl.unrecorded_304s.add(address)
    }
  }

  skipped.sort_by(line => line.line_number)
  (crawl, skipped)
}

// The newer of the link's last page and the crawl's.
fn last_page(link: read Link?, brought: read Fetch?) -> read Fetch? {
  known = try link
  if brought is some(fetch) and known.is_newer_page(fetch) { fetch } else { known.last_page() }
}

fn is_news(line: NotModified, link: read Link?) -> Bool {
  link is some(known) and known.is_news_at(line.at)
}

// Why a 304 can't stand for this page. One that won't be recorded needs no page.
fn gap_in(line: NotModified, link: read Link?, last: read Fetch?) -> Gap? {
  if not is_news(line, link) { return none }
  some(:page(page)) = last?.outcome else return :no_page
  if line.landing == page.landing { none } else { :elsewhere }
}
