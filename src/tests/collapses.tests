// Collapses, over several crawls. ../crowds.tests has which pages count as one.
import json
import server/scenarios
import ../address { Address }
import ../citations { Audience }
import ../crawl { Crawl, Fetch, Outcome }
import ../ledger { Ledger }
import ../main { flood, output_of, with_tool }
import ../samples { address_of, crawl_line, day, edited_flood_text, flood_text, page_of }
import ../strikes { Standing }
import ./new_links { NewLinksCrawl, cite_new_links }
import ./site { approved_site, cited_site, crawl_of, standings, urls }

test "a collapse is noticed with little drift, and across crawls that each see part of it" {
  home = page_of("{flood_text} Welcome home, visitor", "https://a.org/")
  collapsed = Standing.suspect(:collapsed(3, home.landing))
  var ledger = approved_site()
  _ = ledger.record(crawl_of(urls[..2], 2, _ => :page(home)))
  _ = ledger.record(crawl_of(urls[2..], 3, _ => :page(home)))
  expect standings(ledger) == [:sound, :sound, collapsed]
  _ = ledger.record(crawl_of(urls, 4, _ => :page(home)))
  expect standings(ledger) == [collapsed, collapsed, :condemned(:collapsed(3, home.landing))]
}

test "a collapse is noticed when some pages redirect to the home page, and one serves its text" {
  var ledger = approved_site()
  _ = ledger.record(crawl_of(urls, 2, url => {
    landing = if url == urls[0] { url } else { "https://a.org/" }
    :page(page_of("{flood_text} Welcome home, visitor", landing))
  }))

  expect standings(ledger).all(standing => standing is :suspect(:collapsed(3, _)))
}

test "pages without words have collapsed if they leave for one address, but not the one that's there" {
  var ledger = cited_site()
  _ = ledger.record(crawl_of(urls, 1, url => :page(page_of("", url))))
  for url in urls { ledger.approve(address_of(url), "Ann", day(1), force: false) }
  _ = ledger.record(crawl_of(urls, 2, _ => :page(page_of("", urls[0]))))
  collapsed = Standing.suspect(:collapsed(3, address_of(urls[0])))
  expect standings(ledger) == [:sound, collapsed, collapsed]
}

test "fetches that are out of date don't make a collapse" {
  home = page_of(edited_flood_text, "https://a.org/")
  var ledger = approved_site(), crawl = crawl_of(urls, 1, _ => :page(home))
  crawl.fetches[address_of(urls[0])].at = day(2)
  expect ledger.record(crawl) == 1
  expect standings(ledger) == [:sound, :sound, :sound]
}

test "links that were approved as one page don't collapse when it's edited" {
  var ledger = cited_site()
  _ = ledger.record(crawl_of(urls, 1, _ => :page(page_of(flood_text, "https://new.org/"))))
  for url in urls { ledger.approve(address_of(url), "Ann", day(1), force: false) }
  _ = ledger.record(crawl_of(urls, 2, _ => :page(page_of(edited_flood_text, "https://new.org/"))))
  expect standings(ledger) == [:sound, :sound, :sound]
}

test "a collapsed link stays so when the others die, until its own page is back" {
  is_redirected = each(true, false)
  var ledger = approved_site()
  for today in [2, 3] {
    _ = ledger.record(crawl_of(urls, today, url => {
      if today == 3 and url != urls[0] { return :failed(:bad_status(404)) }
      landing = if is_redirected { "https://a.org/" } else { url }
      :page(page_of("{flood_text} Welcome home, visitor", landing))
    }))
  }

  expect standings(ledger)[0] is :condemned(:collapsed(3, _))
  _ = ledger.record(crawl_of(urls[..1], 4, url => :page(page_of("{flood_text} New kit list", url))))
  expect standings(ledger)[0] == :sound
}

test "a link that collapsed at its own address is let off when it has its own text again" {
  var ledger = approved_site()
  _ = ledger.record(
    crawl_of(urls, 2, url => :page(page_of("{flood_text} Welcome home, visitor", url)))
  )
  expect standings(ledger)[0] is :suspect(:collapsed(3, _))
  _ = ledger.record(crawl_of(urls[..1], 3, url => :page(page_of(edited_flood_text, url))))
  expect standings(ledger)[0] == :sound
}

test "failed fetches don't excuse a collapsed link that comes back as the same page" {
  is_redirected = each(true, false)
  failure = each(Outcome.failed(:no_answer("timeout")), Outcome.page(page_of("Page not found")))
  back_on = each(4, 5)
  home = "{flood_text} Welcome home, visitor"
  var ledger = approved_site()
  _ = ledger.record(crawl_of(urls, 2, url => {
    :page(page_of(home, if is_redirected { "https://a.org/" } else { url }))
  }))

  collapsed =
    crawl_of(urls[..1], back_on, _ => ledger.links.value_at(0).latest?.outcome else failure)
  _ = ledger.record(crawl_of(urls[1..], 3, _ => :failed(:bad_status(404))))
  for today in 3..back_on { _ = ledger.record(crawl_of(urls[..1], today, _ => failure)) }

  // The next run only knows what was saved.
  ledger = json.decode_saved<Ledger>(json.encode(ledger))
  _ = ledger.record(collapsed)
  expect standings(ledger)[0] is :condemned(:collapsed(3, _))
}

test "a link that failed before a collapse was found doesn't count toward it" {
  home = Outcome.page(page_of("Welcome home, visitor", "https://a.org/"))
  var ledger = cited_site()
  _ = ledger.record(crawl_of(urls[..2], 1, _ => home))
  _ = ledger.record(crawl_of(urls[1..], 2, url => if url == urls[1] {
    :failed(:bad_status(404))
  } else {
    home
  }))

  expect ledger.approvable_in_bulk() == [address_of(urls[0]), address_of(urls[2])]
}

test "a link stops counting toward a collapse when it brings its own page again" {
  home = Outcome.page(page_of("Welcome home, visitor", "https://a.org/"))
  var ledger = cited_site()
  _ = ledger.record(crawl_of(urls[..2], 1, _ => home))
  _ = ledger.record(crawl_of(urls[2..], 2, _ => home))
  if each(true, false) {
    _ = ledger.record(crawl_of(urls[2..], 3, _ => :failed(:bad_status(404))))
  }

  _ = ledger.record(crawl_of(urls[2..], 4, url => :page(page_of(flood_text, url))))
  expect ledger.approvable_in_bulk().size == 3
}

test "a collapse that was seen across two crawls isn't approved in bulk" {
  home = page_of("Welcome home, visitor", "https://a.org/")
  var ledger = cited_site()
  _ = ledger.record(crawl_of(urls[..2], 1, _ => :page(home)))
  _ = ledger.record(crawl_of(urls[2..], 2, _ => :page(home)))
  expect standings(ledger) == [:sound, :sound, :suspect(:collapsed(3, home.landing))]
  expect ledger.approvable_in_bulk().is_empty()
}

test "a timeout doesn't let the rest of a collapse be approved in bulk" with scenarios {
  with_tool(() => {
    cite_new_links()
    home = NewLinksCrawl { content: :ordinary, is_elsewhere: false, is_collapsed: true }
    _ = output_of("check -", home.crawl(1).lines()[..2].join("\n"))
    _ = output_of("check -", home.crawl(2).lines()[2])
    _ = output_of("check -", crawl_line("https://a.org/maps", 3, 0))
    expect output_of("approve --by Ann --new") == "Nothing new to approve.\n"
    _ = output_of("check -", home.crawl(4).lines()[0])
    expect output_of("show {flood}").contains("Collapsed: 3 pages have become the one at")
  })
}

// What a new link brings, and which of a crawl's files has it.
data FirstFetch { is_redirected: Bool, has_own_text: Bool, file: FileNumber }
type FileNumber = Int where 0 <= it <= 2

fn bulk_after(fetches: [FirstFetch], file_of: fn(FirstFetch) -> Int) -> List<Address> {
  cited = List.filled_by(fetches.size, n => address_of("https://a.org/{n}"))
  var ledger = Ledger(), files = List.filled(3, Crawl {})
  ledger.cite(Map.of(cited, address => (copy address, Audience())))
  for n, seen in fetches {
    text = if seen.has_own_text { "Advice{n}" } else { "Welcome" }
    page = page_of(text, if seen.is_redirected { "https://a.org/" } else { cited[n].text() })
    files[file_of(seen)].fetches[cited[n]] = Fetch { at: day(1), outcome: :page(page) }
  }

  for crawl in files { _ = ledger.record(crawl) }
  ledger.approvable_in_bulk()
}

test "splitting a crawl into files doesn't change what's approved in bulk" (
  fetches: List<FirstFetch>,
) {
  expect bulk_after(fetches, seen => seen.file) == bulk_after(fetches, _ => 0)
}

// How three links come to be one page. The third may count toward that without being collapsed.
type Merger = redirected | same_text | third_is_the_page | third_is_an_error_page

fn Merger.outcome(self, url: Str) -> Outcome {
  text = "{flood_text} Welcome home, visitor. Read today's news."
  :page(match self {
    :redirected => page_of("{text} {url}", "https://a.org/")
    :same_text => page_of(text, url)
    :third_is_the_page => page_of(if url == urls[2] { "{flood_text} {url}" } else { text }, urls[2])
    :third_is_an_error_page =>
      page_of(if url == urls[2] { "Page not found" } else { text }, "https://a.org/")
  })
}

fn Merger.collapsed(self) -> [Text] {
  if self is :redirected | :same_text { urls } else { urls[..2] }
}

type Later = missing | timeout | blocked | error_page | same_page

test "once a collapse has been found, no failed fetch lets any link out of it" (
  merger: Merger,
  is_approved: Bool,
  files: [FileNumber; 3],
  crawls: List<[Later; 3]>,
) {
  var ledger = if is_approved { approved_site() } else { cited_site() }
  for file in 0..3 {
    _ = ledger.record(
      crawl_of(urls.filter(url => files[number_of(url)] == file), 2, url => merger.outcome(url))
    )
  }

  for index, later in crawls {
    fetched = urls.filter(url => later[number_of(url)] is not :missing)
    _ = ledger.record(crawl_of(fetched, 3 + index, url => match later[number_of(url)] {
      :timeout => :failed(:no_answer("timeout"))
      :blocked => :failed(:bad_status(403))
      :error_page => :page(page_of("Down for maintenance", url))
      else => merger.outcome(url)
    }))

    // The next run only knows what was saved.
    ledger = json.decode_saved<Ledger>(json.encode(ledger))
    for at, url in merger.collapsed() {
      expect not ledger.approvable_in_bulk().has(address_of(url))
      if later[at] is :same_page {
        expect ledger.links[address_of(url)].strikes.problem() is some(:collapsed(3, _))
      }
    }
  }
}

fn number_of(url: Str) -> Int { urls.find(url) else panic("not cited") }
