// Links that move after they've been approved. ../diagnosis.tests judges one such page at a time.
import server/scenarios
import ../main { crawl_flood, flood, flood_state, output_of, with_tool }
import ../samples { address_of, casino_text, crawl_line, day, flood_text, page_of }
import ./site { approved_site, cited_site, crawl_of, standings, urls }

test "an approved page that's recognized on another site is sound" {
  var ledger = approved_site()
  _ = ledger.record(crawl_of(urls[..1], 2, _ => :page(page_of(flood_text, "https://new.org/"))))
  expect standings(ledger)[0] == :sound
}

test "once it's approved on another site, a link is held to that one" {
  text = each(flood_text, "")
  moved = page_of(text, "https://new.org/kit")
  var ledger = cited_site()
  _ = ledger.record(crawl_of(urls[..1], 1, _ => :page(moved)))
  ledger.approve(address_of(urls[0]), "Ann", day(1), force: false)
  _ = ledger.record(crawl_of(urls[..1], 2, _ => :page(moved)))
  expect standings(ledger)[0] == :sound
  _ = ledger.record(crawl_of(urls[..1], 3, _ => :page(page_of(casino_text, "https://new.org/kit"))))
  expect standings(ledger)[0] == :suspect(:drifted(100))
  _ = ledger.record(crawl_of(urls[..1], 4, url => :page(page_of(casino_text, url))))
  expect standings(ledger)[0] == :condemned(:sold_or_moved("a.org"))
}

test "a PDF that now redirects to a wordless home page is listed" with scenarios {
  with_tool(() => {
    crawl_flood(1, 200)
    _ = output_of("approve --by Ann --new")
    _ = output_of("check -", crawl_line(flood, 2, 200, via: ["/files/flood.pdf"]))
    expect flood_state() == "sound"
    for today in [3, 4] {
      _ = output_of("check -", crawl_line(flood, today, 200, via: ["/"]))
    }

    expect output_of("list condemned")
      == "9,500  {flood}  Sold or moved: it leads to an unfamiliar page on a.org\n"
  })
}
