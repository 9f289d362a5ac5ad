// What becomes of the ledgers in older_forms.tests. languages.tests has their word profiles.
import server/scenarios { run_command, write_file }
import ../crawl { Outcome }
import ../main { crawl_flood, flood, flood_state, ledger_file, output_of, with_tool }
import ../samples { CrawlLine, casino_text, crawl_line, flood_text, page_of }
import ./doubt { perhaps_sold }
import ./not_modified { no_page, skip_warning }
import ./older_forms {
  OlderLink, Site, ledger_before_vouches, ledger_with_unheeded_move, ledger_with_unstruck_move,
}
import ./site { crawl_of, last_outcome, standings, urls }

test "an older ledger keeps its states until a fetch, but no casino is approved in bulk"
    with scenarios {
  options = each("--new", "--new --force")
  with_tool(() => {
    write_file(ledger_file, ledger_with_unstruck_move())
    expect output_of("approve --by Ann {options}") == "Nothing new to approve.\n"
    expect output_of("report").ends_with("2 links: 1 unapproved, 1 sound.\n")

    // Day 1's crawl is the one that the ledger already has.
    for (today, state) in [(1, "unapproved"), (2, "suspect"), (3, "condemned")] {
      crawl = crawl_line("https://a.org/flood", today, 200, "Slots", ["https://win.bet/"])
        + crawl_line("https://b.org/wind", today, 200, via: ["https://new.org/wind"])
      expect output_of("check -", crawl).ends_with("2 links: 1 {state}, 1 sound.\n")
    }
  })
}

test "a casino that an older ledger has with no strike puts its link in doubt" with scenarios {
  fails_first = each(false, true)
  with_tool(() => {
    write_file(ledger_file, ledger_with_unstruck_move())
    if fails_first {
      _ = output_of("check -", crawl_line("https://a.org/flood", 2, 503))
    }

    _ = output_of("check -", crawl_line("https://a.org/flood", 3, 200, casino_text))
    expect output_of("approve --by Ann --new") == "Nothing new to approve.\n"
    expect output_of("list suspect") == "9,000  https://a.org/flood  {perhaps_sold}\n"
  })
}

test "in an older ledger, a recorded sale or move puts a link in doubt, and nothing else does" {
  older = each(OlderLink.all)
  back_on = each(2, 3, 4)
  var ledger = older.ledger(ends_in_error_page: each(false, true))
  for today in 2..back_on {
    _ = ledger.record(crawl_of(urls[..1], today, _ => :failed(:bad_status(404))))
  }

  _ = ledger.record(crawl_of(urls[..1], back_on, url => :page(page_of(casino_text, url))))
  expect ledger.approvable_in_bulk().is_empty() == older.is_in_doubt
  expect (standings(ledger)[0] is :condemned(_)) == older.is_in_doubt
}

test "a move that an older ledger kept as a link's last page puts it in doubt" with scenarios {
  saved = ledger_with_unheeded_move(each(false, true))
  with_tool(() => {
    write_file(ledger_file, saved)
    expect flood_state() == "suspect"
    crawl_flood(3, 200, casino_text)
    expect output_of("list suspect") == "9,000  {flood}  {perhaps_sold}\n"
  })
}

test "a 304 never stands for the approved version of a page that an older ledger has lost"
    with scenarios {
  with_tool(() => {
    write_file(ledger_file, ledger_before_vouches)
    lines = [Site.council, Site.rail].map(site => {
      CrawlLine { url: site.url, fetched: "2026-11-23T02:00:00Z", status: 304 }.written()
    })

    answer = run_command("check -", input: lines.join(""))
    expect answer.exit_code == 1 and answer.stderr == skip_warning(2, Site.rail.url, no_page)
    expect answer.stdout.starts_with("Crawl: 1 recorded, 6 cited but missing.")
    expect answer.stdout.ends_with("7 links: 7 condemned.\n")
  })
}

test "only a new page takes the place of one that an older ledger has lost" {
  page = Outcome.page(page_of(flood_text))
  var ledger = OlderLink.dead.ledger(ends_in_error_page: false)
  _ = ledger.record(crawl_of(urls[..1], 3, _ => :failed(:bad_status(404))))
  _ = ledger.record(crawl_of(urls[..1], 0, _ => page))
  expect last_outcome(ledger) is not some(:page(_))
  _ = ledger.record(crawl_of(urls[..1], 2, _ => page))
  expect last_outcome(ledger) == page
}
