// Whole hosts being down. ../repairs.tests has the line that names those down for one crawl.
import server/scenarios { write_file }
import ../crawl { Failure, Fetch, Outcome }
import ../main { citations_file, output_of, with_tool }
import ../samples { address_of, crawl_line, day, page_of }
import ../strikes { Standing }
import ./site { approved_site, cited_site, crawl_of, standings, urls }

test "a host is down if each address gave no answer or a 5xx" {
  failures: List<(Failure, Bool)> = [
    (:no_answer("timeout"), true),
    (:bad_status(499), false),
    (:bad_status(500), true),
    (:bad_status(599), true),
    (:bad_status(600), false),
    (:bad_redirect, false),
  ]
  for (failure, is_down) in failures {
    var ledger = cited_site()
    _ = ledger.record(crawl_of(urls, 1, _ => :failed(failure)))
    standing = Standing.suspect(if is_down { :host_down(failure) } else { :dead(failure) })
    expect standings(ledger) == [standing, standing, standing]
  }
}

test "a host isn't down if it answered once, or if too few of its links were tried" {
  var ledger = approved_site(), crawl = crawl_of(urls, 2, _ => :failed(:bad_status(503)))
  if each(true, false) {
    answer = each(Outcome.failed(:bad_status(404)), Outcome.page(page_of("Hello")))
    crawl.fetches[address_of("https://a.org/uncited")] = Fetch { at: day(2), outcome: answer }
  } else {
    crawl.fetches.swap_remove(address_of(urls[2]))
  }

  _ = ledger.record(crawl)
  expect standings(ledger)[0] == :suspect(:dead(:bad_status(503)))
}

test "status 0 counts toward a host being down" with scenarios {
  with_tool(() => {
    crawl = crawl_line("https://b.org/wind", 1, 0)
      + crawl_line("https://b.org/2", 1, 0, error: "dns")
      + crawl_line("https://b.org/3", 1, 503)
    expect output_of("check -", crawl).contains("Down for one crawl so far: b.org.")
    expect output_of("list suspect").ends_with("Whole host down: no answer (status 0)\n")
  })
}

test "a host that stays down is one repair, and each page's readers count once" with scenarios {
  with_tool(() => {
    write_file("more.csv", "{citations_file}\n/storms,https://a.org/2,500\n/ice,https://a.org/3,7")
    _ = output_of("cite more.csv")
    outages = [1, 2].map(
      today => ["flood", "2", "3"]
        .map(path => crawl_line("https://a.org/{path}", today, 503))
        .join("")
    )
    expect output_of("check -", outages[0]).contains("repair.\n\nDown for one crawl so far: a.org.")
    expect output_of("check -", outages[1]) == """
      Crawl: 3 recorded, 1 cited but missing.

      1. a.org (9,507 readers)
         Whole host down: status 503
         Cited on /floods, /storms, /ice

      4 links: 3 condemned, 1 unfetched.

      """
  })
}
