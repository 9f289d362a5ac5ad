// A page or a 304 that clears a link's strikes, though a later line of its crawl is recorded.
import server/scenarios { read_file, run_command, write_file }
import ../main { crawl_flood, flood, flood_state, ledger_file, output_of, with_tool }
import ../samples { casino_text, crawl_line, flood_text }
import ./new_links { NewLinksCrawl, cite_new_links }
import ./vouching { drift_and_block, later_news_text, vouch_by_ann }

test "a good answer parts two failures, whatever follows it in its crawl" with scenarios {
  crawl = each(
    crawl_line(flood, 3, 200, flood_text) + crawl_line(flood, 4, 0),
    crawl_line(flood, 3, 304) + crawl_line(flood, 4, 200, "Down for maintenance"),
    crawl_line(flood, 3, 304)
      + crawl_line(flood, 4, 200, flood_text, ["/flood/"])
      + crawl_line(flood, 5, 0),
  )
  with_tool(() => {
    crawl_flood(1, 200, flood_text)
    _ = output_of("approve --by Ann --new")
    crawl_flood(2, 0)
    _ = output_of("check -", crawl)
    expect flood_state() == "suspect"
  })
}

test "a 304 parts two timeouts, even if the second is in the same crawl" with scenarios {
  failures = each(1, 2)
  with_tool(() => {
    crawl_flood(1, 200, flood_text)
    for count in 0..failures { crawl_flood(2 + count, 0) }
    for _ in 0..2 {
      _ = output_of("check -", crawl_line(flood, 5, 0) + crawl_line(flood, 4, 304))
      expect flood_state() == "suspect"
      expect output_of("show {flood}").contains("First strike  1970-01-05")
    }
  })
}

test "a 304 before a failure in the same crawl does nothing to a link with the wrong page"
    with scenarios {
  with_tool(() => {
    crawl_flood(1, 200, "Buy this domain")
    _ = output_of("check -", crawl_line(flood, 2, 304) + crawl_line(flood, 3, 0))
    expect flood_state() == "suspect"
    _ = output_of("check -", crawl_line(flood, 4, 304) + crawl_line(flood, 5, 0))
    expect flood_state() == "condemned"
  })
}

test "a page that's part of a collapse clears nothing, though failures follow them all"
    with scenarios {
  is_collapsed = each(true, false)
  with_tool(() => {
    cite_new_links()
    gone = NewLinksCrawl { content: :gone, is_elsewhere: false, is_collapsed }
    _ = output_of("check -", gone.crawl(1))
    _ = output_of("check -", NewLinksCrawl { ..gone, content: :ordinary }.crawl(2) + gone.crawl(3))
    expect flood_state() == if is_collapsed { "condemned" } else { "suspect" }
  })
}

test "a page or a 304 that a vouch excuses clears strikes, until the vouch's date" with scenarios {
  status = each(200, 304)
  (on, state) = each((9, "suspect"), (10, "condemned"))
  with_tool(() => {
    drift_and_block()
    _ = output_of("{vouch_by_ann} {flood}")
    crawl_flood(4, 0)
    crawl = crawl_line(flood, on, status, later_news_text) + crawl_line(flood, 11, 0)
    _ = output_of("check -", crawl)
    expect flood_state() == state
  })
}

// What one line says of a link whose page is the flood advice, or was.
table Retry       | status: Int | body: Str              | location: Str {
  advice          | 200         | flood_text             | "/flood"
  moved_advice    | 200         | flood_text             | "/moved"
  casino          | 200         | casino_text            | "/flood"
  parked          | 200         | "Buy this domain"      | "/flood"
  maintenance     | 200         | "Down for maintenance" | "/flood"
  unchanged       | 304         | ""                     | "/flood"
  moved_unchanged | 304         | ""                     | "/moved"
  timeout         | 0           | ""                     | "/flood"
}

fn Retry.line(self, on: Int) -> Text { crawl_line(flood, on, @status, @body, [@location]) }

test "a crawl clears a link's strikes exactly if its lines would, in a file each" (
  is_approved: Bool,
  retries: List<Retry>,
  is_reversed: Bool,
) with scenarios {
  with_tool(() => {
    crawl_flood(1, 200, flood_text)
    if is_approved { _ = output_of("approve --by Ann --new") }
    for today in [2, 3] { crawl_flood(today, 0) }
    condemned = read_file(ledger_file) else panic("no ledger")

    var lines = List.filled_by(retries.size, at => retries[at].line(4 + at)), is_cleared = false
    lines.push(crawl_line(flood, 4 + retries.size, 0))
    for line in lines {
      _ = run_command("check -", input: line)
      if flood_state() is "sound" | "unapproved" { is_cleared = true }
    }

    write_file(ledger_file, condemned)
    if is_reversed { lines.reverse() }
    _ = output_of("check -", lines.join(""))
    expect flood_state() == if is_cleared { "suspect" } else { "condemned" }
  })
}
