// Failed fetches, and the strikes that condemn a link.
import server/scenarios { run_command }
import ../main { first_crawl, output_of, with_tool }
import ../samples { CrawlLine, casino_text, crawl_line, flood_text }

// This needs the time of a fetch to be saved just as it was read.
test "a crawl that's read twice is one strike, and one that's a moment later is another"
    with scenarios {
  (first, later) = each(
    ("2026-01-01T00:00:00.1234567Z", "2026-01-01T00:00:00.125Z"),
    ("2026-01-01T01:00:00+01:00", "2026-01-01T00:00:01Z"),
    ("1969-12-31T23:59:59.9985Z", "1970-01-01T00:00:00Z"),
  )
  with_tool(() => {
    for (fetched, state) in [(first, "suspect"), (first, "suspect"), (later, "condemned")] {
      line = CrawlLine { url: "https://b.org/wind", fetched, status: 404 }
      expect output_of("check -", line.written()).ends_with("2 links: 1 {state}, 1 unfetched.\n")
    }
  })
}

test "a link that has status 0 twice is dead" with scenarios {
  with_tool(() => {
    for (today, state) in [(1, "suspect"), (2, "condemned")] {
      _ = output_of("check -", crawl_line("https://b.org/wind", today, 0, error: "dns"))
      expect output_of("list {state}") == "500  https://b.org/wind  Dead: no answer (dns)\n"
    }
  })
}

table Serving     | status: Int | body: Str {
  advice          | 200         | flood_text
  casino          | 200         | casino_text
  disguised_error | 200         | "Page not found"
  error           | 500         | ""
}

type Event = crawl(Serving) | crawl_without_link | last_crawl_again | approval

// The rules, over the whole history of one link since it was approved.
fn expected_state(approved: Serving, history: [Serving]) -> Str {
  bad = if history.find_last_where(seen => seen == approved) is some(at) {
    history[at + 1..]
  } else {
    history
  }

  if is_enough_to_condemn(bad.map(seen => seen is :error | :disguised_error)) { return "condemned" }
  if bad.is_empty() { "sound" } else { "suspect" }
}

// `failed` says of each strike whether it was for a failed fetch.
pub fn is_enough_to_condemn(failed: [Bool]) -> Bool {
  failed_twice = any at in 1..failed.size { failed[at - 1] and failed[at] }
  failed_twice or failed.count(did_fail => not did_fail) >= 2
}

test "any series of runs agrees with a model of the rules" (events: List<Event>) with scenarios {
  with_tool(() => {
    var last_crawl = first_crawl(), approved = Serving.advice, history = List<Serving>()
    _ = output_of("check -", last_crawl)
    _ = output_of("approve --by Ann --new")
    for index, event in events {
      match event {
        :crawl(serving) => {
          last_crawl = crawl_line("https://a.org/flood", index + 2, serving.status, serving.body)
          _ = output_of("check -", last_crawl)
          history.push(serving)
        }
        :crawl_without_link =>
          _ = output_of("check -", crawl_line("https://b.org/wind", index + 2, 404))
        :last_crawl_again => _ = output_of("check -", last_crawl)
        :approval => {
          latest = history.last() else approved
          is_approved = run_command("approve --by Bo https://a.org/flood").exit_code == 0
          expect is_approved == (latest is :advice | :casino)
          if is_approved {
            approved = latest
            history.clear()
          }
        }
      }

      state = expected_state(approved, history)
      expect output_of("list {state}").contains("a.org/flood")
      expect output_of("report").contains("a.org/flood") == (state == "condemned")
    }
  })
}
