// What `approve` takes and refuses. The tests of doubt and of collapses have more on `--new`.
import server/scenarios { read_file, run_command }
import ../main { first_crawl, ledger_file, output_of, refusal, with_tool }
import ../samples { crawl_line, flood_text }

test "approve --new takes only sound pages, and never replaces a version" with scenarios {
  with_tool(() => {
    _ = output_of("check -", first_crawl())
    expect output_of("approve --new --by Ann") == "Approved https://a.org/flood\n"
    _ = output_of("check -", crawl_line("https://a.org/flood", 2, 200, "{flood_text} Sandbags."))
    expect output_of("approve --new --by Ann") == "Nothing new to approve.\n"
  })
}

test "if one address can't be approved, none is" with scenarios {
  with_tool(() => {
    _ = output_of("check -", first_crawl())
    before = read_file(ledger_file)
    expect run_command("approve --by Ann https://a.org/flood https://b.org/wind")
      == refusal("can't approve https://b.org/wind: its latest fetch failed")
    expect run_command("approve --by Ann https://c.org")
      == refusal("can't approve https://c.org/: it has never been cited")
    for wrong in ["--new", "--by Ann", "--by ' ' --new", "--by Ann --new https://a.org/flood"] {
      expect run_command("approve {wrong}").exit_code == 2
    }

    expect read_file(ledger_file) == before
  })
}

test "a parked domain isn't approved by accident" with scenarios {
  with_tool(() => {
    _ = output_of("check -", crawl_line("https://a.org/flood", 1, 200, "A.org is for sale!"))
    expect output_of("approve --by Ann --new") == "Nothing new to approve.\n"
    expect run_command("approve --by Ann https://a.org/flood") == refusal(
      "can't approve https://a.org/flood: the crawler saw an error page or a parked domain (--force overrules this)"
    )
    _ = output_of("approve --by Ann --force https://a.org/flood")
    _ = output_of("check -", crawl_line("https://a.org/flood", 2, 200, "A.org is for sale!"))
    expect output_of("report").ends_with("2 links: 1 unfetched, 1 sound.\n")
  })
}

test "a parked domain is known by its name, wherever the link ends up" with scenarios {
  landing = each("http://ww1.a.org/", "https://broker.example/lot")
  with_tool(() => {
    parked = crawl_line("https://a.org/flood", 1, 200, "A.org is for sale!", [landing])
    _ = output_of("check -", parked)
    expect output_of("approve --by Ann --new") == "Nothing new to approve.\n"
    expect run_command("approve --by Ann https://a.org/flood").exit_code == 2
    expect output_of("list suspect").ends_with("Domain for sale: it says \"a.org is for sale\"\n")
  })
}
