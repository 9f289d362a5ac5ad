import ./samples { address_of }

test "a page counts once for a link, however often and in whatever spelling it cites it" {
  list = parse("""
    readers,page,url,note
    900,/floods,https://a.org/x#kit,
    900,/floods, HTTPS://A.org/x ,again
    40,/storms,https://a.org/x,
    40,/storms,mailto:help@a.org,
    """)
  expect list.audiences.size == 1
  expect list.audiences[address_of("https://a.org/x")].values() == [900, 40]
  expect list.skipped_lines == [5]
}

test "a list whose readers can't be trusted is refused" {
  rows = each(
    "/a,https://a.org,-1",
    "/a,https://a.org,many",
    ",https://a.org,1",
    "/a,https://a.org",
    "/a,https://a.org,1\n/a,https://b.org,2",
  )
  expect parse("page,url,readers\n{rows}") fails BadCitations { .. }
}

expect readership(Map.of_pairs([("/a", Int.max_value()), ("/b", 1)])) == i128(1) << 63
expect parse("") fails BadCitations { .. }
expect parse("page,url,readers\n").audiences.is_empty()
