import time

expect problem(:dead(:no_answer("a\u{1b}[2J\nb"))) == "Dead: no answer (a\u{fffd}[2J\u{fffd}b)"
expect problem(:dead(:bad_status(429))) == "Blocked: status 429, perhaps only for the crawler"
expect problem(:dead(:bad_status(401))) == "Blocked: status 401, perhaps only for the crawler"
expect pages(Map.of_pairs([("/a\n1. b", 1), ("/c", 2)])) == ["/c", "/a\u{fffd}1. b"]
expect problem(:drifted(89)) == "Drifted: 89% different from the approved version"
expect problem(:drifted(90)) == "Replaced or sold: 90% different from the approved version"
expect first_few(["a", "b"], 2) == "a, b"
expect first_few(["a", "b", "c"], 2) == "a, b and 1 more"

test "an editor's name can't add a row to a list" {
  until = time.date(Moment.epoch())
  expect vouch(Vouch { excuse: :drift, editor: "A\nB", until })
    == "Changing: A\u{fffd}B vouches until 1970-01-01"
}
