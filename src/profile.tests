import ./samples { casino_text, edited_flood_text, flood_text }

fn profile_of(text: Str) -> Profile { Profile.of(words.split(text)) }
fn drift_of(before: Str, after: Str) -> Int { drift(profile_of(before), profile_of(after)) }

expect drift_of(flood_text, flood_text) == 0
expect drift_of(flood_text, edited_flood_text) == 19  // 8 words of 42
expect drift_of(flood_text, casino_text) == 100
expect drift_of(flood_text, "") == 100
expect drift_of("", "") == 0
expect drift_of("Visitors: 1041 on 2026-01-02", "VISITORS 2210 in 2027") == 0

test "a long page has a small profile, whatever its order" {
  page = List.filled_by(5000, n => "word{n}")
  expect profile_of(page.join(" ")).counts.size == 64
  expect drift_of(page.join(" "), page.reversed().join(" ")) == 0
}

test "lost words come most frequent first" {
  before = profile_of("sandbags flood flood advice")
  expect before.words_not_in(profile_of("advice")) == ["flood", "sandbags"]
}

type Word = flood | tax | visa | school

test "drift is the share of words left after crossing off pairs" (
  before: List<Word>,
  after: List<Word>,
) {
  var unmatched = copy after, lost = 0
  for word in before {
    if unmatched.find(word) is some(at) { _ = unmatched.remove(at) } else { lost += 1 }
  }

  expect drift_of(before.map(word => word.name).join(" "), after.map(word => word.name).join(" "))
    == 100 * (lost + unmatched.size) / max(before.size + after.size, 1)
}
