// Ledgers as earlier releases saved them. These don't use the program's own types, so that a change
// to those can't change what the tests load.
import json
import ../ledger { Ledger }
import ../page { Page }
import ../samples { Language, day }
import ../words

// Each link is cited on one page, with so many readers.
fn saved_ledger(links: [(Str, Str, Int, json.Writer)]) -> Text {
  var cited = json.object(), saved = json.object()
  for (url, page, readers, link) in links {
    cited = cited.object(url, json.object().put(page, readers))
    saved = saved.object(url, link)
  }

  json.object().object("cited", cited).object("links", saved).finish()
}

fn saved_page(
  landing: Str,
  counts: [(Text, Int)] = [],
  error_phrases: List<Text> = [],
) -> json.Writer {
  json.object()
    .put("landing", landing)
    .object("profile", json.object().put("counts", Map.of_pairs(counts)))
    .put("error_phrases", error_phrases)
    .put("sale_phrases", List<Text>())
}

fn saved_casino() -> json.Writer {
  saved_page("https://win.bet/", [("slots", 1)]).put("fingerprint", "eb43ebbcc76bdce0")
}

fn saved_approval(take page: json.Writer) -> json.Writer {
  json.object().object("page", page).put("editor", "Ann").put("at", day(1) + 9h)
}

fn page_fetched(on: Int, take page: json.Writer) -> json.Writer {
  json.object().put("at", day(on)).object("outcome", json.object().object("page", page))
}

fn status_fetched(on: Int, status: Int) -> json.Writer {
  failure = json.object().put("bad_status", status)
  json.object().put("at", day(on)).object("outcome", json.object().object("failed", failure))
}

fn saved_strikes(failures: Int, wrong_pages: Int, standing: Str) -> json.Writer {
  json.object()
    .put("failures", failures)
    .put("wrong_pages", wrong_pages)
    .put("standing", json.parse(standing).tree())
}

// From before a move counted against a link with no approved version. The flood link leads to a
// casino, and has no strike for that. The wind link was approved on another site.
pub fn ledger_with_unstruck_move() -> Text {
  sound = saved_strikes(0, 0, `"sound"`)
  moved = saved_page("https://new.org/wind")
  flood = json.object().object("latest", page_fetched(1, saved_casino())).object("strikes", sound)
  wind = json
    .object()
    .object("approval", saved_approval(moved))
    .object("latest", page_fetched(1, moved))
    .object("strikes", sound)
  saved_ledger([
    ("https://a.org/flood", "/floods", 9000, flood),
    ("https://b.org/wind", "/storms", 500, wind),
  ])
}

// From before doubt was saved: the kit link has no approved version, and its latest fetch failed.
pub table OlderLink | standing: Str                                        | collapsed_onto: Str | is_in_doubt: Bool {
  for_sale          | `{"condemned":{"for_sale":"buy this domain"}}`       | ""                  | true
  moved             | `{"condemned":{"other_site":"win.bet"}}`             | ""                  | true
  merged_away       | `{"condemned":{"collapsed":[3,"https://win.bet/"]}}` | "win.bet"           | true
  merged            | `{"condemned":{"collapsed":[3,"https://a.org/"]}}`   | "a.org"             | false
  dead_away         | `{"condemned":{"dead":{"bad_status":404}}}`          | "win.bet"           | true
  dead_merged       | `{"condemned":{"dead":{"bad_status":404}}}`          | "a.org"             | false
  dead              | `{"condemned":{"dead":{"bad_status":404}}}`          | ""                  | false
}

pub fn OlderLink.ledger(self, ends_in_error_page: Bool) -> Ledger {
  latest = if ends_in_error_page {
    page_fetched(1, saved_page("https://win.bet/", error_phrases: ["page not found"]))
  } else {
    status_fetched(1, 404)
  }

  var link =
    json.object().object("latest", latest).object("strikes", saved_strikes(1, 2, @standing))
  if not @collapsed_onto.is_empty() {
    collapse = json.object().put("pages", 3).put("landing", "https://{@collapsed_onto}/")
    link = link.object("interrupted_collapse", collapse)
  }

  json.decode_saved<Ledger>(saved_ledger([("https://a.org/kit", "/floods", 9, link)]))
}

// As the last release without vouches saved it, with all of these links condemned. The debt line
// has been for sale, the council and the diary have drifted, and the rest are blocked.
pub const ledger_before_vouches: [u8] = embed "../../test/ledger-before-vouches.json"

pub table Site | url: Str {
  debtline     | "https://debtline.example/advice"
  bank         | "https://bank.example/accounts"
  council      | "https://council.example/news"
  rail         | "https://rail.example/times"
  events       | "https://events.example/diary"
  clinic       | "https://clinic.example/hours"
  library      | "https://library.example/join"
}

// From before every page of a crawl raised doubt, after one with a move to a casino and then a 403.
pub fn ledger_with_unheeded_move(is_vouched: Bool) -> Text {
  var link = json
    .object()
    .object("latest", status_fetched(2, 403))
    .object("page_source", json.object().object("earlier", page_fetched(1, saved_casino())))
    .put("was_in_doubt", false)
  link = if is_vouched {
    link.object(
      "vouch",
      json.object().put("excuse", "blocked").put("editor", "Ann").put("until", "1970-01-09"),
    )
  } else {
    link.object("strikes", saved_strikes(1, 0, `{"suspect":{"dead":{"bad_status":403}}}`))
  }

  saved_ledger([("https://a.org/flood", "/floods", 9000, link)])
}

// The page as it loads from a ledger of the releases that only knew English common words.
pub fn as_approved_earlier(text: Str) -> Page {
  english = words.split("{Language.english.filler} an no")
  var counts = Map<Text, Int>()
  for word in words.split(text) {
    if word.char_count() >= 2 and not english.has(word) { counts.increment(word) }
  }

  ranked = counts.entry_list().sorted_by(entry => (-entry.value, -entry.key.size, entry.key[..]))
  kept = ranked.first_items(64).map(entry => (copy entry.key, entry.value))
  link = json.object().object("approval", saved_approval(saved_page("https://a.org/flood", kept)))
  saved = saved_ledger([("https://a.org/flood", "/floods", 9000, link)])

  // The next run reads what this release saves of it.
  ledger = json.decode_saved<Ledger>(json.encode(json.decode_saved<Ledger>(saved)))
  ledger.links.value_at(0).approved_page() else panic("not approved")
}
