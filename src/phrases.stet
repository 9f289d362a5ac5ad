// The phrases that give away an error page or a parked domain.
import ./words

// A page's words with a space around each, so that a phrase only matches whole words.
pub type Prose { pub readonly spaced: Text }

pub fn Prose.of(page_words: [Text]) -> Prose { Prose { spaced: " {page_words.join(" ")} " } }

pub fn Prose.error_phrases(self) -> List<Text> { error_phrases.filter(phrase => @says(phrase)) }

// `names` are those that the page's own site goes by.
pub fn Prose.sale_phrases(self, names: [Text]) -> List<Text> {
  var phrases = copy sale_phrases
  for name in names {
    phrases.append(["{name} is for sale", "{name} may be for sale"])
  }

  phrases.filter(phrase => @says(phrase))
}

fn Prose.says(self, phrase: Str) -> Bool { @spaced.contains(Prose.of(words.split(phrase)).spaced) }

// Each has to be rare on real pages, as "not found" and "for sale" by themselves aren't.
const error_phrases: List<Text> = [
  "page not found",
  "file not found",
  "404 not found",
  "error 404",
  "404 error",
  "403 forbidden",
  "page cannot be found",
  "page can't be found",
  "page could not be found",
  "page does not exist",
  "page doesn't exist",
  "page no longer exists",
  "page is no longer available",
  "page has been removed",
  "page you requested",
  "page you are looking for",
  "page you're looking for",
  "page you were looking for",
  "can't find that page",
  "couldn't find that page",
  "requested URL was not found",
  "internal server error",
  "502 bad gateway",
  "503 service unavailable",
  "service temporarily unavailable",
  "down for maintenance",
  "error establishing a database connection",
  "this account has been suspended",
  "welcome to nginx",
  "verify you are human",
]

const sale_phrases: List<Text> = [
  "domain is for sale",
  "domain name is for sale",
  "domain may be for sale",
  "buy this domain",
  "purchase this domain",
  "inquire about this domain",
  "domain is parked",
  "page is parked",
  "domain has expired",
  "domain name has expired",
]
