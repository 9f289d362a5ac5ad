// Splits a page's text into words.
import unicode

// Returns the words in order and in lower case. Scripts that don't space their words, such as
// Chinese, give each pair of neighboring characters instead.
pub fn split(text: Str) -> List<Text> {
  folded = if text.is_ascii() { text.lower_ascii() } else { unicode.fold_full(unicode.nfkc(text)) }
  var words = List<Text>()
  for run in unicode.split_where(folded, c => not is_in_word(c)) {
    if run.chars.any(is_unspaced) and run.char_count() > 1 {
      chars = run.char_list()
      for at in 1..chars.size { words.push("{chars[at - 1]}{chars[at]}") }
    } else if not run.is_empty() {
      words.push(run)
    }
  }

  words
}

fn is_in_word(c: Char) -> Bool {
  unicode.is_letter(c)
    or unicode.is_digit(c)
    or unicode.category(c) is :nonspacing_mark | :spacing_mark
}

fn is_unspaced(c: Char) -> Bool {
  Int(c) > 127
    and unicode.script(c) is :han | :hiragana | :katakana | :thai | :lao | :khmer | :myanmar
}

// Whether a word says something about a page's subject. Numbers don't, since dates and counters
// change while the page stays the same. Nor do very long words, which are mostly session ids.
pub fn is_telling(word: Str) -> Bool {
  2 <= word.char_count() <= 30 and word.chars.any(unicode.is_letter) and not common_words.has(word)
}

const common_words: Set<Text> = Set.of(split("""
  about after all also an and any are as at be because been before being between both but by can
  could did do does don each for from had has have he her here him his how if in into is it its
  just ll may me more most must my no nor not now of on one only or other our out over re she
  should so some such than that the their them then there these they this those through to too
  under up us ve very was we were what when where which while who why will with would you your
  """))
