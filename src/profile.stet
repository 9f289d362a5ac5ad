// A small word profile of a page, and the drift between two of them.
import json { Json }
import ./words

const max_words = 64

pub type Percent = Int where 0 <= it <= 100
type Count = Size where it >= 1

// The page's most frequent telling words, most frequent first.
pub type Profile { counts: Map<Text, Count> }

pub Profile is Json

pub fn Profile.of(page_words: [Text]) -> Profile {
  var counts = Map<Text, Int>()
  for word in page_words { counts.increment(word) }

  // Ties don't go by position, so that rearranging a page doesn't change which words are kept.
  var ranked = counts.entry_list().filter(entry => words.is_telling(entry.key))
  ranked.sort_by(entry => (-entry.value, -entry.key.size, entry.key[..]))
  Profile {
    counts: Map.of(ranked.first_items(max_words), entry => (entry.key, Count(entry.value))),
  }
}

// Whether there are no words to go by, as for a picture or a PDF that the crawler didn't read.
pub fn Profile.is_blank(self) -> Bool { @counts.is_empty() }

// The share of the two profiles' words that they don't have in common, counting repeats.
pub fn drift(before: Profile, after: Profile) -> Percent {
  total = before.total() + after.total()
  if total == 0 { return 0 }

  in_common =
    before.counts.map((word, count) => min(count, after.count_of(word))).sum(count => i128(count))
  Percent(100 * (total - 2 * in_common) / total)
}

fn Profile.total(self) -> i128 { @counts.values().sum(count => i128(count)) }

fn Profile.count_of(self, word: Str) -> Int {
  if @counts.get(word) is some(count) { count } else { 0 }
}

pub fn Profile.main_words(self) -> List<Text> { @counts.keys() }

// The words of this profile that the other lacks, most frequent first.
pub fn Profile.words_not_in(self, other: Profile) -> List<Text> {
  @counts.keys().filter(word => not other.counts.has(word))
}
