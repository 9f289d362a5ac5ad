// A small word profile of a page, and the drift between two of them.
part older/profile, proofs/profile

import json { Json }
import ./words

const max_words = 64

pub type Percent = Int where 0 <= it <= 100
type Count = Size where it >= 1

// The page's most frequent telling words, most frequent first.
pub type Profile {
  counts: Map<Text, Count>,
  is_cut_short: Bool = false,  // Only ever true in an older ledger: see older/profile.stet.
}

pub fn Profile.of(page_words: [Text]) -> Profile {
  claim result.counts.size <= 64 and not result.is_cut_short
  claim every word, count in result.counts {
    words.is_telling(word) and count == page_words.count(each => each == word)
  }

  // A telling word is only left out of a full profile, and never for a rarer one.
  claim every word in page_words {
    if words.is_telling(word) and not result.counts.has(word) {
      result.counts.size == 64
        and every _, count in result.counts { count >= page_words.count(each => each == word) }
    }
  }

  var counts = Map<Text, Int>()
  for done, word in page_words {
    invariant every other: Text {
      (counts.get(other) else 0) == page_words[..done].count(each => each == other)
    }

    counts.increment(word)
  }

  // Ties don't go by position, so that rearranging a page doesn't change which words are kept.
  var ranked = counts.entry_list().filter(entry => words.is_telling(entry.key))
  ranked.sort_by(entry => (-entry.value, -entry.key.size, entry.key[..]))
  prove every entry in ranked {
    counts.get(entry.key) == entry.value and words.is_telling(entry.key)
  }

  prove ranked.all_distinct(entry => entry.key)
  prove every word in page_words { counts.has(word) }
  prove every word in page_words {
    if words.is_telling(word) {
      any entry in ranked { entry.key == word }
    }
  }

  prove every i in 0..ranked.size {
    every j in 0..i { ranked[j].value >= ranked[i].value }
  }

  Profile {
    counts: Map.of(ranked.first_items(max_words), entry => (entry.key, Count(entry.value))),
  }
}

// Whether there are no words to go by, as for a picture or a PDF that the crawler didn't read.
pub fn Profile.is_blank(self) -> Bool {
  claim result == (word_total(self) == 0)

  @counts.is_empty()
}

spec fn word_total(profile: Profile) -> Int {
  profile.counts.entry_list().sum(entry => entry.value)
}

// How many of one profile's words are left once each has been paired off with one of the other's.
spec fn unpaired(profile: Profile, other: Profile) -> Int {
  profile.counts.entry_list()
    .sum(entry => max(entry.value - (other.counts.get(entry.key) else 0), 0))
}

pub spec fn exact_drift(before: Profile, after: Profile) -> Int {
  opaque
  exact_difference(before.as_far_as(after), after.as_far_as(before))
}

pub fn drift(before: Profile, after: Profile) -> Percent {
  claim never panics
  claim result == exact_drift(before, after)
  claim if before.counts == after.counts { result == 0 }
  claim if not (before.is_blank() and after.is_blank())
      and not (is_cut_to_nothing(before) or is_cut_to_nothing(after))
      and every word, _ in before.counts { not after.counts.has(word) } {
    result == 100
  }

  if before.is_cut_short or after.is_cut_short { return older_drift(before, after) }
  difference(before, after)
}

// The share of the two profiles' words that they don't have in common, counting repeats.
spec fn exact_difference(before: Profile, after: Profile) -> Int {
  opaque
  100 * (unpaired(before, after) + unpaired(after, before))
    / max(word_total(before) + word_total(after), 1)
}

fn difference(before: Profile, after: Profile) -> Percent {
  claim never panics
  claim result == exact_difference(before, after)
  claim if before.counts == after.counts { result == 0 }
  claim if not (before.is_blank() and after.is_blank())
      and every word, _ in before.counts { not after.counts.has(word) } {
    result == 100
  }

  prove if before.counts == after.counts {
    unpaired(before, after) == 0 and unpaired(after, before) == 0
  }

  proof pairs_either_way(before, after)
  proof paired_or_not(before, after)
  proof paired_or_not(after, before)
  total = before.total() + after.total()
  if total == 0 { return 0 }

  in_common =
    before.counts.map((word, count) => min(count, after.count_of(word))).sum(count => i128(count))
  prove in_common == paired(before, after)
  prove total - 2 * in_common == unpaired(before, after) + unpaired(after, before)
  Percent(100 * (total - 2 * in_common) / total)
}

fn Profile.total(self) -> i128 {
  claim result == word_total(self)
  claim 0 <= result <= 1 << 112

  @counts.values().sum(count => i128(count))
}

fn Profile.count_of(self, word: Str) -> Int {
  if @counts.get(word) is some(count) { count } else { 0 }
}

pub fn Profile.main_words(self) -> List<Text> { @counts.keys() }

// The words of this profile that the other lacks, most frequent first.
pub fn Profile.words_not_in(self, other: Profile) -> List<Text> {
  if @is_cut_short or other.is_cut_short { return older_words_not_in(self, other) }
  missing_words(self, other)
}

fn missing_words(profile: Profile, other: Profile) -> List<Text> {
  profile.counts.keys().filter(word => not other.counts.has(word))
}
