// Why counting the pairs from one side is enough to measure drift.
part of profile

spec fn paired(profile: Profile, other: Profile) -> Int {
  profile.counts.entry_list().sum(entry => min(entry.value, other.counts.get(entry.key) else 0))
}

proof fn paired_or_not(profile: Profile, other: Profile) {
  claim paired(profile, other) + unpaired(profile, other) == word_total(profile)
  claim paired(profile, other) >= 0 and unpaired(profile, other) >= 0
}

spec fn pairs_of(a: MapEntry<Text, Count>, b: MapEntry<Text, Count>) -> Int {
  if a.key == b.key { min(a.value, b.value) } else { 0 }
}

// A word is in a profile at most once.
proof fn pairs_in(entry: MapEntry<Text, Count>, other: Profile) {
  claim other.counts.entry_list().sum(each => pairs_of(entry, each))
    == min(entry.value, other.counts.get(entry.key) else 0)
}

proof fn pairs_either_way(a: Profile, b: Profile) {
  claim paired(a, b) == paired(b, a)

  prove every row in a.counts.entry_list() {
    min(row.value, b.counts.get(row.key) else 0)
      == b.counts.entry_list().sum(column => pairs_of(row, column))
  } by {
    pairs_in(row, b)
  }

  sum_by_rows_or_columns(
    a.counts.entry_list(),
    b.counts.entry_list(),
    (row, column) => pairs_of(row, column),
    row => min(row.value, b.counts.get(row.key) else 0),
    column => min(column.value, a.counts.get(column.key) else 0),
  )
}
