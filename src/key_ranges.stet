// The keys that a scan has to visit.
import sorted
import ./values { SortKey, Value }

// Both ends are included, and none leaves that end open.
pub data KeyRange { low: SortKey? = none, high: SortKey? = none }

pub fn KeyRange.only(key: Value) -> KeyRange {
  KeyRange { low: key.sort_key(), high: key.sort_key() }
}

pub fn KeyRange.has(self, key: Value) -> Bool {
  at = key.sort_key()
  (@low is not some(low) or low <= at) and (@high is not some(high) or at <= high)
}

pub fn KeyRange.narrow<V>(self, entries: sorted.Iter<SortKey, V>) -> sorted.Iter<SortKey, V> {
  from_low = if @low is some(low) { entries.at_least(low) } else { entries }
  if @high is some(high) { from_low.at_most(high) } else { from_low }
}
