// A way for claims to say that a list has kept some items, with their order and their repeats.

// Whether deleting items from `whole` can leave `part`.
pub spec fn is_subsequence<T: Exact>(part: [T], whole: [T]) -> Bool {
  last = part.last() else return true
  other = whole.last() else return false
  rest = whole[..whole.size - 1]
  is_subsequence(part, rest)
    or (identical(last, other) and is_subsequence(part[..part.size - 1], rest))
}

pub proof fn filter_is_subsequence<T: Exact>(items: [T], keep: fn(T) -> Bool) {
  claim is_subsequence(items.filter(keep), items)
}

pub proof fn kept_by_longer_prefix<T: Exact>(part: [T], whole: [T], end: Int, later: Int) {
  require 0 <= end <= later <= whole.size, is_subsequence(part, whole[..end])
  decreases later
  claim is_subsequence(part, whole[..later])

  if end < later { kept_by_longer_prefix(part, whole, end, later - 1) }
}

pub proof fn extended_by_match<T: Exact>(part: [T], whole: [T], end: Int, at: Int) {
  require 0 <= end <= at < whole.size, is_subsequence(part, whole[..end])
  claim is_subsequence(part + [whole[at]], whole[..at + 1])

  kept_by_longer_prefix(part, whole, end, at)
}

pub proof fn kept_by_insertion<T: Exact>(part: [T], whole: [T], at: Int, item: T) {
  require 0 <= at <= whole.size, is_subsequence(part, whole)
  decreases whole.size
  claim is_subsequence(part, whole[..at] + [item] + whole[at..])

  if at < whole.size and part.size > 0 {
    rest = whole[..whole.size - 1]
    earlier = if is_subsequence(part, rest) { part } else { part[..part.size - 1] }
    kept_by_insertion(earlier, rest, at, item)
  }
}

pub proof fn kept_by_removal<T: Exact>(part: [T], whole: [T], at: Int) {
  require 0 <= at < whole.size, is_subsequence(part, whole)
  require every item in part { not identical(item, whole[at]) }
  decreases whole.size
  claim is_subsequence(part, whole.without(at))

  if at < whole.size - 1 and part.size > 0 {
    rest = whole[..whole.size - 1]
    earlier = if is_subsequence(part, rest) { part } else { part[..part.size - 1] }
    kept_by_removal(earlier, rest, at)
  }
}
