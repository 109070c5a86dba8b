// General facts about counting, which say nothing of the game.
import ./game { DeviceId }

pub spec fn is_within(part: Set<DeviceId>, whole: Set<DeviceId>) -> Bool {
  every id: DeviceId {
    if part.has(id) { whole.has(id) }
  }
}

pub proof fn size_is_within(part: Set<DeviceId>, whole: Set<DeviceId>) {
  require is_within(part, whole)
  claim part.size <= whole.size
}

// The same for lists, if the part has no item twice.
pub proof fn subset_is_no_larger<T: Exact>(part: [T], whole: [T]) {
  require part.all_distinct(item => item), every item in part { whole.has(item) }
  claim part.size <= whole.size

  pigeonhole(part, item => item, whole)
}

// If only one item can pass a test, the count says whether it does.
pub proof fn counts_only<T: Exact>(items: [T], at: Int, passes: fn(T) -> Bool) {
  require 0 <= at < items.size, every other, item in items { other == at or not passes(item) }
  claim items.count(passes) == Int(passes(items[at]))

  // Apart from that one item, this counts the same as a test that nothing passes.
  count_differs_at(items, at, passes, _ => false)
}

// Counting each owner's items in turn counts every item that has one of those owners.
pub proof fn counts_add_up<T: Exact>(items: [T], owner: fn(T) -> Int, people: Int) {
  require people >= 0
  decreases people
  claim range_list(0, people).sum(id => items.count(item => owner(item) == id))
    == items.count(item => 0 <= owner(item) < people)

  if people > 0 { counts_add_up(items, owner, people - 1) }
}

// If no `low` is above its `high`, the gap for one person is no more than the gap between the sums.
pub proof fn one_gap_is_within_all(
  people: Int,
  low: fn(Int) -> Int,
  high: fn(Int) -> Int,
  one: Int,
) {
  require 0 <= one < people, every id in 0..people { low(id) <= high(id) }
  decreases people
  claim high(one) - low(one) <= range_list(0, people).sum(high) - range_list(0, people).sum(low)

  if one < people - 1 { one_gap_is_within_all(people - 1, low, high, one) }
}
