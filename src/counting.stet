// Why a counting sort loses nothing. Each item has a key, and goes after all those with a lower
// key, and after the earlier ones with its own.

// Where the items with this key begin.
pub spec fn start(keys: [Int], key: Int) -> Int { keys.count(each => each < key) }

// Where the next item with this key goes, once `done` items have been placed.
pub spec fn next(keys: [Int], done: Int, key: Int) -> Int {
  require 0 <= done <= keys.size

  start(keys, key) + keys[..done].count_of(key)
}

pub spec fn place(keys: [Int], index: Int) -> Int {
  require 0 <= index < keys.size

  next(keys, index, keys[index])
}

pub proof fn next_key_starts_after(keys: [Int], key: Int) {
  claim start(keys, key + 1) == start(keys, key) + keys.count_of(key)
}

pub proof fn starts_rise(keys: [Int], low: Int, high: Int) {
  require low <= high

  claim 0 <= start(keys, low) <= start(keys, high) <= keys.size
}

pub proof fn place_is_with_its_key(keys: [Int], index: Int) {
  require 0 <= index < keys.size

  claim 0 <= start(keys, keys[index]) <= place(keys, index)
  claim place(keys, index) < start(keys, keys[index] + 1) <= keys.size
}

pub proof fn places_differ(keys: [Int], earlier: Int, later: Int) {
  require 0 <= earlier < later < keys.size

  claim place(keys, earlier) != place(keys, later)

  (a, b) = (keys[earlier], keys[later])
  place_is_with_its_key(keys, later)
  if a != b { starts_rise(keys, min(a, b) + 1, max(a, b)) }
  count_of_concat(keys[..earlier], keys[earlier..later], a)
}

// Says whether the first `done` items are in their places.
pub spec fn are_placed<T: Exact>(items: [T], keys: [Int], done: Int, sorted: [T]) -> Bool {
  0 <= done <= keys.size and keys.size == items.size == sorted.size and every index in 0..done {
    0 <= place(keys, index) < sorted.size and identical(sorted[place(keys, index)], items[index])
  }
}

pub proof fn placing_one_more<T: Exact>(items: [T], keys: [Int], done: Int, sorted: [T]) {
  require are_placed(items, keys, done, sorted), done < keys.size

  claim 0 <= place(keys, done) < sorted.size
    and are_placed(items, keys, done + 1, sorted.with_item_at(place(keys, done), items[done]))

  claim every key: Int {
    next(keys, done + 1, key) == next(keys, done, key) + Int(key == keys[done])
  }

  place_is_with_its_key(keys, done)
  prove every index in 0..done { place(keys, index) != place(keys, done) } by {
    places_differ(keys, index, done)
  }
}

proof fn distinct_count(numbers: [Int], number: Int) {
  require numbers.all_distinct(each => each)

  claim numbers.count_of(number) == Int(numbers.has(number))
}

pub proof fn every_place_is_used_once(keys: [Int]) {
  spec all = range_list(0, keys.size)
  claim is_permutation(all.map(index => place(keys, index)), all)

  places = all.map(index => place(keys, index))
  prove every index in 0..keys.size { 0 <= places[index] < keys.size } by {
    place_is_with_its_key(keys, index)
  }

  prove every later in 0..keys.size {
    every earlier in 0..later { places[earlier] != places[later] }
  } by {
    places_differ(keys, earlier, later)
  }

  pigeonhole_in_range(places, each => each, 0, keys.size)
  prove every number in places + all { places.count_of(number) == all.count_of(number) } by {
    prove 0 <= number < keys.size and all[number] == number
    distinct_count(places, number)
  }
}

// Each place in a key's run is that of an item with that key.
pub proof fn a_run_has_one_key(keys: [Int], key: Int, at: Int) {
  require start(keys, key) <= at < start(keys, key + 1)

  claim any index in 0..keys.size { keys[index] == key and place(keys, index) == at }

  all = range_list(0, keys.size)
  every_place_is_used_once(keys)
  prove 0 <= at < keys.size and all[at] == at
  prove every index in 0..keys.size { place(keys, index) != at or keys[index] == key } by {
    place_is_with_its_key(keys, index)

    // Another key's run lies wholly before or after this one.
    if keys[index] != key {
      starts_rise(keys, min(key, keys[index]) + 1, max(key, keys[index]))
    }
  }
}

pub proof fn nothing_is_lost<T: Exact>(items: [T], keys: [Int], sorted: [T]) {
  require are_placed(items, keys, keys.size, sorted)

  claim is_permutation(sorted, items)

  all = range_list(0, keys.size)
  places = all.map(index => place(keys, index))
  every_place_is_used_once(keys)
  if sorted.size > 0 {
    prove identical(places.map(at => sorted.get(at) else sorted[0]), items)
    prove identical(all.map(at => sorted.get(at) else sorted[0]), sorted)
  }
}
