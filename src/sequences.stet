// Words and lemmas about lists of numbers, for the other modules' claims. Nothing here is built.

pub spec fn is_rising(numbers: [Int]) -> Bool {
  every later in 0..numbers.size {
    every earlier in 0..later { numbers[earlier] < numbers[later] }
  }
}

pub spec fn is_distinct(numbers: [Int]) -> Bool { numbers.all_distinct(number => number) }

pub proof fn rises_by_steps(numbers: [Int], left: Int, right: Int) {
  require is_rising(numbers), 0 <= left <= right < numbers.size
  decreases right

  claim numbers[right] - numbers[left] >= right - left

  if left < right { rises_by_steps(numbers, left, right - 1) }
}

// Filtering a range gives the numbers in it that pass the test, in rising order.
pub proof fn filtered_range(start: Int, end: Int, test: fn(Int) -> Bool) {
  spec numbers = range_list(start, end).filter(test)
  claim is_rising(numbers)
  claim every number in numbers { start <= number < end and test(number) }
  claim every number in start..end { not test(number) or numbers.has(number) }

  prove every number in start..end { range_list(start, end)[number - start] == number }
}

pub proof fn filtered_rising(numbers: [Int], test: fn(Int) -> Bool) {
  require is_rising(numbers)

  claim is_rising(numbers.filter(test))
  claim every number: u32 {
    numbers.filter(test).has(number) == (numbers.has(number) and test(number))
  }
}

pub proof fn same_if_rising(ours: [Int], theirs: [Int]) {
  require is_rising(ours), is_rising(theirs)
  require every number in ours { theirs.has(number) }, every number in theirs { ours.has(number) }

  claim ours == theirs
}

// Whether each list undoes the other, so that both have each number below their size just once.
pub spec fn are_inverses(ours: [Int], theirs: [Int]) -> Bool {
  ours.size == theirs.size
    and (every at, number in ours { 0 <= number < theirs.size and theirs[number] == at })
    and every at, number in theirs { 0 <= number < ours.size and ours[number] == at }
}

pub proof fn has_every_number(numbers: [Int]) {
  require is_distinct(numbers), every number in numbers { 0 <= number < numbers.size }

  claim every number in 0..numbers.size { numbers.has(number) }

  prove every number in numbers { range_list(0, numbers.size).has(number) } by {
    prove range_list(0, numbers.size)[number] == number
  }

  pigeonhole(numbers, number => number, range_list(0, numbers.size))
}

// Two lists with the same members and no repeats differ only in their order.
pub proof fn same_members(ours: [Int], theirs: [Int]) {
  require is_distinct(ours), is_distinct(theirs)
  require every number in ours { theirs.has(number) }, every number in theirs { ours.has(number) }

  claim is_permutation(ours, theirs)
}

pub proof fn counted_once(numbers: [Int], number: Int) {
  require is_distinct(numbers)

  claim numbers.count_of(number) == Int(numbers.has(number))
  claim numbers.count(other => other == number) == Int(numbers.has(number))
}

pub proof fn count_grows(numbers: [Int], strict: fn(Int) -> Bool, loose: fn(Int) -> Bool) {
  require every number in numbers { loose(number) or not strict(number) }

  claim numbers.filter(strict).size <= numbers.filter(loose).size
}

pub proof fn counts_add(
  numbers: [Int],
  either: fn(Int) -> Bool,
  one: fn(Int) -> Bool,
  other: fn(Int) -> Bool,
) {
  require every number in numbers { Int(either(number)) == Int(one(number)) + Int(other(number)) }

  claim numbers.filter(either).size == numbers.filter(one).size + numbers.filter(other).size
}

// Two lists have the same count if their items pass or fail in pairs.
pub proof fn counts_pair_up<T: Exact>(
  items: [T],
  item_test: fn(T) -> Bool,
  numbers: [Int],
  test: fn(Int) -> Bool,
) {
  require items.size == numbers.size,
    every at, item in items { item_test(item) == test(numbers[at]) }
  decreases items.size

  claim items.count(item_test) == numbers.filter(test).size

  if items.size > 0 {
    counts_pair_up(items[..items.size - 1], item_test, numbers[..numbers.size - 1], test)
  }
}
