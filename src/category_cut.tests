import random

// Each word is a category, named a, b, c and so on, and each of its letters is a member's answer.
// Returns the names on the first side.
fn divide(words: Str, size: Minimum, variety: Minimum = 1, search_limit: Size = 1000) -> Text {
  var categories = List<Text>(), answers = List<Text>()
  for at, word in words.words().list() {
    for answer in word.chars {
      categories.push("{Char(u8(97 + at))}")
      answers.push("{answer}")
    }
  }

  members = List.filled_by(answers.size, at => Size(at))
  minimums = Minimums { size, variety, answers }
  division(categories, members, minimums, search_limit).keys().sorted().join("")
}

test "categories are dealt into even sides, whatever their names" {
  expect divide("yy yyyyy yyy", 1) == "b"
  expect divide("yyyy yyyy yy yy", 1) == "ac"
}

test "a division that even dealing misses is still found" {
  expect divide("yyy yyy yy yy yy", 6) == "ab"
}

test "the smallest category is moved so that each side has variety" {
  expect divide("yyyy yyyn yy yn", 2) == "ac"
  expect divide("yyyy yyyn yy yn", 2, variety: 2) == "acd"
}

test "it says why there's no division" {
  expect divide("ynyn", 1) fails :one_value
  expect divide("yyyyyy y y", 3) fails :too_small
  expect divide("yy yy yy", 3) fails :too_small
  expect divide("yy yy nn", 2, variety: 2) fails :too_alike
  expect divide("yyyy yn n y", 4, variety: 2) fails :too_alike
}

test "a rare answer in one category is seen to be hopeless without a search" {
  expect divide("{"yy ".repeat(20)}n", 20, variety: 2, search_limit: 0) fails :too_alike
}

test "a search that reaches its limit doesn't say that there's no division" {
  words = "yyyyyyy yyyyyyy yyyyy yyyyy yyyy"
  expect divide(words, 14) == "ab"
  expect divide(words, 14, search_limit: 0) fails :gave_up
}

// The plain model in tests/plain_model.tests deals as this module does. This test knows nothing of
// dealing, and asks whether the result is really near the middle.
test "without variety, the larger side is within a sixth of the smallest that it could be" {
  seed = each(0..200)
  var rng = random.new(u64(seed))
  sizes = List.filled_by(2 + seed % 20, _ => 1 + rng.below(12))
  total = sizes.sum()

  var sums = Set.of([0])
  for size in sizes { sums.extend(sums.map(sum => sum + size)) }
  best = sums.map(sum => max(sum, total - sum)).min() else panic("there's always a sum")

  words = sizes.map(size => "y".repeat(size)).join(" ")
  for min_size in 1..=total - best {
    first = divide(words, min_size).bytes.sum(name => sizes[name - 'a'])
    expect 6 * max(first, total - first) <= 7 * best
  }

  expect divide(words, total - best + 1, search_limit: 10_000) fails :too_small
}

// A search that wasted its moves would still be right, but would give up on more groups.

test "a deal is dropped as soon as the piles that are left can't finish it" {
  expect divide("yyyn yyyy yyn y", 1, variety: 2, search_limit: 0) == "ad"
  expect divide("{"y".repeat(30)} {"y ".repeat(20)}", 21, search_limit: 0) fails :too_small
}

test "deals that leave the same needs are tried once, whatever order the answers came in" {
  // The first side has p, so the three answers can be shared out in only 18 ways.
  words = "pppppppp qqqqqqqq rrrrrrrr ".repeat(7) + "stuvwxy"
  expect divide(words, 1, variety: 4, search_limit: 21 * 18) fails :too_alike
}

test "the limit also holds while size is tried alone" {
  words = "yy ".repeat(7)
  expect divide(words, 7) fails :too_small
  expect divide(words, 7, search_limit: 0) fails :gave_up
}
