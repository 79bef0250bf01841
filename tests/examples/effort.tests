// What a search for new words settles without effort, what it skips, and where it gives up.
import codewords { Lookahead, Request, default_effort }
import ./helpers { asking, comb, marked, suggested, trillion }

const ends_in_zero: [Text] = ["000", "010", "100", "110"]

fn one_word_with_effort(texts: [Text], limit: Lookahead?, effort: Size) -> (Text, Lookahead) {
  suggested(texts, asking(1, limit: limit, effort: effort))
}

// Each search gives up at an exact effort, which a change to any price would move.
test one_word_with_effort {
  ends_in_zero, none, default_effort => ("001", :bounded(0))
  ends_in_zero, none, 59             => fails :gave_up(1)
  ends_in_zero, none, 60             => fails :gave_up(2)
  ends_in_zero, none, 119            => fails :gave_up(2)
  ends_in_zero, none, 120            => fails :gave_up(3)
  ends_in_zero, none, 324            => fails :gave_up(3)
  ends_in_zero, none, 325            => ("001", :bounded(0))
  ends_in_zero, :bounded(1), 3707    => fails :gave_up(3)
  ends_in_zero, :bounded(1), 3708    => ("001", :bounded(0))
  ends_in_zero, :unbounded, 1079     => fails :gave_up(1)
  ends_in_zero, :unbounded, 1080     => ("1", :unbounded)
  ["0", "01"], none, 1054            => fails :gave_up(3)
  ["0", "01"], none, 1055            => ("011", :bounded(1))
  ["0", "01"], :unbounded, 1715      => fails :gave_up(2)
  ["0", "01"], :unbounded, 1716      => ("11", :unbounded)
}

test "a full table, or too little room, is settled with no effort" {
  effort = each(0, default_effort)
  expect suggested(
    ["0", "1"],
    asking(1, longest: each(0, 8, trillion), effort: effort),
  ) fails :table_full
  expect suggested(["0", "10"], asking(3, longest: 3, effort: effort)) fails :none_fits
  expect suggested([], asking(2, "a", each(8, trillion), effort: effort)) fails :none_fits
  expect suggested([], asking(trillion, longest: 39, effort: effort)) fails :none_fits
  expect suggested([], asking(1, longest: 0, effort: effort)) fails :none_fits
  expect suggested([], asking(1, longest: 2, beginning: "000", effort: effort)) fails :none_fits
}

test "a prefix code of long words is answered without trying every string" {
  size = each(40, 1000)
  (words, ones) = (comb(size), "1".repeat(size))
  expect suggested(words, asking(1, longest: size + 24)) == (ones, :bounded(0))
  expect suggested(words, asking(2, longest: size + 24)) == ("{ones}0 {ones}1", :bounded(0))
}

test "a prefix code that's full after the beginning is settled with no effort" {
  request = asking(1, longest: trillion, beginning: each("0", "00", "001", "10", "101"), effort: 0)
  expect suggested(["00", "010", "011", "10"], request) fails :none_fits
}

test "a prefix code's search starts where there's room after the beginning" {
  words = comb(200).map(text => "1{text}")
  request = asking(1, longest: trillion, beginning: "1", effort: 100_000)
  expect suggested(words, request).0 == "1".repeat(201)

  // With no effort, it gives up at the first length that it tries.
  expect suggested(words, Request { ..request, effort: 0 }) fails :gave_up(201)
}

test "a trillion words are given up on, at the first length with room" {
  set_time_limit(120s)
  expect suggested([], asking(trillion, longest: 64)) fails :gave_up(40)
}

test "a code where 0 marks the start of each word gets the next of its series" {
  size = each(17, 64)
  expect suggested(marked(size), asking(1, each("01", "10"), 100))
    == ("0{"1".repeat(size)}", :bounded(1))
}

test "the code 0, 01 gets 1,000 words" {
  set_time_limit(120s)
  words = List.filled_by(1000, number => "011{number.to_radix(2, 10)}")
  expect suggested(["0", "01"], asking(1000, longest: 64)) == (words.join(" "), :bounded(1))
}

test "strings that clash after their first word are skipped together" {
  // After 0, 01, 011 and so on, the next word is the last of 2^40 strings that begin with 0.
  expect suggested(marked(40), asking(1, longest: 64, beginning: "0"))
    == ("0{"1".repeat(40)}", :bounded(1))
}

test "strings that start as a longer word goes on are skipped together" {
  request = asking(1, longest: 64, beginning: "1", effort: 1_000_000)
  expect suggested(marked(40), request) fails :none_fits
}

test "with no lookahead limit, no string is skipped, so a search of 2^40 gives up" {
  request = asking(1, longest: 64, limit: :unbounded, effort: 1_000_000)
  expect suggested(marked(40), request) fails :gave_up(40)
}
