import ./effort { Effort, OutOfEffort }

fn check_within(words: [List<Bool>], steps_left: Size) -> Verdict<Bool> {
  var effort = Effort.new(steps_left)
  check_paying(words, steps => effort.spend(steps))
}

test "a check stops exactly when it has too few steps" (words: List<List<Bool>>) {
  var needed = 0
  _ = check_paying(words, steps => { needed += steps })
  expect (check_within(words, Size(needed)) is :sound(_)) == (check(words) is :sound(_))
  if needed > 0 {
    expect check_within(words, Size(needed - 1)) fails OutOfEffort {}
  }
}

test "a check that would take many minutes stops partway through its search" {
  words: List<List<Bool>> = [[false], List.filled(200_000, false) + [true]]
  expect check_within(words, 2_000_000) fails OutOfEffort {}
}
