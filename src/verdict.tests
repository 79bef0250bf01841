fn steps_to_check(words: [List<Bool>]) -> Int {
  var effort = Effort { steps_left: Size.largest() }
  _ = check_within(words, edit effort) catch _ { panic("no check takes that many steps") }
  Size.largest() - (effort.steps_left else never)
}

test "a check stops exactly when it has too few steps" (words: List<List<Bool>>) {
  steps = steps_to_check(words)
  var enough = Effort { steps_left: Size(steps) }
  expect (check_within(words, edit enough) is :sound(_)) == (check(words) is :sound(_))
  if steps > 0 {
    var too_few = Effort { steps_left: Size(steps - 1) }
    expect check_within(words, edit too_few) fails OutOfEffort {}
  }
}

test "a check that would take many minutes stops partway through its search" {
  words: List<List<Bool>> = [[false], List.filled(200_000, false) + [true]]
  var effort = Effort { steps_left: 2_000_000 }
  expect check_within(words, edit effort) fails OutOfEffort {}
}
