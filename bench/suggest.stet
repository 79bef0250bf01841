// Times the search for new words when the lookahead limit isn't 0, with a large request for each
// kind of work that it pays for. Those that give up show how long the default effort lasts. The
// answers go to standard output, for test/large_requests.sh, and the times to the log.
import random
import ./requests { any_length, run, single_bytes, their_length, time_request }

fn bits_of(number: Size) -> List<u8> { List.filled_by(9, bit => u8((number >> bit) & 1)) }

fn main() {
  bytes = single_bytes(250) + [[0, 255]]
  time_request("1,000 words with lookahead", bytes, any_length(256, 1000), their_length)

  large = List.filled_by(500, bits_of)
  time_request(
    "many checks of a large table",
    large,
    any_length(2, 1000, [0], :unbounded),
    their_length,
  )
  time_request(
    "many checks of a small table",
    [[0], [1, 0]],
    any_length(2, 1000, [0, 0], :unbounded),
    their_length,
  )
  time_request("many lengths", [[0], [1]], any_length(3, 1, [0, 0], :bounded(1)), their_length)

  slow = any_length(2, 1, run(0, 11_000) + [1], :unbounded)
  time_request("one slow check", [[0]], slow, their_length)
  too_slow = any_length(2, 1, run(0, 1_000_000), :unbounded)
  time_request("one check that's too slow", [[0]], too_slow, their_length)

  var rng = random.new(1)
  long = any_length(3, 1, [u8(2)] + List.filled_by(3_500_000, _ => u8(rng.below(2))))
  time_request("a very long beginning", [[0], [0, 1]], long, their_length)
}
