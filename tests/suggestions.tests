import codewords { Code, Lookahead, Request }
import random
import ./model { Symbol, Word }
import ./tables

fn bound_of(lookahead: Lookahead) -> Int? {
  if lookahead is :bounded(symbols) { symbols } else { none }
}

fn compare_with_model(code: Code<Symbol>, request: Request<Symbol>) {
  Request { alphabet, count, longest, beginning, .. } = request
  limit = bound_of(request.lookahead_limit else code.lookahead)
  expected = model.new_words(code.words, alphabet, count, longest, beginning, limit)
  found = codewords.suggest(code, request) catch error {
    if not model.is_sound_within(code.words, limit) {
      expect error == :limit_too_low(code.lookahead)
    } else {
      is_full = codewords.room(code.words, alphabet.size).is_full()
      expect expected is none and error == if is_full { :table_full } else { :none_fits }
    }

    return
  }

  expect found.words == expected and found.code.words == code.words + found.words
  expect model.is_sound_within(found.code.words, limit)

  // This message has every pair of old words side by side.
  var message = List<Size>()
  for first in 0..code.words.size {
    for second in 0..code.words.size { message.extend([first, second]) }
  }

  expect found.code.decode(codewords.encode(code.words, message)) == message
}

// Returns a sound code of short words, which often leaves little room.
fn crowded_code(edit rng: random.Rng, alphabet_size: Int) -> Code<Symbol> {
  var words = List<Word>()
  must_be_prefix_code = rng.below(3) == 0
  for _ in 0..rng.below(12) {
    words.push(List.filled_by(1 + rng.below(4), _ => rng.below(alphabet_size)))
    if not model.is_sound_within(words, if must_be_prefix_code { 0 } else { none }) {
      _ = words.pop()
    }
  }

  :sound(code) = codewords.check(words) else panic("the model called the table sound")
  code
}

fn random_case(edit rng: random.Rng) -> (Code<Symbol>, Request<Symbol>) {
  var alphabet = List.filled_by([1, 2, 2, 2, 2, 3][rng.below(6)], symbol => Int(symbol))
  rng.shuffle(edit alphabet)
  limits: List<Lookahead?> = [none, :unbounded, :bounded(Size(rng.below(7)))]
  request = Request {
    alphabet,
    count: Size([1, 1, 2, 3, 5][rng.below(5)]),
    longest: Size((if alphabet.size == 3 { 4 } else { 6 }) - rng.below(2) * rng.below(5)),
    beginning: List.filled_by(rng.below(2) * rng.below(4), _ => rng.below(alphabet.size)),
    lookahead_limit: limits[rng.below(3)],
  }

  (crowded_code(edit rng, alphabet.size), request)
}

test "every small code gets the model's shortest new word" {
  set_time_limit(120s)
  limit: Lookahead? = each(none, :bounded(2), :unbounded)
  for words in tables.small_tables() {
    :sound(code) = codewords.check(words) else continue
    compare_with_model(code, Request {
      alphabet: [0, 1],
      count: 1,
      longest: 5,
      lookahead_limit: limit,
    })
  }
}

test "random requests get the model's answer" (seed: u64) {
  set_time_limit(120s)
  var rng = random.new(seed)
  for _ in 0..5 {
    (code, request) = random_case(edit rng)
    compare_with_model(code, request)
  }
}

test "random requests include plenty of each hard kind" {
  var rng = random.new(1), prefix_codes = 0, overlapping = 0, more_lookahead = 0, none_fits = 0
  for _ in 0..1000 {
    (code, request) = random_case(edit rng)
    found = codewords.suggest(code, request) catch error {
      none_fits += Int(error == :none_fits)
      continue
    }

    prefix_codes += Int(found.code.lookahead == :bounded(0))
    overlapping += Int(code.lookahead is :bounded(symbols) and symbols > 0)
    more_lookahead += Int(found.code.lookahead != code.lookahead)
  }

  expect prefix_codes >= 30 and overlapping >= 30 and more_lookahead >= 30 and none_fits >= 30
}

// Returns the new words, or else the failure's message.
fn answer(code: Code<Symbol>, request: Request<Symbol>) -> Text {
  "{codewords.suggest(code, request).words}" catch error { "{error}" }
}

test "less effort gives the same answer, or gives up no later than its length" (seed: u64) {
  var rng = random.new(seed), reached = 0, effort: Size = 0
  (code, request) = random_case(edit rng)
  while codewords.suggest(code, Request { ..request, effort }) fails :gave_up(length) {
    expect max(reached, 1) <= length <= request.longest
    expect codewords.suggest(code, Request { ..request, longest: length - 1 }) fails :none_fits
    reached = length
    effort += 1 + effort / 2
  }

  expect answer(code, Request { ..request, effort }) == answer(code, request)
}

// Each word is a marker, and then a run of the one symbol that isn't a marker. The table has every
// run below some length, so nearly all strings are unsafe, and far too many to check one by one.
test "a code whose words begin at markers gets the strings that have a longer run" (seed: u64) {
  set_time_limit(120s)
  var rng = random.new(seed), alphabet = List.filled_by(256, symbol => Int(symbol))
  rng.shuffle(edit alphabet)
  alphabet.truncate(2 + rng.below(3))
  other = alphabet[rng.below(alphabet.size)]
  markers = alphabet.filter(symbol => symbol != other)
  run = List.filled(2 + rng.below(64 / markers.size), other)
  var words = markers.flat_map(marker => List.filled_by(run.size, size => [marker] + run[..size]))
  rng.shuffle(edit words)
  :sound(code) = codewords.check(words) else panic("a marker shows where each word begins")

  count = Size(1 + rng.below(2) * rng.below(8))
  var safe = markers.map(marker => [marker] + run)
  while safe.size < count {
    safe = safe.flat_map(stem => alphabet.map(symbol => stem + [symbol]))
  }

  found = codewords.suggest(code, Request { alphabet, count, longest: 100 })
  expect found.words == safe[..count] and found.code.lookahead == :bounded(1)
}
