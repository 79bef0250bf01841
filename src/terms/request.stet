// What it means for new words to meet a request, and for a refusal to be right.
part of request

// Whether the alphabet is good for this table and the beginning.
pub spec fn Request.has_good_alphabet(self, words: [List<T>]) -> Bool {
  @alphabet.size > 0
    and is_without_repeats(@alphabet)
    and is_over(@alphabet, @beginning)
    and every word in words { is_over(@alphabet, word) }
}

// Whether a string has the alphabet, the beginning and a length that were asked for.
pub spec fn Request.permits(self, string: [T]) -> Bool {
  is_over(@alphabet, string) and @beginning.is_prefix_of(string) and string.size <= @longest
}

// Whether the request wasn't one to refuse, and the grown code is the old one and then as many
// words as were asked for, all of one length, and is within the limit.
pub spec fn Suggestion.answers(self, code: Code<T>, request: Request<T>) -> Bool {
  limit = request.lookahead_limit else code.lookahead
  request.has_good_alphabet(code.words)
    and limit.allows(code.words)
    and @code.words == code.words + @words
    and @words.size == request.count
    and (every word in @words { request.permits(word) and word.size == @words[0].size })
    and limit.allows(@code.words)
}

// Whether adding just this word would meet a request, under this limit.
pub spec fn would_do<T: Key + Copy + Owned>(
  code: Code<T>,
  request: Request<T>,
  limit: Lookahead,
  word: List<T>,
) -> Bool {
  request.permits(word) and limit.allows(code.words + [word])
}

// Whether the request is for several words, or else no word below this length would meet it.
pub spec fn has_no_word_below<T: Key + Copy + Owned>(
  code: Code<T>,
  request: Request<T>,
  length: Int,
) -> Bool {
  limit = request.lookahead_limit else code.lookahead
  request.count != 1 or every word: List<T> {
    if would_do(code, request, limit, word) { word.size >= length }
  }
}

// Whether the effort is promised to be enough for words of this length, whatever the table.
spec fn is_promised<T: Key + Copy + Owned>(
  request: Request<T>,
  limit: Lookahead,
  length: Int,
) -> Bool {
  limit == :bounded(0)
    and request.effort >= default_effort
    and ((request.count <= 1000 and length <= 10_000)
      or (request.count <= 1_000_000 and length <= 20))
}

// Whether a failure is given for a reason, and neither of the first two should have come before it.
pub spec fn is_true_failure<T: Key + Copy + Owned>(
  code: Code<T>,
  request: Request<T>,
  error: SuggestError<T>,
) -> Bool {
  limit = request.lookahead_limit else code.lookahead
  is_good = request.has_good_alphabet(code.words)
  is_searched = is_good and limit.allows(code.words) and request.count > 0
  match error {
    :empty_alphabet | :repeated_symbol(_) | :missing_symbol(_) => not is_good
    :limit_too_low(present) =>
      is_good and not limit.allows(code.words) and present == code.lookahead
    :table_full | :none_fits =>
      is_searched and has_no_word_below(code, request, request.longest + 1)
    :gave_up(length) => is_searched
      and has_no_word_below(code, request, length)
      and length <= request.longest
      and not is_promised(request, limit, length)
  }
}
