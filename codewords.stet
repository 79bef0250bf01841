// Decides whether a table of codewords can always be decoded in one way.
//
// A word is a list of symbols, of any type that can be a Map's key and doesn't borrow. Results
// refer to a word by its position in the table, starting at 0. The terms that the claims use are in
// src/terms/, and each function here repeats all of the claims of the one that it calls.

pub module

import ./src/decoder
import ./src/kraft
import ./src/limits { too_many_symbols }
import ./src/lookahead
import ./src/padding as padded
import ./src/request as requests
import ./src/suggest as suggestions
import ./src/terms/codes { Message, collide, is_sound, is_sound_below, spelling }
import ./src/verdict

pub type Verdict<T: Key + Copy + Owned> = verdict.Verdict<T>
pub type Code<T: Key + Copy + Owned> = verdict.Code<T>
pub type Ambiguity<T: Key + Copy + Owned> = verdict.Ambiguity<T>
pub type Lookahead = lookahead.Lookahead
pub type Decoder<T: Key + Copy + Owned> = decoder.Decoder<T>
pub type DecodeError = decoder.DecodeError
pub type Padding<T: Key + Copy + Owned> = padded.Padding<T>
pub type PaddingError = padded.PaddingError
pub type Room = kraft.Room
pub type AlphabetTooSmall = kraft.AlphabetTooSmall
pub type Request<T: Key + Copy + Owned> = requests.Request<T>
pub type Suggestion<T: Key + Copy + Owned> = requests.Suggestion<T>
pub type SuggestError<T: Key + Copy + Owned> = requests.SuggestError<T>

pub const default_effort: Size = requests.default_effort

// Says whether every message that these words can spell has only one reading. A table that repeats
// a word, or has an empty one, is ambiguous.
pub fn check<T: Key + Copy + Owned>(words: [List<T>]) -> Verdict<T> {
  claim if result is :sound(code) { is_sound(words) and code.words == words }
  claim if result is :ambiguous(found) {
    collide(words, found.first, found.second)
      and found.symbols == spelling(words, found.first)
      and is_sound_below(words, found.symbols.size)
  }

  claim terminates
  claim never panics except [too_many_symbols]

  verdict.check(words)
}

// Returns how much room a table leaves for more words. `alphabet_size` counts all the symbols that
// words could be made of, including any that the table doesn't use. The table needn't be sound.
// Its time can grow with the square of the longest word's length.
pub fn room<T: Key + Copy + Owned>(words: [List<T>], alphabet_size: Int) -> Room
    fails AlphabetTooSmall {
  claim if succeeds {
    result.alphabet_size == alphabet_size and result.is_exact_for(words)
  }

  kraft.measure(words, alphabet_size)
}

// Returns new words that are safe to add to a code together, and the code with them added. They're
// the first fit in dictionary order, at the shortest length that has enough. It measures the room
// first, which is slow for very long words, and which the effort doesn't limit.
pub fn suggest<T: Key + Copy + Owned>(code: Code<T>, request: Request<T>) -> Suggestion<T>
    fails SuggestError<T> {
  claim if succeeds { result.answers(code, request) }
  claim if succeeds and request.count == 1 {
    requests.has_no_word_below(code, request, result.words[0].size)
  }

  claim if fails error { requests.is_true_failure(code, request, error) }

  suggestions.grow(code, request)
}

// Returns the string that a sequence of words spells.
pub fn encode<T: Key + Copy + Owned>(words: [List<T>], message: [Size]) -> List<T> {
  require message.all(word => word < words.size)
  claim result == spelling(words, message)

  verdict.encode(words, message)
}

// Returns whether no two different messages, however long, are padded to the same string. If so,
// `encode_padded` refuses none of them. It takes about as long as checking the table.
pub fn is_safe_padding<T: Key + Copy + Owned>(code: Code<T>, padding: Padding<T>) -> Bool
    fails PaddingError {
  claim if padding.block_size == 0 {
    fails :zero_block_size
  } else {
    succeeds and result == padding.is_safe_for(code.words)
  }

  claim terminates
  claim never panics except [too_many_symbols]

  padded.is_safe_padding(code, padding)
}

// Returns a message's string, and then the fewest fill symbols that make whole blocks. It fails if
// another message would be padded to the same string, so ask `is_safe_padding` first.
pub fn encode_padded<T: Key + Copy + Owned>(
  code: Code<T>,
  message: [Size],
  padding: Padding<T>,
) -> List<T> fails PaddingError {
  require message.all(word => word < code.words.size)
  claim if succeeds { padding.pads_only(code.words, message, result) }
  claim if fails error { padding.is_encoding_failure(code.words, message, error) }
  claim fails == (padding.block_size == 0 or padding.shares_string(code.words, message))

  padded.encode(code, message, padding)
}

// Returns the words of a whole padded string, without the fill. If it's whole blocks but isn't a
// message and then less than a block of fill, it fails as it would in plain decoding.
pub fn decode_padded<T: Key + Copy + Owned>(
  code: Code<T>,
  symbols: [T],
  padding: Padding<T>,
) -> List<Size> fails PaddingError | DecodeError {
  claim if succeeds { padding.pads_only(code.words, result, symbols) }
  claim if fails PaddingError(error) { padding.is_decoding_failure(code.words, symbols, error) }
  claim if fails DecodeError(error) {
    padding.is_whole_blocks(symbols)
      and error.is_true_of(code.words, symbols)
      and every other: Message { not padding.pads(code.words, other.words, symbols) }
  }

  claim terminates
  claim never panics except [too_many_symbols]

  padded.decode(code, symbols, padding)
}

// Makes a table whose symbols are the characters of these texts.
pub fn from_texts(texts: [Str]) -> List<List<Char>> { texts.map(text => text.char_list()) }
