# Notes

## Open questions about the spec
- **What does "room for more words" measure?** Taken to be what the Kraft-McMillan inequality leaves: 1 minus the sum of `alphabet_size ^ -length` over the words. That limits how many words could be added, but doesn't say that a given word is safe to add. The caller states the alphabet's size, since a table may not use every symbol.
- **Is lookahead counted in symbols or in words?** Taken to be symbols past the end of a word, since that's what a streaming decoder waits for. Textbooks often count words.
- **Must words of many thousands of symbols be checked quickly?** Taken to be no, since the spec speaks of hand-designed codes. A check's time can grow with the square of each word's length, and no table is refused for its size. Avoiding that would take suffix links in the prefix tree, and new proofs of the search.

## Rules that must always hold
1. If my code is called sound, no message can be read in two ways.
2. If my code is called ambiguous, I get two different word sequences that spell the same string.
3. No ambiguous string is shorter than the one I'm given.
4. The decoder releases a word only when no continuation could change it.
5. A message decodes to exactly the words that spelled it, and a stream that no words spell is refused.
6. The decoder never needs more lookahead than I was told, and a code with no bound is labeled that way.
7. The room that I'm told of is exact, however long the words are.
8. Checking and decoding always end, and no table or stream makes them panic, short of 2^56 symbols in one count.

## Other rules
- The same table, in the same order, always gives the same ambiguous string, even if several are equally short.
- An ambiguity's `first` reading is the one that begins with the earlier word of the table.
- If a table has an empty word, its ambiguous string is the empty one, read as no words or as that word.
- An empty table is sound, and its only message is the empty one.
- An alphabet has at least one symbol, and there's never room for a word of length 0.
- A decoder's positions count symbols from 0, and start again after each `finish`.
