# Reviews

## 2027-01-08, after padding was added
**No bug was found.** All of this was tried from separate projects that import the package.

- 269,000 calls on 24,000 random tables, against a newly written model: verdicts, shortest strings, lookahead, room, streams with refused symbols and ends, suggestions, and padded strings that were whole, damaged, cut or given an extra block. Every answer and error text agreed. About 3,900 of the requests were repeated at seven efforts, and each either gave up or got the same answer.
- Large inputs: prefix, suffix and repeated tables of 100,000 words, room for a word of a million symbols, alphabets of up to a million, counts, limits and blocks of 2^56, and padded strings of 8 million symbols that stay in doubt.
- Releases with eight more kinds of symbol, such as a range, a Decimal, a Box and a big number, both with and without a claim of the user's, and a release under `must only panic explicitly`.

### Known gaps, for the owner to decide
README.md or NOTES.md names each of these. The first matters most.

1. **If a word is all fill, `encode_padded` can refuse most messages.** With 0, 10, 11 and the fill 1, it refused 83% of 2,000 random messages in blocks of 8, and 99.8% in blocks of 512. With the fill 0 it refused more. A full prefix code, such as an ordinary Huffman code, has such a word for every symbol of its alphabet. Nothing warns of this until a message is refused, so a program can pass its first trials and then fail in use. This is the open question in NOTES.md.
2. **`:none_fits` for several words can depend on the alphabet's order.** Ask the code 100, 110 for three words of up to 2 symbols, with no lookahead limit. The alphabet 0, 1 gets `:none_fits`, and 1, 0 gets 11, 10, 00. That follows the first fit rule.
3. **`suggest` can give up on a small table that isn't a prefix code.** For the 18 words 0, 01, 011 and so on, a request for one word gives up at length 18 with the default effort, though the next word of the series would do.
4. **Sizes that come from outside have no limit.** `check` took 106 seconds for the two words 0, and 60,000 0s and then a 1. A decoder for 0, 01, 11 took 400 MB to hold a 0 and ten million 1s. `max_new_words` of a billion, for 256 symbols, was stopped after a minute. Padding one word to a block of 2^56 ends the program, out of memory.
