# Reviews

## 2027-01-08, after padding was added
**No bug was found.** All of this was tried from separate projects that import the package.

- 269,000 calls on 24,000 random tables, against a newly written model: verdicts, shortest strings, lookahead, room, streams with refused symbols and ends, suggestions, and padded strings that were whole, damaged, cut or given an extra block. Every answer and error text agreed. About 3,900 of the requests were repeated at seven efforts, and each either gave up or got the same answer.
- Large inputs: prefix, suffix and repeated tables of 100,000 words, room for a word of a million symbols, alphabets of up to a million, counts, limits and blocks of 2^56, and padded strings of 8 million symbols that stay in doubt.
- Releases with eight more kinds of symbol, such as a range, a Decimal, a Box and a big number, both with and without a claim of the user's, and a release under `must only panic explicitly`.

### Known gaps, for the owner to decide
README.md or NOTES.md names each of these. The first matters most.

1. **If a word is all fill, `encode_padded` can refuse most messages.** With 0, 10, 11 and the fill 1, it refused 83% of 2,000 random messages in blocks of 8, and 99.8% in blocks of 512. With the fill 0 it refused more. A full prefix code, such as an ordinary Huffman code, has such a word for every symbol of its alphabet. Nothing warns of this until a message is refused, so a program can pass its first trials and then fail in use. This is the open question in NOTES.md.
2. **`:none_fits` for several words can depend on the alphabet's order.** Ask the code 100, 110 for three words of up to 2 symbols, with no lookahead limit. The alphabet 0, 1 gets `:none_fits`, and 1, 0 gets 11, 10, 00. That follows the first fit rule.
3. **`suggest` can give up on a small table that isn't a prefix code.** For the 18 words 0, 01, 011 and so on, a request for one word gives up at length 18 with the default effort, though the next word of the series would do.
4. **Sizes that come from outside have no limit.** `check` took 106 seconds for the two words 0, and 60,000 0s and then a 1. A decoder for 0, 01, 11 took 400 MB to hold a 0 and ten million 1s. `max_new_words` of a billion, for 256 symbols, was stopped after a minute. Padding one word to a block of 2^56 ends the program, out of memory.

## 2027-01-08, a second review
**One minor bug was found,** and no wrong verdict, word or decoding. All of this was tried from a separate project that imports the package.

### The default effort isn't enough for the requests that README.md says it is
For a prefix code with a limit of 0, "Speed" says: "The default effort is then enough for 1,000 new words of 10,000 symbols, or a million of 20." Each table below is a prefix code, and each request is within those sizes, so it should get its words. Each gives up, and gets the right answer once the effort is a billion.

| Table | Request | Right answer | What it did |
|-|-|-|-|
| 97800000000000000000 and 97800000000001000000 | Alphabet 0 to 9, count 999,999, longest 20, beginning 9780000000000 | Words of 20 digits, from 97800000000000000001 | `:gave_up(20)` |
| The first 50,000 strings of 10 letters over A, C, G, T, each followed by AA | That alphabet, count 1,000,000, longest 20 | Words of 11 letters, from AAAAAAAAAAC | `:gave_up(11)` |
| For each n from 0 to 1,049: 9,988 0s, n in 11 bits with the highest first, and eight 0s | Alphabet 0, 1, count 1,000, longest 20,000, beginning 9,988 0s | Words of 10,000 symbols | `:gave_up(10000)` |

It doesn't take a contrived table: the second request also gave up for all five tables of 50,000 to 200,000 random 12-letter words that were tried, though not for one of 40,000. It's minor, since the failure comes within two seconds and says that the effort ran out. The looser rule in NOTES.md, which allows this if there are millions of symbols, held.

### What else was tried
- 12,000 rooms against Python's fractions, with alphabet sizes from -2^63 to 2^63 - 1 and words of up to 400 symbols, some empty or repeated. All agreed, as printed and in `max_new_words`.
- Real tables, checked, decoded and asked for new words: all of UTF-8, UTF-16, GB18030 and Shift JIS, and Huffman codes of up to 100,000 words, each also reversed, and HTML's entities. No call took 7 seconds.
- One stream of 4.42 billion symbols, in a decoder that outlived its code. Its positions and count of words were right, and it took under 14 MB. Also 8,000 decoders on several threads that shared two codes, each copied in the middle of its messages.
- Fifteen alphabets, most chosen to hash badly, such as numbers that differ only in their high bits, and errors that name a newline, an empty text or a record.
- 4,000 random tables, both native and as JavaScript. The output was the same, including where 535 searches gave up.
- 10,000 random requests on up to 300 short words, timed at a low effort, with bytes, texts and records as symbols. At the default effort, the slowest took 5.5 seconds.

### More gaps, for the owner to decide
1. **`suggest` can't give a thousand words to a tiny code that needs lookahead.** 0, 01 gets 300 words in a third of a second, but gives up on 1,000, with or without a limit. The prefix code 0, 10 gets 100,000.
2. **`room` is slow for very long words over a large alphabet,** which README.md only says of `check`. Twenty words of up to 300,000 symbols took 2 seconds for an alphabet of 256, and 16 for all of Unicode.
