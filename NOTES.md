# Notes

## Open questions about the spec
None.

## Rules that must always hold
1. If my code is called sound, no message can be read in two ways.
2. If my code is called ambiguous, I get two different word sequences that spell the same string, and no ambiguous string is shorter.
3. The decoder releases a word only when no continuation could change it.
4. A message decodes to exactly the words that spelled it, and a stream that no words spell is refused.
5. The decoder never needs more lookahead than I was told, and a code with no bound is labeled that way.
6. The room that I'm told of is exact, however long the words are.
7. Checking and decoding always end, and no table or stream makes them panic, short of 2^56 symbols in one count.
8. A grown code is sound and within my lookahead limit, and every old message decodes to the same word numbers.
9. If I ask for one word, no shorter word would meet my request, and if I'm told that none fits, none does. If I ask for several, "none fits" means that the first fit fell short at every length.
10. A search for new words gives up rather than hang, and with the default effort, any request of a few hundred short words returns within about ten seconds. Giving up never passes for "none fits", and never changes which words I get.
11. A prefix code with a limit of 0 never runs out of the default effort if its answer is at most 1,000 words of up to 10,000 symbols, or a million of up to 20.
12. A padded string is a whole number of blocks: my message's plain string, and then less than one block of fill. So with a block size of 1, I get the same strings and words as without padding.
13. Just the strings with two readings are refused for their fill, and the messages that are padded to them, whether or not I asked first. I'm told that my padding is safe exactly if there are none.

## Other rules
- The same table, in the same order, always gives the same ambiguous string, even if several are equally short.
- An ambiguity's `first` reading is the one that begins with the earlier word of the table.
- If a table has an empty word, its ambiguous string is the empty one, read as no words or as that word.
- An empty table is sound, and its only message is the empty one.
- An alphabet has at least one symbol, and there's never room for a word of length 0.
- A decoder's positions count symbols from 0, and start again after each `finish`.
- Of an alphabet's faults, being empty comes first, then its first repeat, then the first symbol that it lacks in the table, and then in the beginning.
- Under its present lookahead, the code 0, 01, 011 and so on gets its next word within seconds and with the default effort, up to 64 words at least, however its symbols are named or ordered.
