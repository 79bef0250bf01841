# Notes

## Open questions about the spec
None.

## Rules that must always hold
1. If my code is called sound, no message can be read in two ways.
2. If my code is called ambiguous, I get two different word sequences that spell the same string.
3. No ambiguous string is shorter than the one I'm given.
4. The decoder releases a word only when no continuation could change it.
5. A message decodes to exactly the words that spelled it, and a stream that no words spell is refused.
6. The decoder never needs more lookahead than I was told, and a code with no bound is labeled that way.
7. The room that I'm told of is exact, however long the words are.
8. Checking and decoding always end, and no table or stream makes them panic, short of 2^56 symbols in one count.
9. A grown code is sound and within my lookahead limit, and every old message decodes to the same word numbers.
10. If I ask for one word, no shorter word would meet my request, and if I'm told that none fits, none does. If I ask for several, "none fits" means that the first fit fell short at every length.
11. A search for new words gives up rather than hang. Giving up never passes for "none fits", and never changes which words I get.
12. A padded string is a whole number of blocks: my message's plain string, and then less than one block of fill.
13. With a block size of 1, I get the same strings and words as without padding.
14. If I'm told that my padding is safe, no message is ever refused for its fill. If I'm told that it isn't, some message is.
15. With an unsafe padding, just the strings with two readings are refused, and the messages that are padded to them. The others still work, whether or not I asked first.
16. A prefix code with a limit of 0 never runs out of the default effort if its answer is at most 1,000 words of up to 10,000 symbols, or a million of up to 20.
17. With the default effort, any request of a few hundred short words returns within about ten seconds.

## Other rules
- The same table, in the same order, always gives the same ambiguous string, even if several are equally short.
- An ambiguity's `first` reading is the one that begins with the earlier word of the table.
- If a table has an empty word, its ambiguous string is the empty one, read as no words or as that word.
- An empty table is sound, and its only message is the empty one.
- An alphabet has at least one symbol, and there's never room for a word of length 0.
- A decoder's positions count symbols from 0, and start again after each `finish`.
- New words all have one length, the shortest at which a first fit in my alphabet's order finds enough. Each length is tried under the code's present lookahead, and then afresh under my limit if that's looser.
- A request's failures come in this order: a bad alphabet, a limit below the present lookahead, a full table, no length that gives enough words. Zero words can only fail in the first two ways.
- Of an alphabet's faults, being empty comes first, then its first repeat, then the first symbol that it lacks in the table, and then in the beginning.
- A full table, and a length with too little room for my count, take no effort, so they're settled even with an effort of 0.
- Under its present lookahead, the code 0, 01, 011 and so on gets its next word within seconds and with the default effort, up to 64 words at least, however its symbols are named or ordered.
- Effort is counted in steps and not in time, so a request gets the same answer on any machine.
- Padding's failures come in this order: a block size of 0, a string that isn't whole blocks, a string that isn't a message and less than a block of fill, a string that two messages are padded to. The third has plain decoding's reason and position for the whole string, and the last has the first two positions where the message could end.
- Padded decoding takes about as long as plain decoding, whatever the block size.
