# Notes

## Open questions
- **Should the planner save spare bits, or spend them?** SPEC.md doesn't say. It spends them: a full count is chosen whenever one fits, even if less was asked for, since a fob that's pulled away can miss any number of bits.
- **Should the planner prefer a balanced word to a modular count, if both fit?** It prefers the modular count, which is faster, can be read in place and meets the request. But the balanced word would catch every tear. `plan(29, 3, :up_to(3))` is modular, and about one in ten of its writes that stop between two bytes passes as whole. A change would give some callers another layout than their stored records have.
- **Should a check know which balanced words are in use?** SPEC.md says that records are checked by counting, so every word with the right count is labeled whole. Some stand for no data, and `decode` refuses those as `unused_word`. No write of a record to blank memory leaves one, finished or not, but other damage can. They're 11% of the balanced words for 28 bits of data, and up to about half at other sizes.
- **May a record share its last byte with other data?** It may not, even if that byte has bits that the planner wasn't given. `plan(24, 3)` uses 27 bits, and is labeled torn if any of the other five in its four bytes is cleared.
- **Is a plan allowed to ask for one more bit than a perfect balanced code would?** It does at a few sizes, to leave room for the coder's rounding. The first are 10,418 to 10,421 bits of data, where it needs 8 and 7 would do. A change would alter the stored format at those sizes.

## Rules that must always hold
1. With a full count or a balanced word, a partly completed write to a blank record is labeled torn, however many bits it missed.
2. With a modular count, such a write never passes as whole if it missed no more bits than the layout promises to catch.
3. The planner never gives me less protection than I asked for, or uses more spare bits than I have.
4. Blank memory is labeled blank, and never passes as a record.
5. A finished write is labeled whole, and reads back as the data that I wrote.

## Other rules
- A write that cleared no bits at all is labeled blank.
- Anything that's neither blank nor whole is labeled torn, whatever damaged it.
- A record owns all of its last byte. Its padding stays ones, and it's torn if any of that is cleared.
- Missed check bits count toward a guarantee's limit, as missed data bits do.
- Every record needs a spare bit, even for `:up_to(0)`, or data that's all ones would look blank.
- A record has from 1 to 2^36 bits of data (8 GiB), which is as far as the balanced coder's rounding is known to be safe. Any other number is the caller's mistake, and `DataBits.of` tests one from outside.
