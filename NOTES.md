# Notes

## Open questions
None.

## Rules that must always hold
1. With a full count or a balanced word, a partly completed write to a blank record is labeled torn, however many bits it missed.
2. With a modular count, such a write never passes as whole if it missed no more bits than the layout promises to catch.
3. The planner never gives me less protection than I asked for, or uses more spare bits than I have.
4. Blank memory is labeled blank, and never passes as a record.
5. A finished write is labeled whole, and reads back as the data that I wrote.
6. If my spare bits would be enough to ask for every tear to be caught, I get that same layout, whatever smaller guarantee I asked for.

## Other rules
- The required guarantee is the least that the caller will accept. A plan is a full count whenever one fits, even if less was asked for, and otherwise a balanced word if that fits. Only then is it a modular count, in all of the spare bits.
- Records are checked by counting. A balanced word that stands for no data is labeled whole, and `decode` refuses it.
- At the few sizes where the balanced coder needs one more bit than a perfect code, it keeps that bit. The first are 10,418 to 10,421 bits of data.
- A write that cleared no bits at all is labeled blank.
- Anything that's neither blank nor whole is labeled torn, whatever damaged it.
- A record owns all of its last byte, even bits that weren't offered as spare. Its padding stays ones, and it's torn if any of that is cleared.
- Missed check bits count toward a guarantee's limit, as missed data bits do.
- Every record needs a spare bit, even for `:up_to(0)`, or data that's all ones would look blank.
- A record has from 1 to 2^36 bits of data (8 GiB), which is as far as the balanced coder's rounding is known to be safe. Any other number is the caller's mistake, and `DataBits.of` tests one from outside.
