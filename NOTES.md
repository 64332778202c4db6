# Notes

## Open questions
- **Should the planner save spare bits, or spend them?** SPEC.md doesn't say. It spends them: a full count is chosen whenever one fits, even if less was asked for, since a fob that's pulled away can miss any number of bits.

## Rules that must always hold
1. With a full count or a balanced word, a partly completed write to a blank record is labeled torn, however many bits it missed.
2. With a modular count, such a write never passes as whole if it missed no more bits than the layout promises to catch.
3. The planner never gives me less protection than I asked for, or uses more spare bits than I have.
4. Blank memory is labeled blank, and never passes as a record.
5. A finished write is labeled whole, and reads back as the data that I wrote.
