# Notes

## Open questions
None.

## Rules that must always hold
1. With a full count or a balanced word, a partly completed write to a blank record is labeled torn, however many bits it missed.
2. With a modular count, such a write never passes as whole if it missed no more bits than the layout promises to catch.
3. The planner never gives me less protection than I asked for, or uses more spare bits than I have.
4. Blank memory is labeled blank, and never passes as a record.
5. A finished write is labeled whole, and reads back as the data that I wrote.
6. If my spare bits would be enough to ask for every tear to be caught, I get that same layout, whatever smaller guarantee I asked for.

For a circular log whose memory began all blank, and that only the log has changed:

7. However often the fob is pulled away, during an erase or a write, the latest entry is the one from before or the new one. After a finished append, it's the new one.
8. The entries are always an unbroken run of the most recent ones that were completely written, in order, and never one that nobody wrote.
9. The log never has me write over a slot that isn't blank.
10. If the fob was never pulled away, the log gives every entry that's still in its memory, oldest first.
11. No entry leaves the log until its sector is the next to be erased, and the latest entry's sector has no slot left.
12. The memory is never refused, however often the fob was pulled away.

For a circular log in any memory:

13. If the log accepts the memory, a finished append becomes the latest entry, and the memory is still accepted.

## Other rules
- The required guarantee is the least that the caller will accept. A plan is a full count whenever one fits, even if less was asked for, and otherwise a balanced word if that fits. Only then is it a modular count, in all of the spare bits.
- Records are checked by counting. A balanced word that stands for no data is labeled whole, and `decode` refuses it.
- At the few sizes where the balanced coder needs one more bit than a perfect code, it keeps that bit. The first are 10,418 to 10,421 bits of data.
- A write that cleared no bits at all is labeled blank.
- Anything that's neither blank nor whole is labeled torn, whatever damaged it.
- A record owns all of its last byte, even bits that weren't offered as spare. Its padding stays ones, and it's torn if any of that is cleared.
- Missed check bits count toward a guarantee's limit, as missed data bits do.
- Every record needs a spare bit, even for `:up_to(0)`, or data that's all ones would look blank.
- A record has from 1 to 2^36 bits of data (8 GiB), which is as far as the balanced coder's rounding is known to be safe. Any other number is the caller's mistake, and `DataBits.of` tests one from outside.
- A log's slot holds one record, which is planned to catch every tear, and whose data is the entry and then one bit of the log's own. So an entry has from 0 to 2^36 - 1 bits. Any other number is the caller's mistake, and `EntryBits.of` tests one from outside.
- A log needs two sectors, a slot in each, and slots with room for that record. If more than one of those is wrong, the first is reported. A log of more than 2^56 bytes is refused too, since no memory that's passed to it could be that long.
- A slot is blank only if all of its bytes are ones. One that's neither blank nor a readable entry is skipped, and counts as used.
- An append goes after the last used slot in the latest entry's sector. If there's no slot left there it starts the next sector, or the first if the log has no entries, and erases it unless it's all blank.
- An entry stays in the log until it's erased, with one exception for rule 8. While the latest entry's sector has no slot left, the next sector only gives the entries that come after its last blank or unreadable slot, whatever damaged that slot. No call lists the hidden ones, since a history with a hole would mislead the support desk more than a shorter one.
- A write counts as finished if it cleared all of its bits, even if the dock never heard so.
