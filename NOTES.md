# Notes

## Rules that must always hold
1. With a full count or a balanced word, a partly completed write to a blank record is labeled torn, however many bits it missed.
2. With a modular count, such a write never passes as whole if it missed no more bits than the layout promises to catch.
3. The planner never gives me less protection than I asked for, or uses more spare bits than I have.
4. Blank memory is labeled blank, and never passes as a record.
5. A finished write is labeled whole, and reads back as the data that I wrote.
6. A plan is a full count if one fits, or else a balanced word if that fits, and only then a modular count in all of the spare bits. So if my spare bits are enough to catch every tear, I get the same layout whatever smaller guarantee I asked for.

For a circular log whose memory began all blank, and that only the log has changed:

7. However often the fob is pulled away, during an erase or a write, the latest entry is the one from before or the new one. After a finished append, it's the new one.
8. The entries are always an unbroken run of the most recent ones that were completely written, in order, and never one that nobody wrote.
9. The log never has me write over a slot that isn't blank.
10. If the fob was never pulled away, the log gives every entry that's still in its memory, oldest first.
11. No entry leaves the log until its sector is the next to be erased, and the latest entry's sector has no slot left. Even then it stays until it's erased, unless a later slot of its sector is blank or unreadable, whatever damaged that slot. No call lists an entry that's hidden in that way, since a history with a hole (rule 8) would mislead the support desk more than a shorter one.
12. The memory is never refused, however often the fob was pulled away.

For a circular log in any memory:

13. If the log accepts the memory, a finished append becomes the latest entry, and the memory is still accepted.

## Other rules
- Anything that's neither blank nor whole is labeled torn, whatever damaged it.
- Missed check bits count toward a guarantee's limit, as missed data bits do.
- At a few sizes, a balanced word takes one more check bit than a perfect code would. The first are 10,418 to 10,421 bits of data.
- Setting up a log reports the first of these that's wrong: too few sectors, no slots in a sector, a slot that's too small, and a log that's too large.
- A slot is blank only if all of its bytes are ones. One that's neither blank nor a readable entry is skipped, and counts as used.
- An append goes after the last used slot in the latest entry's sector. If there's no slot left there it starts the next sector, or the first if the log has no entries, and erases it unless it's all blank.
- A write counts as finished if it cleared all of its bits, even if the dock never heard so.
