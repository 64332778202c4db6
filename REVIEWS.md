# Reviews

## 2027-01-08, at 7a4fb08
**No bug found.** I built a program that imports the package, and compared it with a separate model in Python.
- **Logs:** 180,000 appends to 1,500 logs, with entries of 0 to 1,015 bits, many equal entries, padded slots, and pulls during erases and writes. The entries, the latest, the steps and the `_into` calls all agreed.
- **Records:** 83,000 plans and round trips with tears, from 1 to 65,536 bits, with each code and around the sizes where a plan changes. Wrong sizes were refused, even for a huge log.
- **Times** grew in proportion to size, for balanced words of up to 4 MiB with long runs of ones or zeros, and for logs of a million slots in three shapes. I didn't run slow/largest.sh.
- The demo runs, and an importer with `claim never panics` can be released.

### For the owner to decide
These are limits that README.md, NOTES.md or a type already gives. I tried each, and each could hurt a user. The likeliest come first. Logs have 28-bit entries in 4-byte slots, and 3 sectors of 2 slots unless it says otherwise.

1. **A torn write still hides intact rides.** This is the open question in NOTES.md. With 2 sectors of 4 slots, append 1, 2 and 3, tear a write of 4, append 4, and tear three writes of 5. The last tear takes the entries from 1, 2, 3, 4 to just 4, though nothing was erased. That's the single ride that the ticket complains of. With 2 sectors of 64 slots, one old tear in the first sector's last slot takes the list from 126 entries to 64. A cut-off erase can leave the same bytes, so the ticket and rule 8 can't both hold. Which matters more to the support desk?
2. **A retry can store a ride twice.** If the write of 7 finishes just before the pull, and the dock tries again, the entries are 7, 7. That looks just like two equal rides, and could be charged twice. Should README.md tell docks to put a ride number in the entry, and to compare it with `latest` before they retry?
3. **A fob that wasn't erased first can give a wrong latest entry, with no warning.** Start from `d2bf1e76 e03ea8a7 7364c587 f38ff93f 738d717d 843e7347`, and finish an append of 1. The latest is 62476559. Of 2,000 random memories, 1,099 listed entries that nobody wrote, and in 39 one of the first seven finished appends didn't become the latest. Should the log refuse memory that it can tell it didn't write?
4. **Damage other than a pull is silent.** Append 1 to 5. If one bit of 5 then fades to a one, the latest is 4, so an old balance comes back. If a bit of 3 does, the entries are 1, 2, 4, 5. The log also assumes that a cut-off erase never clears a bit. After 1 to 6, an erase that left random bytes in sector 0 changed the latest in 242 of 2,000 tries. Do the fobs' chips rule these out?
5. **`Layout.modular(data_bits, spare_bits)`, as README.md advises, panics above 37 spare bits.** An example is 120 bits of data in 20 bytes, which leaves 40, and which `plan` accepts. A literal 40 doesn't compile, but one that's worked out at run time stops the program. So does 0. Should it take any number of spare bits?
6. **A modular count lets real pulls through.** With `Layout.modular(120, 3)`, which is what `plan(120, 3, :up_to(3))` gives, 454 of 3,961 writes that were cut between bytes were labeled whole. They're beyond the guarantee that was asked for.
7. **The wrong layout, or a second write without an erase, gives data that nobody wrote.** README.md's `12 34 7f e3` does decode as `e0 f2 06 04`. Two torn writes over each other were labeled whole in 224 of 3,000 tries with `Layout.full(24)`. A log of 28-bit entries that was read as one of 27 looked empty.
