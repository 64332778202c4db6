# Reviews

## 2027-01-08, at 7a4fb08
**No bug found.** I built a program that imports the package, and compared it with a separate model in Python.
- **Logs:** 180,000 appends to 1,500 logs, with entries of 0 to 1,015 bits, many equal entries, padded slots, and pulls during erases and writes. The entries, the latest, the steps and the `_into` calls all agreed.
- **Records:** 83,000 plans and round trips with tears, from 1 to 65,536 bits, with each code and around the sizes where a plan changes. Wrong sizes were refused, even for a huge log.
- **Times** grew in proportion to size, for balanced words of up to 4 MiB with long runs of ones or zeros, and for logs of a million slots in three shapes. I didn't run slow/largest.sh.
- The demo runs, and an importer with `claim never panics` can be released.

### For the owner to decide
These are limits that README.md, NOTES.md or a type already gives. I tried each, and each could hurt a user. The likeliest come first. Logs have 28-bit entries in 4-byte slots, and 3 sectors of 2 slots unless it says otherwise.

1. **A torn write still hides intact rides.** This is the open question in NOTES.md. With 2 sectors of 4 slots, append 1, 2 and 3, tear a write of 4, append 4, and tear three writes of 5. The last tear takes the entries from 1, 2, 3, 4 to just 4, though nothing was erased. That's the single ride that the ticket complains of. With 2 sectors of 64 slots, one old tear in the first sector's last slot takes the list from 126 entries to 64. A cut-off erase can leave the same bytes, so the ticket and rule 8 can't both hold. Which matters more to the support desk?
2. **A retry can store a ride twice.** If the write of 7 finishes just before the pull, and the dock tries again, the entries are 7, 7. That looks just like two equal rides, and could be charged twice. Should README.md tell docks to put a ride number in the entry, and to compare it with `latest` before they retry?
3. **A fob that wasn't erased first can give a wrong latest entry, with no warning.** Start from `d2bf1e76 e03ea8a7 7364c587 f38ff93f 738d717d 843e7347`, and finish an append of 1. The latest is 62476559. Of 2,000 random memories, 1,099 listed entries that nobody wrote, and in 39 one of the first seven finished appends didn't become the latest. Should the log refuse memory that it can tell it didn't write?
4. **Damage other than a pull is silent.** Append 1 to 5. If one bit of 5 then fades to a one, the latest is 4, so an old balance comes back. If a bit of 3 does, the entries are 1, 2, 4, 5. The log also assumes that a cut-off erase never clears a bit. After 1 to 6, an erase that left random bytes in sector 0 changed the latest in 242 of 2,000 tries. Do the fobs' chips rule these out?
5. **`Layout.modular(data_bits, spare_bits)`, as README.md advises, panics above 37 spare bits.** An example is 120 bits of data in 20 bytes, which leaves 40, and which `plan` accepts. A literal 40 doesn't compile, but one that's worked out at run time stops the program. So does 0. Should it take any number of spare bits?
6. **A modular count lets real pulls through.** With `Layout.modular(120, 3)`, which is what `plan(120, 3, :up_to(3))` gives, 454 of 3,961 writes that were cut between bytes were labeled whole. They're beyond the guarantee that was asked for.
7. **The wrong layout, or a second write without an erase, gives data that nobody wrote.** README.md's `12 34 7f e3` does decode as `e0 f2 06 04`. Two torn writes over each other were labeled whole in 224 of 3,000 tries with `Layout.full(24)`. A log of 28-bit entries that was read as one of 27 looked empty.

## 2027-01-08, at 021b342
**No bug found.** This review looked where the one above didn't, through importers that aren't committed.
- **Older versions.** I compared the log with the one from before the last ticket (635446c), on 1.3 million memories that appends, tears and cut-off erases reached in nine small shapes. The latest entry and the steps were always the same, and no entry left sooner. For 77,000 plans, today's code writes the bytes that an early version (182cd81) did, with `Layout.modular` where README.md advises it.
- **Every value of a 4-byte slot,** with 28-bit entries. Exactly 2^29 of the 2^32 are readable, which is one for each entry and lap.
- **Other builds.** Development, small, release, JavaScript and Wasm builds, and one without AVX-512, gave the same bytes as a plain one. That covered 257,400 records at odd addresses, with every modular width, 300 logs with pulls, and the refusals at the size limits. Valgrind found nothing. The ARM and RISC-V builds compile, but I couldn't run them.
- **Importers.** The package can be released, and so can a caller that claims `never panics` of each public call. A dock built as freestanding C made 1,001 appends with no heap.
- **Sizes.** slow/largest.sh passes, in 27 minutes. At 19 to 30 check bits, a real tear of one bit more than a modular count promises passes as whole, so the promise is exact there too. A balanced word's first seven steps in length agree with exact binomials, and the next two come a few sizes early, as NOTES.md allows. The benchmark's times are close to README.md's.

### For the owner to decide
The seven limits above still stand. These four are also outside what README.md promises, and I tried each. Logs have 28-bit entries in 4-byte slots, and 3 sectors of 2 slots.

8. **One worn bit in a sector's first slot can jam the log.** Append 1 and 2, with bit 0 of byte 8 stuck at one. Each try at appending 3 is torn, and the next try erases that sector and picks the same slot. After 1,000 tries and 999 erases, the entries were still 1, 2. The same fault in the sector's second slot cost one retry. Should README.md tell docks to read back each write, and to retire a fob after a few failures?
9. **A cut-off erase that reads as all ones isn't done again.** Append 1 to 6, and cut off the erase of sector 0 just as it reads blank. The append of 7 then asks for no erase, as the ticket's case 6 requires of the same bytes. If one weakly erased bit (bit 0 of byte 0) later reads as zero again, the finished 7 is lost, and the latest is 6. Can the fobs' chips leave such bits?
10. **A pull during a read or a wipe can bring back an old entry, with no warning.** Append 1 to 5. If the dock reads 4 bytes and gets ones for the rest, the latest is 1, and the next append is aimed at the slot that holds 2. Or append 1 to 8, and start to wipe the fob for another rider. If only sector 0 is erased, it reads as a good log whose latest is 6. Should README.md tell docks to make sure that a read finished, and that a wiped fob is all ones?
11. **Two appends from one reading lose both entries.** Append 1 to 3, ask for the steps for 4 and for 5 from the same memory, and take both. They go to the same slot, so the entries are 1, 2, 3, though both writes finished. README.md only says to read again after a pull. Should it say that steps are good for just the memory that they came from?
