# Reviews

## 2027-01-08, at 15ac462
Unless it says otherwise, a card has 2,000,000 bytes and 4,096-byte blocks. Picture pN is taken on
day N, and a whole one has layers of 4,000, 16,000 and 64,000 bytes.

### Bug: after a power cut, one bad sector silently takes back a layer that a mount had confirmed
It takes two faults, and the second has to come before the next change is saved.

**Input.**
1. Format the card, and write p0 with only its 4,000 bytes.
2. Call `cut_power_after(6)` (or 5, or 7), and add p0's 16,000 bytes. That fails with `card_failed`.
3. Call `restart(0)`, and mount. `layers_given` is 2, and `read` gives both layers. So by README.md
   the layer was added, and the camera mustn't add it again.
4. Spoil one sector, by `damage(4 * 512)` or `make_unreadable(100)`. Neither holds any of a layer.
5. Add p0's 64,000 bytes. That fails with `needs_mount`, so mount and repeat it.

**The right answer** is layers of 4,000, 16,000 and 64,000 bytes. Rule 9 in NOTES.md says that one
bad sector costs at most the layer that it's in, and that I'm told. README.md says that bad sectors
in one copy of the catalog cost nothing. Its exception is a power cut while the whole catalog is
being saved, and this was an ordinary change.

**What it did.** p0 reads back as 4,000 and 64,000 bytes, with no error. The middle layer is gone,
and the finest has its number, though SPEC.md allows no gap. A mount just after step 4 says that p0
has one layer of one given.

A whole picture goes the same way. In step 2, write p1 whole with `cut_power_after(8)` (or 9, or
10). The mount lists p1, and once sector 2, 3 or 4 is garbled, the next one doesn't. Garbling the
first 4 kB does it too, though README.md says that such a card still mounts with every file.

### Gaps for the owner to decide
README.md and NOTES.md name most of these. I tried each, and it could hurt. The worst come first.
1. **One bad sector and one power cut can cost every file.** Write p0 to p66, garble sector 130, and
   cut the power after 13 to 18 steps of writing p67, which saves the whole catalog. The mount then
   says `damaged_catalog`. Only a mount would have found the bad sector beforehand.
2. **One unwritable sector in the catalog stops the camera.** With sector 10, 7 of 100 pictures were
   stored, and 312 blocks stayed free. A format then failed, and left the card `not_formatted`. An
   unwritable sector 0 or 1 doesn't stop the camera, but it fails a format, which no page says.
3. **A swap during a write can cost the other card every file.** I swapped just after the check. The
   write returned, and the card that I'd put in then gave `damaged_catalog`.
4. **A mount can damage another file system.** I wrote over a card's first 32 kB, as a quick format
   elsewhere might. The mount listed the ten old pictures, and wrote its label over sector 0.
5. **A card whose `flush` always fails can't be mounted,** even just to copy its pictures off.
6. **Two bad sectors can drop a finished write with no warning.** With p0 to p4 written, I garbled
   sectors 7 and 122, and the mount had no p4. A card with all three labels garbled looks blank, and
   so does an old card whose blocks reach its end, once it loses its first 4 kB.
7. **A block that garbles what it's given is never retired.** It cost three files in turn their
   essential layer. But a card that only refused writes over 2 kB lost a block for good at each try.
8. **A worn block can cost all the detail, for a layer that's then refused.** I wrote p0 to p2
   whole, and p3's essential layer. With sector 3800 unwritable, adding 455 blocks to p3 shed every
   optional layer and failed. The repeat got `no_room`.
9. **A storm's pair is shed for detail that's worth less.** That happened for a new layer of an old
   log (the open question in NOTES.md), and for a calm day's optional layer in `write_what_fits`.
10. **If the clock jumps back, new pictures thin first.** On a full card, each one lost all its
    detail to the next.

### What else I tried, and found sound
- README.md's two examples, from a project that added the package, and the demo's chart.
- 4,500 random runs of 200 calls, with odd names, tied and far dates, and cards that began as
  rubbish. They had power cuts that leave rubbish, reads, writes and flushes that fail at random, or
  a sector that never reads. No call that had returned was lost, and no layer had wrong bytes. The
  only changes that were taken back came after an interrupted call, as in the bug above.
- Cards of 0 to 2^44 sectors, blocks of 512 bytes to 4 GiB, a layer of over 4 GiB, and catalogs that
  were filled with the longest names and the most storms.
- 200,000 files with equal, rising and falling times, with no storms and with 256, and then a layer
  across the gaps left by removing every other file. Each took about 2 s at most. Adding 100,000
  layers to one file took 34 s in all, which agrees with README.md.
