# Reviews

## 2027-01-08, at 15ac462
Unless it says otherwise, a card has 2,000,000 bytes and 4,096-byte blocks. Picture pN is taken on
day N, and a whole one has layers of 4,000, 16,000 and 64,000 bytes.

### Bug: after a power cut, one bad sector silently takes back a layer that a mount had confirmed
It takes two faults, and the second has to come before the next change is saved.

**Input.**
1. Format the card, and write p0 with only its 4,000 bytes.
2. Call `cut_power_after(6)` (or 5, or 7), and add p0's 16,000 bytes. That fails with `card_failed`.
3. Call `restart(0)`, and mount. `layers_given` is 2, and `read` gives both layers. So by README.md
   the layer was added, and the camera mustn't add it again.
4. Spoil one sector, by `damage(4 * 512)` or `make_unreadable(100)`. Neither holds any of a layer.
5. Add p0's 64,000 bytes. That fails with `needs_mount`, so mount and repeat it.

**The right answer** is layers of 4,000, 16,000 and 64,000 bytes. Rule 9 in NOTES.md says that one
bad sector costs at most the layer that it's in, and that I'm told. README.md says that bad sectors
in one copy of the catalog cost nothing. Its exception is a power cut while the whole catalog is
being saved, and this was an ordinary change.

**What it did.** p0 reads back as 4,000 and 64,000 bytes, with no error. The middle layer is gone,
and the finest has its number, though SPEC.md allows no gap. A mount just after step 4 says that p0
has one layer of one given.

A whole picture goes the same way. In step 2, write p1 whole with `cut_power_after(8)` (or 9, or
10). The mount lists p1, and once sector 2, 3 or 4 is garbled, the next one doesn't. Garbling the
first 4 kB does it too, though README.md says that such a card still mounts with every file.

### Gaps for the owner to decide
README.md and NOTES.md name most of these. I tried each, and it could hurt. The worst come first.
1. **One bad sector and one power cut can cost every file.** Write p0 to p66, garble sector 130, and
   cut the power after 13 to 18 steps of writing p67, which saves the whole catalog. The mount then
   says `damaged_catalog`. Only a mount would have found the bad sector beforehand.
2. **One unwritable sector in the catalog stops the camera.** With sector 10, 7 of 100 pictures were
   stored, and 312 blocks stayed free. A format then failed, and left the card `not_formatted`. An
   unwritable sector 0 or 1 doesn't stop the camera, but it fails a format, which no page says.
3. **A swap during a write can cost the other card every file.** I swapped just after the check. The
   write returned, and the card that I'd put in then gave `damaged_catalog`.
4. **A mount can damage another file system.** I wrote over a card's first 32 kB, as a quick format
   elsewhere might. The mount listed the ten old pictures, and wrote its label over sector 0.
5. **A card whose `flush` always fails can't be mounted,** even just to copy its pictures off.
6. **Two bad sectors can drop a finished write with no warning.** With p0 to p4 written, I garbled
   sectors 7 and 122, and the mount had no p4. A card with all three labels garbled looks blank, and
   so does an old card whose blocks reach its end, once it loses its first 4 kB.
7. **A block that garbles what it's given is never retired.** It cost three files in turn their
   essential layer. But a card that only refused writes over 2 kB lost a block for good at each try.
8. **A worn block can cost all the detail, for a layer that's then refused.** I wrote p0 to p2
   whole, and p3's essential layer. With sector 3800 unwritable, adding 455 blocks to p3 shed every
   optional layer and failed. The repeat got `no_room`.
9. **A storm's pair is shed for detail that's worth less.** That happened for a new layer of an old
   log (the open question in NOTES.md), and for a calm day's optional layer in `write_what_fits`.
10. **If the clock jumps back, new pictures thin first.** On a full card, each one lost all its
    detail to the next.

### What else I tried, and found sound
- README.md's two examples, from a project that added the package, and the demo's chart.
- 4,500 random runs of 200 calls, with odd names, tied and far dates, and cards that began as
  rubbish. They had power cuts that leave rubbish, reads, writes and flushes that fail at random, or
  a sector that never reads. No call that had returned was lost, and no layer had wrong bytes. The
  only changes that were taken back came after an interrupted call, as in the bug above.
- Cards of 0 to 2^44 sectors, blocks of 512 bytes to 4 GiB, a layer of over 4 GiB, and catalogs that
  were filled with the longest names and the most storms.
- 200,000 files with equal, rising and falling times, with no storms and with 256, and then a layer
  across the gaps left by removing every other file. Each took about 2 s at most. Adding 100,000
  layers to one file took 34 s in all, which agrees with README.md.

## 2027-01-08, at 9154470
This review looked where the first didn't: sectors that stay bad after they're written again, cards
that pass between versions, and several volumes on one card. The code hasn't changed, so the bug
above is still open. Cards and pictures are as above.

### Bug: one sector that stays garbled makes every write save the whole catalog
**Input.**
1. Format a `SimulatedCard` of 100,000,000 bytes, with 512-byte blocks.
2. Write 40,000 files, 30 seconds apart, with layers of 300, 600, 1,000 and 2,100 bytes. That's
   about a year's files at one every 15 minutes.
3. Before each write, call `damage(2 * 512)`. That stands for a worn sector 2, which takes writes
   and reads back wrong. A `Card` of my own that always reads it with one bit flipped did the same.

**The right answer** is about half a second, and 400 MB written to the card. It takes that on a
sound card, and also when sector 2 can never be read at all. README.md says that bad sectors in one
copy of the catalog cost nothing, "whether they're garbled or unreadable", and that the next change
that's saved ends the reading of the whole catalog.

**What it did.** It took 145 s, and wrote 170 GB to the 100 MB card, with no error or other sign.
The last file, of 4 kB, cost 7 MB of writes. Twice the files take four times as long.

It also puts every file at risk in every write, where README.md limits that to the times when the
whole catalog is saved. On the usual card with the same worn sector, I wrote p0 to p9, and cut the
power after 8 or 9 steps of writing p10. The mount then said `damaged_catalog`.

### Gaps for the owner to decide
The worst come first. The first two widen gap 1 above.
1. **A sector that ignores writes, and one power cut, can empty the card with no error.** After the
   format, my card answered `done` for sector 2 but kept its old bytes. I wrote p0 to p99, and cut
   the power after 9 to 14 steps of p100. The mount succeeded, and listed no files. README.md only
   warns of losing the "newest changes".
2. **Sectors that hold nothing can cost every file.** With p0 to p9 written, sectors 100 and 200 are
   all zeros. With both unreadable, the mount gave `card_failed`. If sector 100 alone can never be
   read, mounting first doesn't help: a power cut after 7 to 10 steps of the next write did the
   same. A camera that mounts for each picture would run that risk each time.
3. **A worn block that's only reported by `flush` stops the camera,** as it might behind a driver
   with a write cache. With sector 1000, 4 of 100 pictures were stored, in three tries each, and
   375 blocks stayed free.
4. **An unfinished or damaged picture takes a storm's pair from a whole one.** I recorded a storm
   from day 5 to day 6, rated 5, and wrote p0 to p99, but p4 never got its third layer. The "before"
   was p4, and p3 was thinned to its essential layer. Without p4, p3 stayed whole. The same happened
   when p4 was whole, but `read` had already reported it damaged.
5. **One repeat isn't enough for a run of worn blocks.** With sectors 240 to 751 unwritable, which
   is 64 blocks, 16 calls in a row failed. A camera that mounts and repeats the call once, as in
   README.md's example, lost 8 pictures on an empty card. No page says to keep trying.
6. **Two volumes that write at the same time lose a picture.** Two tasks wrote p0 and p1 to a card
   whose transfers take 1 ms. Both calls returned, and a mount had only p1.
7. **A read through a volume that's out of date can panic, or return another file.** It panicked in
   `SimulatedCard` after a swap to a smaller card. And layers of one size that end in their own
   CRC-32C all have the same checksum. So once another volume had removed "a" and written "b",
   `read("a")` gave b's bytes with no error.
8. **Older versions are less safe than README.md suggests.**
   - A card from the first version (701fdba) has one copy of the catalog, even after today's has
     mounted it. With p0 to p9, garbling sector 12 silently dropped p9, and garbling the first 4 kB
     gave `damaged_catalog`.
   - The version before the last label (0f39316) doesn't always refuse today's cards. With p0
     written and sector 3 garbled, it mounted without p0, and its next write lost p0 for good. It
     also takes back interrupted changes that today's mount has shown, with no bad sector.
9. **An image that's cut a little short gives no files.** Without its last 8 kB, which held no
   layer, a card of ten pictures gave `damaged_catalog`.

### What else I tried, and found sound
- 6,000 random runs of up to 150 calls, on cards that passed between four earlier versions and
  today's, with power cuts, worn blocks and up to three volumes at once. Today's version mounted
  every card and lost nothing, no layer had wrong bytes, and each volume that was out of date was
  refused and wrote nothing. In 347 runs, 0f39316 took back a change as in gap 8, which ended them.
- An image that was copied to a larger card, and then lost its first 4 kB.
- Shedding 499,999 layers of one file in one write took under 1 s. Pinning, rating, reading and
  removing each of 200,000 files, under 256 storms, took 4 s in all. Recording a storm that covers
  them all took about 0.3 s, which agrees with README.md.
