# Notes

## Rules that must always hold
1. I never lose an essential layer, or any layer of a pinned file, unless I remove the file.
2. What's left of a file is its first layers, with no gap, and with the bytes that I gave. A power
   cut never undoes a call that had returned, and never leaves half a file or half a layer, even if
   one sector outside the blocks was already bad.
3. The lowest-valued layer that may go is the one that goes, and shedding stops once there's room.
   A storm's "before" and "after" lose nothing while any file outside the storms' pairs has a layer
   that could go. No layer may go for a new one of its own file.
4. A write or a new layer that can't fit costs me nothing: no layer is shed, and the card isn't
   touched.
5. The camera keeps recording until essential layers, pinned files and retired blocks fill the card.
   So a bad block costs me only its own room, and a storm costs none.
6. Neither freeing space nor adding a layer ever moves or rewrites a layer that's stored.
7. No block belongs to two layers, or to a layer and the free space.
8. One garbled or unreadable sector costs me at most the layer that it's in, and I'm told when I
   read that layer. One bad sector never takes back a change that a mount has shown me, unless the
   card refused that mount's writes.
9. No single bad sector stops the camera, or makes every change or mount save the whole catalog.
   README.md gives the limit for a very small card.
10. A change fails if it can't be saved in both copies of the catalog, since I won't risk every
    stored picture on one.
11. No change through a volume that's out of date ever touches the card.
12. Losing its first 4 kB never makes a larger card look blank. README.md says which old cards this
    leaves out.

## Other rules
- The first and last fully detailed surveys get the most that distance can give.
- A file that `write_what_fits` cut down isn't a fully detailed survey.
- A write doesn't count its new file in choosing what to shed.
- If two layers have the same value, the file that was written first loses its layer first.
- Values count whole seconds: each file's time and each span of the policy is rounded down first.
- The caller gives each file's time, in any order. A file dated far in the future counts as new
  until then.
- The policy isn't saved on the card. Each mount gives its own.
- Pinning keeps the layers that a file has left, and any that are added. `remove` removes even a
  pinned file.
- A layer may be empty. Every layer takes at least one block.
- A file's name or a storm's may be empty.
- A storm with no end covers every file from its start on, even one dated far in the future.
- A storm rated 0 adds nothing to a value, and still has its pair kept.
- Retired blocks don't lower the number of storms that a card holds.
- A card has fewer than 2^32 blocks, and a block is a multiple of 512 bytes.
- A card that has the very same catalog as the volume's own isn't a swap, as with an exact copy, or
  two sound, empty cards that were formatted alike.
- A change that can't read enough of the card to check it fails with `card_failed`.
- A block is only retired if it refuses a write, the card then takes one elsewhere, and the block
  refuses again. Only storing a layer finds a bad block, so `bad` doesn't count one that no layer
  has reached.
- A write or a flush that fails just once may not fail the call, if the whole catalog was being
  saved.
- A skipped sector of the catalog isn't reported.
- A mount only says `not_formatted` if it can read all three places for the label. A blank card with
  one of them unreadable gives `card_failed`.
