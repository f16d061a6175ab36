# Notes

## Rules that must always hold
1. I never lose an essential layer, or any layer of a pinned file, unless I remove the file.
2. What's left of a file is its first layers, with no gap, and with the bytes that I gave. A power
   cut never undoes a call that had returned, and never leaves half a file or half a layer, even if
   one sector outside the blocks was already bad.
3. The lowest-valued layer that may go is the one that goes, and shedding stops once there's room.
   A storm's "before" and "after" lose nothing while any file outside the storms' pairs has a layer
   that could go. No layer may go for a new one of its own file.
4. A write or a new layer that can't fit costs me nothing: no layer is shed, and the card isn't
   touched.
5. The camera keeps recording until essential layers, pinned files and retired blocks fill the card.
   So a bad block costs me only its own room, and a storm costs none.
6. Neither freeing space nor adding a layer ever moves or rewrites a layer that's stored.
7. No block belongs to two layers, or to a layer and the free space.
8. One garbled or unreadable sector costs me at most the layer that it's in, and I'm told when I
   read that layer. One bad sector never takes back a change that a mount has shown me, unless the
   card refused that mount's writes.
9. No single bad sector stops the camera, or makes every change or mount save the whole catalog.
   README.md gives the limit for a very small card.
10. A change fails if it can't be saved in both copies of the catalog, since I won't risk every
    stored picture on one.
11. No change through a volume that's out of date ever touches the card.
12. Losing its first 4 kB never makes a larger card look blank. README.md says which old cards this
    leaves out.

## Other rules
- A file is a fully detailed survey if it's marked as a survey (the default), was given optional
  layers, and still has them all. Distance is time: the further a file is from the nearest such
  survey, the more its detail is worth.
- A fully detailed survey is valued by the gap that its loss would leave between those on either
  side. The first and last get the most that distance can give.
- Age, storms and distance add up, as amounts of time, and the caller sets the weights.
- `write` is all or nothing. `write_what_fits` leaves out the layers that couldn't fit whatever was
  shed. Neither counts the new file in choosing what to shed.
- An essential layer has one copy, so a bad sector there loses that layer.
- A write or an `add_layer` that the card or the power interrupts may have shed layers.
- A card that has the very same catalog as the volume's own isn't a swap, as with an exact copy, or
  two sound, empty cards that were formatted alike.
- A change that can't read enough of the card to check it fails with `card_failed`.
- A block is retired when it refuses a write, the card then takes one elsewhere, and the block
  refuses again. A write whose `flush` fails counts as refused. Only storing a layer finds a bad
  block, so `bad` doesn't count one that no layer has reached.
- A write or a flush that fails just once may not fail the call, if the whole catalog was being
  saved.
- A skipped sector of the catalog isn't reported, and `bad` doesn't count it.
- A mount only says `not_formatted` if it can read all three places for the label. A blank card with
  one of them unreadable gives `card_failed`.
- If two layers have the same value, the file that was written first loses its layer first.
- Values count whole seconds: each file's time and each span of the policy is rounded down first.
- The caller gives each file's time, in any order. A file dated far in the future counts as new
  until then, and one dated far in the past as old.
- A file can gain layers, but its stored ones can't be changed or replaced. Writing to a name that's
  in use fails.
- A file that's missing a layer, which was shed or left out by `write_what_fits`, takes no more.
  `add_layer` fails with `missing_layers`, ahead of `no_room`.
- A file's own layers can't go during its `add_layer`, and `no_room` doesn't count them as
  available. Other files shed instead, even if their layers are worth more, and in the end even a
  storm's pair.
- Pinning keeps the layers that a file has left, and any that are added. `remove` removes even a
  pinned file.
- `write_what_fits` stores a pinned file whole or not at all.
- A file that `write_what_fits` cut down isn't a fully detailed survey. One that's still waiting for
  a finer layer can be, since only the layers given so far count.
- A layer may be empty. Every layer takes at least one block.
- A card has fewer than 2^32 blocks, and a block is a multiple of 512 bytes.
- The policy isn't saved on the card. Each mount gives its own.
- A storm with no end covers every file from its start on, even one dated far in the future.
- A storm rated 0 adds nothing to a value, and still has its pair kept.
- A storm rates every file that was taken in it, whether or not it's a survey.
- A storm's name may be empty, as a file's may.
- Retired blocks stay in `total`, so they don't lower the number of storms that a card holds.
