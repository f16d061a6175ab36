# Notes

## Open questions
SPEC.md leaves these open. Each has the answer that the package gives today.
- **What is a "fully detailed survey", and how is the distance measured?** The camera doesn't move,
  so distance is time. A file is one if it's marked as a survey (the default), was given optional
  layers, and still has them all. The further a file is from the nearest one, the more its detail is
  worth, since nothing else shows that stretch of time.
- **What is the distance of a file that's a fully detailed survey itself?** It's the gap that its
  loss would leave between the full surveys on either side, and the first and last get the most that
  distance can give. Measuring to its nearest neighbor left months with no full survey at all.
- **How do age, storms and distance weigh against each other?** They add up, as amounts of time, and
  the caller can set the weights.
- **Does a write "fit" if only some of its layers do?** For `write`, no. `write_what_fits` leaves
  out the layers that couldn't fit whatever was shed, so that the camera keeps recording. Neither
  counts the new file in choosing what to shed, since it isn't on the card yet.
- **Should a volume notice that its card was swapped, or mounted twice?** It doesn't. Its next write
  succeeds and silently overwrites other files, so the caller has to mount again after a swap.
  Noticing would take an id in the label, and a read before each change.
- **Should the camera record around a sector that can't be written?** It doesn't, and leaves that to
  the card. Each write that reaches the sector fails, even after a mount, so recording can stop for
  good. What's on the card can still be read. Going around would take a saved list of bad blocks.
- **Should the label survive the loss of the card's first two sectors?** It doesn't, and one bad
  flash page can take both. The mount then says `not_formatted`, so a camera that formats such cards
  would erase its pictures. A copy at the end of the card would help, and would change the layout.
- **Should essential layers have a second copy?** They have one, so a bad sector there loses that
  layer. A second would halve the time until essential layers fill the card.
- **May a write that the card or the power interrupts have shed layers?** Yes, since it needs their
  blocks before it can store anything. Avoiding that would take a reserve of one file's size.

## Rules that must always hold
1. I never lose an essential layer, or any layer of a pinned file, unless I remove the file.
2. What's left of a file is its first layers, with no gap, and with the bytes that I wrote.
3. The lowest-valued layer that may go is the one that goes, and shedding stops once there's room.
4. A write that can't fit costs me nothing: no layer is shed, and the card isn't touched.
5. The camera keeps recording until essential layers and pinned files leave no room.
6. Freeing space never moves or rewrites the contents of a file.
7. No block belongs to two layers, or to a layer and the free space.
8. A power cut never undoes a call that had returned, and never leaves half a file.
9. One garbled or unreadable sector costs me at most the layer that it's in, and I'm told when I
   read that layer.

## Other rules
- If two layers have the same value, the file that was written first loses its layer first.
- Values count whole seconds: each file's time and each span of the policy is rounded down first.
- The caller gives each file's time, in any order. A file dated far in the future counts as new
  until then, and one dated far in the past as old.
- A file can't be changed or replaced. Writing to a name that's in use fails.
- Pinning keeps the layers that a file has left. `remove` removes even a pinned file.
- `write_what_fits` stores a pinned file whole or not at all.
- A file that `write_what_fits` cut down isn't a fully detailed survey.
- A layer may be empty. Every layer takes at least one block.
- A card has fewer than 2^32 blocks, and a block is a multiple of 512 bytes.
- The policy isn't saved on the card. Each mount gives its own.
