# Notes

## Open questions
None.

## Rules that must always hold
1. Reading a tile gives me what I last wrote to it.
2. Writing a tile never harms any other tile.
3. Once a write is acknowledged it survives every power cut, including any during an opening.
4. A tile whose write was interrupted is wholly old or wholly new, and then stays that way.
5. A band is never rewritten until its merged copy is safe in the spare area.
6. One rewrite clears all of a band's pending changes, so I pay for few rewrites per update.
7. A disk never opens in a shape other than the one it was formatted in.
8. However many Stores I've opened on a disk, none gives me a stale or wrong tile, and none loses a
   write that was acknowledged.
9. A revision lands wholly or not at all, wherever and however often the power fails, and then stays
   that way.
10. An acknowledged revision survives every power cut, and no revision harms a tile that it doesn't
    list.
11. Reading never writes to the disk.
12. An interrupted Store never writes to the disk again.
13. However a cut mixes a sector's old and new bytes, and however many cuts follow, no block reads a
    tile that wasn't written to it, and no acknowledged write is lost.
14. What an interrupted write or revision left, old or new, stays that way under those tears too.

Rules 7 and 8 hold for an old disk only once it's formatted again, as README.md says.

## Other rules
- Calls on one disk take turns, and that's the caller's care. A revision is one call.
- A power cut may leave the sector that was being written as noise, or as any mixture of its old and
  new bytes. Earlier sectors are safe. Every rule holds under such tears, however many there are.
- The disk doesn't decay by itself, so blocks have no checksums, and damage can go unnoticed.
- A tile is one block. Anything that's spread over several is old or new block by block, unless
  it's written as one revision.
- Revisions and single writes mix freely, and the latest wins. So does a block's last entry in a
  revision.
- The most blocks that a revision may hold is the number of the log's slots, or of the disk's blocks
  if that's less. A repeated block counts once. A revision within it fits however full the log is.
- A block that was never written reads as zeros.
- A block number that's out of range, or contents that aren't exactly one block, are refused.
- After an interrupted write or revision, that Store refuses writes and revisions, ahead of any
  other refusal, even once the power is back.
- It goes on reading, with a read's usual refusals and failure. Each block reads as it did before
  that call, unless the call landed in its last sector. Either way, the next opening finds the same.
- A revision gets the first refusal that applies: the Store was interrupted; its first bad entry,
  even one that a later entry replaces, has no such block or else the wrong size; it has too many
  blocks; the Store is out of date. It then writes nothing.
- A Store is refused as `out_of_date` only where no other refusal applies. It has to read the disk
  to know, so with the power off it fails with `PowerLost`.
- An empty revision writes nothing, but is refused or interrupted as any other is.
- After an opening or a format that's cut short, an earlier Store may refuse or carry on. If it
  carries on, its reads are right and its acknowledged writes survive.
- An interrupted format leaves the old store untouched, no store at all, or the new empty one.
- A format whose block size doesn't suit the disk fails with `Misfit`. It writes nothing, and the
  earlier Store goes on working.
- A store needs three unshingled sectors, one more for each band, and room for a block and a sector.
  An old disk that has up to two fewer still opens, but formatting it again is a `Misfit`.
- Opening fails with `WrongGeometry`, and writes nothing, if any of the geometry's five numbers
  differs from what it was at the format. Such a disk can be formatted as usual.
- Opening fails with `Corrupt` if the label, or a marker of the spare, a band or a slot, names what
  can't be there. So it does if a band's marker is lost, unless the spare still holds that band,
  which is then restored. The spare holds the last band that was rewritten until the next rewrite or
  revision. Unless the label is at fault, earlier Stores are then out of date.
- Opening writes one sector, or none on an old disk, unless it has a rewrite to finish, a band to
  restore, an interrupted revision to undo or a torn marker to wipe, which takes two more.
- Bands are rewritten only when the log is full, or has fewer free slots than a revision has blocks.
  Those count among `rewrites` too. There's nothing to flush or close.
- `rewrites` starts at 0 for each Store, and doesn't count one that was cut short or that recovery
  finished. It does count those that an interrupted call finished before its cut.
