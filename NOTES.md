# Notes

## Open questions
- **What does a power cut do to the sector being written?** SPEC.md doesn't say. We assume the
  worst: it may be left old, new, partly new or as noise. Sectors written before it are safe.
- **Can the disk decay by itself?** SPEC.md names only shingling and power cuts, so we assume not.
  A block's contents have no checksum, and a marker that decays is taken for a torn one. Without
  any error, a slot's then undoes its update, and the spare's leaves ruined tiles if its band was
  half rewritten. A decayed label gives `NotFormatted`. Noticing these would take a new disk format,
  with checksums of blocks and a second copy of each marker.
- **Should a Store notice that it's out of date, or on another disk?** We leave that to the caller.
  If two Stores write to one disk, acknowledged updates are lost and a read can give another tile's
  contents, without any error. To refuse that, each opening would have to write a new number to the
  disk, and each call would have to read it.
- **Is a tile one block?** We assume so, and let the caller choose the block size. A tile that is
  spread over several blocks is old or new block by block.

## Rules that must always hold
1. Reading a tile gives me what I last wrote to it.
2. Writing a tile never harms any other tile.
3. Once a write is acknowledged it survives every power cut, including cuts during recovery.
4. A tile whose write was interrupted is wholly old or wholly new, and then stays that way.
5. A band is never rewritten until its merged copy is safe in the spare area.
6. One rewrite clears all of a band's pending changes, so I pay for few rewrites per update.
7. A disk never opens in a shape other than the one it was formatted in.

## Other rules
- A block that was never written reads as zeros.
- A block number that's out of range, or contents that aren't exactly one block, are refused.
- After an interrupted write, that Store refuses reads and writes, even once the power is back.
- An interrupted format leaves the old store untouched, no store at all, or the new empty one.
- A format whose block size doesn't suit the disk fails with `Misfit`, and erases nothing.
- Opening fails with `WrongGeometry`, and writes nothing, if any of the geometry's five numbers
  differs from what it was at the format. Such a disk can be formatted as usual.
- Opening fails with `Corrupt` if a marker names what can't be there. So it does if a band's marker
  is lost, unless the spare still holds that band, which is then restored.
- Opening writes nothing unless it has a rewrite to finish or a band to restore.
- Bands are rewritten only when the log is full. There's nothing to flush or close.
- `rewrites` starts at 0 for each Store, and doesn't count one that recovery finished.
