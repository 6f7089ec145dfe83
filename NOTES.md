# Notes

## Open questions
None.

## Rules that must always hold
These hold wherever and however often the power fails, even during an opening. A cut may leave the
sector that was being written as noise, or as any mixture of its old and new bytes. The sectors
before that one are safe.

1. Reading a tile gives me what I last wrote to it, and never a tile that wasn't written to it.
2. A write or a revision never harms a tile that it doesn't name.
3. Once a write or a revision is acknowledged, it's never lost.
4. An interrupted write or revision lands wholly or not at all, and then stays that way.
5. However many Stores I've opened on a disk, none of them breaks those four rules.
6. A disk never opens in a shape other than the one it was formatted in.
7. A band is never rewritten until its merged copy is safe in the spare area.
8. One rewrite clears all of a band's pending changes, so I pay for few rewrites per update.
9. Reading never writes to the disk, and nor does an interrupted Store.

Rules 5 and 6 hold for an old disk only once it's formatted again, as README.md says.

## Other rules
- A call gets the first refusal that applies: the Store was interrupted, unless the call is a read;
  there's no such block; the size is wrong; a revision has too many blocks; the Store is out of
  date. A revision is refused for its first bad entry, even one that a later entry replaces.
- A Store has to read the disk to know that it's out of date, so with the power off it fails with
  `PowerLost` instead.
- An empty revision is refused or interrupted as any other is.
- After an opening or a format that's cut short, an earlier Store may refuse or carry on.
- An interrupted format leaves the old store untouched, no store at all, or the new empty one.
- A store needs three unshingled sectors, one more for each band, and room for a block and a sector.
  An old disk that has up to two fewer still opens, but formatting it again is a `Misfit`.
- After a `Misfit`, the earlier Store goes on working.
- A disk that fails to open with `WrongGeometry` can be formatted in its new shape.
- Opening fails with `Corrupt` if the label, or a marker of the spare, a band or a slot, names what
  can't be there. So it does if a band's marker is lost, unless the spare still holds that band,
  which is then restored. The spare holds the last band that was rewritten until the next rewrite or
  revision. Unless the label is at fault, earlier Stores are then out of date.
- Opening writes one sector, or none on an old disk, unless it has a rewrite to finish, a band to
  restore, an interrupted revision to undo or a torn marker to wipe, which takes two more.
- `rewrites` starts at 0 for each Store. It counts those that make room for a revision, and those
  that an interrupted call finished before its cut. It doesn't count one that was cut short, or that
  recovery finished.
