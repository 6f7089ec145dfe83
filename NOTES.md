# Notes

## Open questions
- **What does a power cut do to the sector being written?** SPEC.md doesn't say. We assume the
  worst: it may be left old, new, partly new or as noise. Sectors written before it are safe.
- **Can the disk decay by itself?** SPEC.md names only shingling and power cuts, so we assume not.
  A block's contents have no checksum, and a log record that decays is taken for a torn one.
- **Is a tile one block?** We assume so, and let the caller choose the block size. A tile that is
  spread over several blocks is old or new block by block.

## Rules that must always hold
1. Reading a tile gives me what I last wrote to it.
2. Writing a tile never harms any other tile.
3. Once a write is acknowledged it survives every power cut, including cuts during recovery.
4. A tile whose write was interrupted is wholly old or wholly new, and then stays that way.
5. A band is never rewritten until its merged copy is safe in the spare area.
6. One rewrite clears all of a band's pending changes, so I pay for few rewrites per update.
