# Reviews

## 2027-01-07, at e5fb568: no bug found

### What I tried

All of it was from a separate program that added the package with `stet add`.

- README.md's first example, the demo, and a store on a `Drive` that's made of another store.
- 20,600 random histories of writes, revisions, openings and formats, on disks of random shapes,
  compared with a plain list. They had over 3 million cuts, aimed at markers, with tears of any
  length. Some tiles were copies of the disk's own markers. Interrupted and earlier Stores were read
  too.
- The edges of block numbers, block sizes and geometries, a revision one block over the limit, and
  one of 200,000 entries for exactly 3,613 blocks.
- 300,000 updates on the standard disk in ten patterns, some as revisions, each within 2.5 s. Other
  block sizes and shapes took up to 8 s, apart from the last item below.

### For the owner to decide

These are gaps that README.md or NOTES.md names, or that take an unlikely disk, so I don't count
them as bugs. I saw each one happen. "Tile n" is a block filled with the byte n, and each case starts
on a new disk.

1. **A `Drive` of your own that tears a sector from its far end can harm another tile.** NOTES.md
   says that a cut may leave a sector "as anything", but drive.stet and the proofs allow less. Write
   tile 1 to block 7, and cut its last sector so that it's new only from byte 16 on. Open the disk.
   Write tile 2 to block 263, and cut its last sector with `:prefix(9)`. After the next opening,
   block 7 reads tile 2, which was never written to it. The simulator can't make the first tear.
   Should the store survive it, or should NOTES.md promise less?
2. **A Store doesn't notice another disk, or a backup put in its disk's place.** A and B each format
   a disk. B writes tile 1 to block 7, and A writes tile 2 to block 9 of B's disk. B then reads tile
   2 in block 7, and an opening finds zeros there. Or, with one disk: write tile 1 to block 7, copy
   the disk, write tile 2 to block 7 and tile 3 to block 9, and put the copy back. The Store reads
   tile 1 in block 9, and zeros in block 7. README.md's warning doesn't mention backups.
3. **On an old disk, an interrupted Store reads the wrong tile after an opening.** A writes tile 1
   to block 7, and its next write is cut after 3 sectors. B opens the disk, and writes tile 3 to
   block 7 and tile 4 to block 9. A reads tile 4 in block 7.
4. **Calls that overlap lose an acknowledged write.** Just before A's write to block 7 reaches the
   disk, B opens it and writes tile 2 to block 9. Both return, and an opening finds zeros in block
   9.
5. **Damage to a slot's marker silently brings an older tile back.** Write tile 1 and then tile 2 to
   block 7, and overwrite sector 260. The disk opens, and block 7 reads tile 1.
6. **The version from before revisions shows part of one.** Cut a revision of tile 2 for blocks 5,
   300 and 600 after 15 sectors. That version (f2ad751) opens the disk, with only block 5 new.
7. **An interrupted Store can read the new tiles, though the ticket asks for the old.** Cut that
   revision after 29 sectors, and the Store reads tile 2. This is the open question in NOTES.md.
8. **An opening that's cut can end an interrupted Store's reading.** Cut the opening in its first
   sector. The Store is then refused because "another has opened or formatted its disk", though none
   did. No tile is lost, but none can be read until an opening finishes.
9. **Very many bands are slow.** On a 256 MiB disk with 53,248 bands of one block, 300,000 clustered
   updates took 55 s. With 15,360 bands they took 4 s, and with 3,840, half a second.
