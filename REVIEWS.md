# Reviews

## 2027-01-07, at e5fb568: no bug found

### What I tried

All of it was from a separate program that added the package with `stet add`.

- README.md's first example, the demo, and a store on a `Drive` that's made of another store.
- 20,600 random histories of writes, revisions, openings and formats, on disks of random shapes,
  compared with a plain list. They had over 3 million cuts, aimed at markers, with tears of any
  length. Some tiles were copies of the disk's own markers. Interrupted and earlier Stores were read
  too.
- The edges of block numbers, block sizes and geometries, a revision one block over the limit, and
  one of 200,000 entries for exactly 3,613 blocks.
- 300,000 updates on the standard disk in ten patterns, some as revisions, each within 2.5 s. Other
  block sizes and shapes took up to 8 s, apart from the last item below.

### For the owner to decide

These are gaps that README.md or NOTES.md names, or that take an unlikely disk, so I don't count
them as bugs. I saw each one happen. "Tile n" is a block filled with the byte n, and each case starts
on a new disk.

1. **A `Drive` of your own that tears a sector from its far end can harm another tile.** NOTES.md
   says that a cut may leave a sector "as anything", but drive.stet and the proofs allow less. Write
   tile 1 to block 7, and cut its last sector so that it's new only from byte 16 on. Open the disk.
   Write tile 2 to block 263, and cut its last sector with `:prefix(9)`. After the next opening,
   block 7 reads tile 2, which was never written to it. The simulator can't make the first tear.
   Should the store survive it, or should NOTES.md promise less?
2. **A Store doesn't notice another disk, or a backup put in its disk's place.** A and B each format
   a disk. B writes tile 1 to block 7, and A writes tile 2 to block 9 of B's disk. B then reads tile
   2 in block 7, and an opening finds zeros there. Or, with one disk: write tile 1 to block 7, copy
   the disk, write tile 2 to block 7 and tile 3 to block 9, and put the copy back. The Store reads
   tile 1 in block 9, and zeros in block 7. README.md's warning doesn't mention backups.
3. **On an old disk, an interrupted Store reads the wrong tile after an opening.** A writes tile 1
   to block 7, and its next write is cut after 3 sectors. B opens the disk, and writes tile 3 to
   block 7 and tile 4 to block 9. A reads tile 4 in block 7.
4. **Calls that overlap lose an acknowledged write.** Just before A's write to block 7 reaches the
   disk, B opens it and writes tile 2 to block 9. Both return, and an opening finds zeros in block
   9.
5. **Damage to a slot's marker silently brings an older tile back.** Write tile 1 and then tile 2 to
   block 7, and overwrite sector 260. The disk opens, and block 7 reads tile 1.
6. **The version from before revisions shows part of one.** Cut a revision of tile 2 for blocks 5,
   300 and 600 after 15 sectors. That version (f2ad751) opens the disk, with only block 5 new.
7. **An interrupted Store can read the new tiles, though the ticket asks for the old.** Cut that
   revision after 29 sectors, and the Store reads tile 2. This is the open question in NOTES.md.
8. **An opening that's cut can end an interrupted Store's reading.** Cut the opening in its first
   sector. The Store is then refused because "another has opened or formatted its disk", though none
   did. No tile is lost, but none can be read until an opening finishes.
9. **Very many bands are slow.** On a 256 MiB disk with 53,248 bands of one block, 300,000 clustered
   updates took 55 s. With 15,360 bands they took 4 s, and with 3,840, half a second.

## 2027-01-07, at 5deaa75: no bug found

### What I tried

I looked where the review above didn't, from separate programs that added the package.

- 30,000 random histories in which a disk passed from five earlier versions up to this one, with 1.5
  million failures, compared with a plain list. They used my own `Drive`, which starts full of
  noise, ruins all the rest of a band, tears a sector to zeros or ones too, and can fail a read in
  the middle of a call. Every block was read from each of this version's interrupted Stores.
- A `Drive` on a real file, whose program was killed 1,000 times as it made revisions.
- The time of an opening after a cut, on disks with large bands and long overlaps.
- 300,000 updates in strides and rings, singly and as revisions of up to 3,613 blocks, each within
  1.4 s. Eight disks on parallel threads, and the benchmark on one core, four times at once and as a
  development build.
- Copying a Store, or changing one from a task, which the compiler refuses. `stet release` of the
  package, and of README.md's first example.
- Damage to the label and to each kind of marker that the review above left alone.

### For the owner to decide

I saw each of these happen. They take damage that NOTES.md rules out, a use that README.md warns
against, or an unlikely disk, so I don't count them as bugs. The nine above are still open. To
"spoil" a sector is to fill it with the byte 0x55, and each case starts on a new standard disk.

10. **One spoiled sector shuts away every tile.** Spoil sector 204, which is the marker of a band
    that was never written to. Every opening then fails with `Corrupt`, and no call repairs the disk
    or reads its other bands. Spoil sector 0, and opening fails with `NotFormatted`, just as on a
    blank disk, so a program that formats on that failure erases the whole map.
11. **Spoiling the spare's marker after a cut gives wrong tiles without warning.** Write tile 1 to
    blocks 0, 16, 32 and so on, 3,613 in all, and cut a write to block 1 after 2,148 sectors. Spoil
    sector 3. The disk opens, and 31 blocks read wrongly. Or cut a revision of tile 2 for blocks 5,
    300 and 600 after 15 sectors, and spoil sector 3. The disk opens with only block 5 new.
12. **Spoiling an owner marker lets two Stores own the disk.** Format it, open A, spoil sector 2,
    and open B. A writes tile 1 to block 7, and B writes tile 2 to block 9. Neither is refused. A
    reads tile 2 in block 7, and an opening finds zeros there.
13. **An old disk opens in the wrong shape, and gives the wrong tiles.** Fill blocks 0 to 19,999
    with the version at c0c8b92, and open the disk with 32,776 unshingled sectors in place of
    32,768. It opens, and 16,640 of them read wrongly. The only way to get the check is to erase it.
14. **Opening after a cut rewrite is slow when bands are large and the overlap is long.** Fill the
    log, and cut the next write 100 sectors after a band's worth. Each of these simulated disks has
    32,768 unshingled sectors and takes 300,000 clustered updates within 1.5 s or so. No tile was
    harmed.

    | Bands | Tracks in a band | Sectors in a track | Overlap | The write, uncut | The opening |
    |-:|-:|-:|-:|-:|-:|
    | 240 (standard) | 16 | 128 | 2 | under 1 ms | under 1 ms |
    | 4 | 128 | 4,096 | 2 | 79 ms | 2 s |
    | 2 | 120 | 2,048 | 119 | 35 ms | 15 s |
    | 4 | 128 | 4,096 | 127 | 76 ms | 72 s |

15. **A `Drive` of your own can't wait, and README.md doesn't say so.** One that calls `read_at` or
    `sync` on an `io.File` doesn't compile. A file does work through the port `system.Disk`.
