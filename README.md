# shingle

This package lets a mapmaker overwrite survey tiles in any order on a simulated *shingled disk*.
Such a disk is made of 512-byte *sectors*, which lie along *tracks*, and most of its tracks are
grouped in *bands*. A band's tracks overlap, so writing one ruins the next few. Only a small
*unshingled region* can be written freely.

A `Store` hides that. It offers numbered *blocks* of one size, each of which holds a *tile*, and a
read returns the latest write. A *revision* replaces many blocks together. The power may fail at any
moment: a write or a revision that has returned survives, and one that was cut short leaves its
blocks all old or all new.

Each *update* of a block goes first to a *slot* of a *log* in the unshingled region. When the log
runs short of free slots, the store *rewrites* one band with all of its pending updates. Rewrites
are the costly part, so it tries to make few.

## An example

Make a program with `stet new survey tool empty`. In its folder, run `stet add DIR local/shingle`,
where DIR is this package's folder, and put this in src/main.stet. It uses the *standard disk*,
`quarter_gigabyte`, which has room for 61,184 blocks of 4 KiB.

```stet
import local/shingle { Store, Update }
import local/shingle/drive { Drive, PowerLost, quarter_gigabyte }
import local/shingle/simulator { SimulatedDisk }

fn tile(byte: u8) -> List<u8> { List.filled(4096, byte) }

fn patch(byte: u8) -> List<Update> {
  [7, 8, 300].map(block => Update { block, contents: tile(byte) })
}

fn show(store: Store) {
  bytes = [7, 8, 300].map(block => Int(store.read(block)[0]))
  Console.print("Blocks 7, 8 and 300 are filled with {bytes}.")
}

fn main() {
  var disk = SimulatedDisk(quarter_gigabyte)
  with Drive = edit disk {
    var store = Store.format()
    store.write(7, tile(1))
    show(store)
  }

  disk.cut_power_after(15)  // This falls in the revision's second block.
  with Drive = edit disk {
    var store = Store.open()
    store.revise(patch(2)) catch PowerLost(e) { Console.print("The revision failed: {e}.") }
  }

  disk.restore_power()
  with Drive = edit disk {
    var store = Store.open()
    show(store)
    store.revise(patch(2))
    show(store)
  }
}
```

`stet run src/main.stet` then prints:

```
Blocks 7, 8 and 300 are filled with [1, 0, 0].
The revision failed: the disk has lost power.
Blocks 7, 8 and 300 are filled with [1, 0, 0].
Blocks 7, 8 and 300 are filled with [2, 2, 2].
```

The store reaches its disk through the port `Drive`, so its calls go inside a `with Drive` block.
For a longer example, run `stet run demo/main.stet` in this folder.

## The calls

| Call | What it does |
|-|-|
| `Store.format(block_size = 4096)` | It erases the disk, so that every block reads as zeros. It fails with `Misfit` unless a block is whole sectors, fits in a band and leaves room for a log. |
| `Store.open()` | It opens a formatted disk, and recovers from any power cut. |
| `read(block)`, `read_into(block, edit buffer)` | They read a block. Blocks are numbered from 0. |
| `write(block, contents)` | It replaces a block. The update is durable once this returns. |
| `revise(updates)` | It replaces all of these blocks or none, and is durable once it returns. They come in any order, and a block's last entry wins. |
| `revision_limit()` | It gives the most blocks that a revision may hold, counting a repeated one once. |
| `blocks()`, `block_size()`, `rewrites` | They give the store's size, and how many bands this Store has rewritten. |
| `disk.cut_power_after(sectors, tear)` | It plans a cut on a `SimulatedDisk`. The *tear* is what that leaves in the sector being written: `:noise`, or with `:prefix(n)`, n new bytes and then the old ones. |

Writes and revisions mix freely, and there's nothing to flush or close.

A call fails with `PowerLost` if the power does. It's *refused*, and changes nothing, if it has a
block number that's out of range (`:no_such_block`), contents that aren't exactly one block
(`:wrong_size`) or more blocks than a revision may hold (`:too_many_blocks`). Those are cases of the
failure `Refusal`, as are the two below.

A disk belongs to the Store that last opened or formatted it, and every earlier one refuses reads,
writes and revisions as `:out_of_date`, for good. That goes for a viewer too: opening a disk just to
read it takes it over.

### After a power cut

A Store is *interrupted* once its write or revision fails with `PowerLost`. When the power is back
it can still read, as much as you like, and that writes nothing to the disk.

- **Each block reads as it did before the interrupted call, with one exception.** A cut in a call's
  very last sector can *land* it, which means that all of its blocks read as new. Either way, you
  see what the next opening will find.
- A read gets the usual refusals, including `:out_of_date`. While the power is off it fails with
  `PowerLost`, and can be tried again.
- Writes and revisions are refused as `:needs_recovery`, ahead of any other refusal. To write again,
  open a new Store.

### Other disks

A disk's shape is its `Geometry`: the size of its unshingled region, its bands and its tracks, and
how many tracks a write overlaps. For another shape, give `SimulatedDisk` your own. Opening fails
with `WrongGeometry` unless the shape is the one that was formatted.

You can also provide the `Drive` port in drive.stet yourself. On such a disk, a cut may leave a
sector as noise, or as any mixture of its old and new bytes.

**A `Drive` of your own can't wait.** One that calls `read_at` or `sync` on an `io.File` doesn't
compile. A real file works all the same through the port `system.Disk`, whose calls block instead,
though Stet marks them as experimental. This program prints 1, once `stet needs src/main.stet --fix`
has allowed it its file:

```stet
import io
import system { Disk }
import local/shingle { Store }
import local/shingle/drive { Drive, Geometry, PowerLost, quarter_gigabyte, sector_size }

type FileDrive { file: io.File }

FileDrive is Drive {
  fn geometry(self) -> Geometry { quarter_gigabyte }

  fn read(self, first: Size, edit bytes: [u8]) {
    :ok(size) = Disk.read_at(@file.handle, first * sector_size, edit bytes) else fail PowerLost {}
    if size != bytes.size { fail PowerLost {} }
  }

  fn write(self, first: Size, bytes: [u8]) {
    :done = Disk.write_at(@file.handle, first * sector_size, bytes) else fail PowerLost {}
    :done = Disk.sync(@file.handle, whole: false) else fail PowerLost {}
  }
}

fn main() {
  file = io.open_to_write("tiles.disk")
  file.resize(quarter_gigabyte.sectors() * sector_size)
  with Drive = FileDrive { file } {
    var store = Store.format()
    store.write(7, List.filled(4096, u8(1)))
    Console.print("{Store.open().read(7)[0]}")
  }
}
```

## Limits and warnings

- **A revision holds at most 3,613 blocks of 4 KiB on the standard disk.** The limit is the number
  of the log's slots, or of blocks if that's less. It's at least 1 on any disk, and never changes. A
  revision within it fits however full the log is.
- **Only a revision keeps several blocks together.** After a cut, anything that's spread over
  several single writes is old or new block by block.
- **Don't use an earlier version of this package on a disk that has had a revision.** It can't undo
  an interrupted one, and would show part of it. A disk from any earlier version takes revisions as
  it is.
- **An *old disk*, which is one that this package's first version formatted, lacks two checks.** An
  opening doesn't make its earlier Stores `:out_of_date`, even if they were interrupted, and opening
  it in another shape doesn't fail with `WrongGeometry`. So use only its latest Store, and keep its
  geometry, or you may get the wrong tiles. It opens with all of its tiles, and only gains the
  checks when it's formatted again, which erases it. The first version doesn't recognize a disk that
  this one has formatted.
- **Use a Store only with its own disk.** Nothing checks that, and on another it can read or
  overwrite the wrong tile.
- **After putting a copy of a disk back, open the disk, and use no Store from before.** Such a Store
  may not be refused, and can read or overwrite the wrong tile.
- **The store doesn't survive damage to the disk, and a damaged disk can look blank.** With sector 0
  overwritten, opening fails with `NotFormatted`, though the tiles are still there. So don't format
  on that failure alone, since that erases them. Damage to the store's other records can make every
  opening fail with `Corrupt`, or give wrong tiles with no error. Blocks have no checksums, so
  damage to a tile goes unnoticed.
- **Calls on one disk have to take turns.** If tasks share a `Drive` of your own, don't let one open
  or format it in the middle of another's call. A revision is one call.

NOTES.md has the finer rules, such as which refusal comes first.

## How it works

shingle.stet has the calls and what's claimed of them, and the files in src/store/ carry them out.

The store keeps its records in *markers*. A marker is one sector with a checksum, written after
whatever it describes, so a step that was cut short has none (src/marker.stet). A sector in a
marker's place that's neither a marker nor zeros is a *torn marker*. src/layout.stet says where on
the disk everything goes.

An update goes into a free slot, followed by a marker with its block and a sequence number. A *map*
in memory says which slot has each block's newest copy, and the slot of the copy that it replaces is
then free (src/store/updates.stet).

When no slot is free, one band is merged with all of its updates (src/store/cleaning.stet). The
result is saved to the *spare*, a band that's kept for this, and only then is the band rewritten
(src/bands.stet). The store chooses the band whose slots are likely to stay free for longest, among
those with at least an average number of updates, or among 256 of them if there are more
(src/policy.stet).

A revision rewrites bands until each of its blocks has a free slot. It then writes a marker which
says that later updates don't count yet, logs its blocks, and lands by erasing that marker. An
opening that finds the marker erases those updates instead (src/store/revisions.stet).

An opening's *recovery* undoes such a revision or finishes a rewrite, and then rebuilds the map
(src/store/opening.stet). It also wipes each torn marker of a slot or the spare, since a second tear
could turn what's left into a marker that counts. It clears one byte first, so that a cut in the
wipe can't do that either (src/disk.stet).

An interrupted Store goes on using its map. If it was rewriting a band, it reads that band's tiles
from the merged copy in its memory. If it was cut in a call's last sector, it reads the markers to
see whether that call's updates count.

The disk's first three sectors are its *header*: a *label* with the block size and the geometry, and
two *owner markers* that count its openings and formats. That count is its *generation*. Before each
read, write or revision, a Store checks that the header is as it left it (src/header.stet).

## Speed

The standard disk is 256 MiB. It has 61,184 blocks of 4 KiB in 239 bands, a spare, and a log of
3,613 slots. test/full_size.stet makes 300,000 updates of each kind on it:

| Kind | Updates for each rewrite | Time |
|-|-:|-:|
| In bursts of 500, within 400 blocks | 289 | 0.5 s |
| In bursts of 50, within 100 blocks | 79 | 0.8 s |
| All within 5,000 blocks | 787 | 0.4 s |
| Scattered over the whole disk | 32 | 1.2 s |

test/full_revisions.stet writes 750 patches of 20 by 20 tiles. As revisions they take 0.8 s, with 48
updates for each rewrite. Tile by tile they take 0.75 s, with 50.

test/odd_shapes.stet times other shapes. With 53,248 bands of one block, 300,000 clustered updates
take 0.8 s. With bands of 256 MiB and an overlap of 127 tracks, an opening that finishes a rewrite
takes 50 ms. It copies as many tracks at a time as a write overlaps, and holds those in memory.

bench/season.stet runs five seasons of mixed work, each with 300,000 updates and ten power cuts. On
a four-core Xeon that takes 260 MiB and 3.5 s, or up to twice as long when its host is busy.
Nearly all of the time goes on copying bytes from and to the simulated disk, so the simulator shares
transfers of 256 KiB or more among the cores. With `STET_CORES=1` it takes about 9 s.
Checking the header adds 0.1 to 0.3 µs to a call, which is a few percent of that benchmark. A read
alone took 0.6 µs without it, or 0.07 µs from the processor's cache.
These times are for `stet build`. A development build, as from `stet run`, is several times slower.

## What's proved

`stet prove --thorough` proves the rules below. They hold for a disk of any shape, wherever the
power is cut, and whether the cut leaves noise or any mixture of a sector's old and new bytes.
src/image.stet says what a disk *holds* for each block, going by its bytes alone. It also says which
disks are *sound*, which means fit to be recovered by an opening.

These hold of reads, writes and revisions, so long as the disk was sound and nothing else has
written to it since the Store formatted or opened it:

- A read returns what the disk holds for that block, and writes nothing. That goes for an
  interrupted Store too.
- A write that returns leaves its block new, and one that's cut leaves it wholly old or wholly new.
  No other block changes, even if a band was being rewritten.
- A revision that returns gives each of its blocks its last contents, and changes no other. One
  that's cut does all of that, or changes no block at all.
- A write or a revision that's cut before its last sector changes no block.
- The disk stays sound, and a Store's own calls never put it out of date.

These say when a read, a write or a revision is refused or fails:

- A call is refused exactly when a block number or a size is wrong, a revision has more different
  blocks than `revision_limit()`, an interrupted Store is asked to write or revise, or the Store
  finds that the disk's header isn't as it left it.
- A call that isn't refused fails exactly when the disk does.
- A call that's refused writes nothing, and nor does an empty revision.
- An interrupted Store never writes again, and its count of `rewrites` stays as it is.

These hold of formats and openings:

- A format that finishes leaves a sound disk, whose blocks are all zeros.
- A format fails only if the disk fails or can't hold such a store. A `Misfit` writes nothing.
- An opening's recovery accepts any sound disk, and changes no block, even if it's cut too.
- A format records the disk's geometry. Opening fails with `WrongGeometry` exactly when another one
  is recorded, and then writes nothing.
- A format that finishes raises the disk's generation, and so does opening a sound disk, unless it's
  an old one. Neither ever lowers it, and no two generations have the same header. That's how an
  earlier Store can tell that it's out of date.
- A format that's cut erases no tile without changing the header too.

These hold of the steps inside, as "How it works" describes them:

- Every area of the layout is on the disk, and writing one can't ruin another.
- A single write fills a slot, then writes that slot's marker, and only then tells the map of it.
- A rewrite erases the spare's marker, and then writes the spare, its marker, the band and the
  band's marker, in that order. It stops at the first that fails. All of the band's slots are freed,
  but only after that.
- Recovery copies all of the spare, in order, to the band that it names, and marks the band last.
- A write costs at most one rewrite, and none while a slot is free. The band that it rewrites has at
  least an average share of the pending updates.
- Choosing that band compares 256 bands at most, however many there are.
- A Store that can write has no torn marker in a slot or the spare. Wiping one never makes it a
  marker, however that's cut.
- A revision only rewrites a band while fewer slots are free than it has blocks.
- A marker decodes to what was encoded. Its checksum, which skips the zeros, equals the plain
  version of the XXH64 hash in src/xxh64.stet for every sector.
- The simulator stores what's written, and reads what's stored. A write, cut or not, harms at most
  its own sectors and the rest of their band.

### Where the proofs stop

- **They assume that the disk keeps the rules in src/assumptions.stet.** Reads give what's there,
  and a write harms no more than the simulator's does. A cut leaves noise, or a mixture of the
  sector's old and new bytes. Neither noise nor a mixture of two whole sectors, each a marker or
  zeros, passes a marker's 64-bit checksum by chance. Nothing checks these as the store runs.
- **No proof follows a disk from one Store to the next.** Each is about one call. So it's only
  tested that the next opening finds the same tiles and geometry, and that the earlier Store is
  refused from then on. The rules for formats and openings are proved of `Store.erase` and
  `Store.recover`, which do their work. `format` and `open` are proved to return the Store that
  those leave.
- **Most say nothing of a call that panics or never ends.** That none does is only tested, and so
  is that a revision within the limit always finds room.

## What's only tested

`stet test --thorough --scripts` runs the tests, and the full-size scripts in test/.

Whole histories of writes, revisions, cuts and openings are compared with a plain list of blocks
(tests/survey.tests). On a small disk, the tests cut the power at every sector of a workload and
again at every sector of its recovery, with four kinds of tear, and check every block. They also try
disks of random shapes, and the standard one, and many Stores that take turns among openings,
formats and cuts. Others tear sectors into any mixture, hundreds of times in a row. These are only
tested too:

- How many blocks and slots a disk has room for, and so how large a revision may be.
- Which tiles an interrupted format leaves, and that an earlier Store which carries on after a cut
  opening or format is still right.
- Which tears of a call's last sector land it, and that the next opening finds what an interrupted
  Store has read.
- Which reason a refusal gives, even when only one applies.
- That `rewrites` is the right count.
- That an old disk's layout is the one that the first version wrote, and that a disk from an
  earlier version takes revisions.
- That a band's lost marker is reported as `Corrupt` or costs no tile, and that a marker which names
  what can't be there is reported, unless it's in an owner marker's place. Other damage can go
  unnoticed, as the warnings above say.
- That the plain XXH64 agrees with the xxh library's, whose inner steps a proof can't name.
- What the simulator ruins and how it tears, against a version that writes a sector at a time, and
  that a mixture of two markers keeps the rule above.
- The updates for each rewrite in the table above, to within a tenth, and that patches get at least
  40.
- That an opening reads, writes and ruins at most twice as many sectors as the write whose rewrite
  it finishes, on a disk with a small log.
- That on the odd shapes an opening takes at most two seconds, and the updates at most ten, or four
  times the standard disk's time. The other times are only measured.

Two rules are checked as the program runs, which panics if one is broken. A `Geometry` has no zero
counts and at most 2^56 bytes, and a direct call of the simulator's `Drive` is for whole sectors
that are on the disk.
