# shingle

Ordinary block reads and writes on a simulated shingled disk, where writing one track ruins the
next few. A read returns the latest write. The power may fail at any write, even during recovery:
acknowledged updates survive, and an interrupted block is wholly old or wholly new.

## Using it

Add this folder to your program with `stet add DIR local/shingle`.

```stet
import local/shingle { Store }
import local/shingle/drive { Drive, PowerLost, quarter_gigabyte }
import local/shingle/simulator { SimulatedDisk }

fn main() {
  var disk = SimulatedDisk(quarter_gigabyte)
  with Drive = edit disk {
    var store = Store.format()
    store.write(7, List.filled(4096, u8(1)))
  }

  disk.cut_power_after(3)  // The fourth sector from now is torn.
  with Drive = edit disk {
    var store = Store.open()
    store.write(7, List.filled(4096, u8(2))) catch PowerLost(e) { Console.print("{e}") }
  }

  disk.restore_power()
  with Drive = edit disk { Console.print("{Store.open().read(7)[0]}") }  // Prints 1.
}
```

demo/main.stet is a longer example, which `stet run demo/main.stet` builds and runs.

| Call | What it does |
|-|-|
| `Store.format(block_size = 4096)` | Erases the disk. A block is whole 512-byte sectors, up to a band. |
| `Store.open()` | Opens a formatted disk, and recovers from any power cut. |
| `read(block)`, `read_into(block, edit buffer)` | Reads a block. |
| `write(block, contents)` | Replaces a block. The update is durable once this returns. |
| `blocks()`, `block_size()`, `rewrites` | The store's size, and how many bands it has rewritten. |
| `disk.cut_power_after(sectors, tear)` | Plans a cut, and what it leaves in the sector that it hits. |

Use a disk through one Store at a time, and open a new one after `PowerLost`. For another shape of
disk, give `SimulatedDisk` your own `Geometry`, or provide the `Drive` port in drive.stet yourself.

## How it works

An update goes into a free slot of a log in the unshingled region, followed by a checksummed marker
with its block and sequence number. The slot of the copy that it replaces is then free. When none
is free, one band is merged with all of its updates, saved to the spare band, and only then
rewritten (src/bands.stet). That's the band whose slots are likely to stay free for longest, among
those with at least an average number of updates (src/policy.stet).

## Speed

The standard disk is 256 MiB: 61,184 blocks of 4 KiB in 239 bands, a spare, and a log of 3,614
slots. test/full_size.stet makes 300,000 updates of each kind on it:

| Updates | For each rewrite | Time |
|-|-:|-:|
| In bursts of 500, within 400 blocks | 289 | 0.5 s |
| In bursts of 50, within 100 blocks | 79 | 0.8 s |
| All within 5,000 blocks | 781 | 0.4 s |
| Scattered over the whole disk | 32 | 1.2 s |

bench/season.stet runs five seasons of mixed work, each with 300,000 updates and ten power cuts. On
a four-core Xeon that takes 260 MiB and 3.5 s, or up to twice as long when its host is busy.
Nearly all of the time goes on copying bytes from and to the simulated disk, so the simulator shares
transfers of 256 KiB or more among the cores. With `STET_CORES=1` it takes about 9 s.
These times are for `stet build`. A development build, as from `stet run`, is several times slower.

## What's proved

- In the layout, no two blocks, bands or log slots overlap, and the log is all unshingled.
- A rewrite writes the spare, the spare's marker, the band and the band's marker, in that order,
  and stops at the first that fails. Finishing it during recovery is only tested.
- An update's marker is written only after its contents, and a marker decodes to what was encoded.
- The map lists each slot once, as free or as one block's. It keeps the newer of a block's two
  copies, and leaves other blocks' alone. Clearing a band frees all of its slots.
- The band that's chosen for cleaning has at least an average share of the pending updates.
- A write is refused exactly when its block or size is wrong or the Store was interrupted, and then
  it writes nothing. If the disk fails, the write isn't acknowledged.
- The simulator's ways of copying bytes (src/transfer.stet) give exactly what a plain copy does.

## What's only tested

That those parts add up to the promises at the top is tested, against a plain list of blocks. On a
small disk, the tests cut the power at every sector of a workload and again at every sector of its
recovery, with four kinds of tear, and check every block. They also try disks of random shapes, and
the full-size one. The simulator is tested against a version that writes a sector at a time, and a
marker's checksum, which skips its zeros, against the standard XXH64.

Checked at run time, by a panic: a `Geometry` has no zero counts and at most 2^56 bytes, and a
direct call of the simulator's `Drive` is for whole sectors that are on the disk. We assume that
a torn marker never passes its 64-bit checksum by chance.
