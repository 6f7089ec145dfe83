// Many Stores take turns on one disk, among openings, formats and power cuts. They're compared with
// a plain list of the versions that each block may have.

import random
import ../drive { Drive, PowerLost }
import ../shingle { NotFormatted, Refusal, Store, Update }
import ../simulator { SimulatedDisk }
import ../src/fixtures { every_sector, random_tear, tile, tiny }

// A Store is in doubt after an opening or a format was cut short, and may refuse or carry on.
type Standing = owner | in_doubt | replaced
type User { store: Store, standing: Standing, was_interrupted: Bool = false }

type History {
  disk: SimulatedDisk,
  rng: random.Rng,
  users: List<User> = [],
  block_size: Size = 0,
  versions: List<List<Int>> = [],  // A block has two if its write was interrupted.
  last_version: Int = 0,

  // The block size of a format that was cut short, while it isn't known what that left.
  half_formatted: Size? = none,
}

fn History.erase(edit self, block_size: Size) {
  blocks = (tiny.bands - 1) * (tiny.band_sectors() / (block_size / 512))
  (@block_size, @versions, @half_formatted) = (block_size, List.filled(blocks, [0]), none)
}

fn History.admit(edit self, take store: Store) {
  for edit user in @users { user.standing = :replaced }
  @users.push(User { store, standing: :owner })
}

fn History.cast_doubt(edit self) {
  for edit user in @users {
    if user.standing is :owner { user.standing = :in_doubt }
  }
}

fn History.format(edit self) {
  block_size = @rng.between(1, 3) * 512
  before = @every_sector()
  store = with Drive = edit @disk { Store.format(block_size) } catch PowerLost(_) {
    @disk.restore_power()
    @cast_doubt()
    if @every_sector() != before { @half_formatted = block_size }
    return
  }

  @erase(block_size)
  @admit(store)
}

fn History.every_sector(edit self) -> List<u8> {
  with Drive = edit @disk { every_sector() }
}

fn History.open(edit self) {
  store = with Drive = edit @disk { Store.open() } catch e {
    if e is PowerLost(_) {
      @cast_doubt()
    } else {
      expect e is NotFormatted(_) and @half_formatted is not none
    }

    return
  }

  if @half_formatted is some(block_size) { @erase(block_size) }
  @admit(store)
  for block in 0..@versions.size { @read(@users.size - 1, block) }
}

fn History.read(edit self, user: Size, block: Size) {
  found = with Drive = edit @disk { @users[user].store.read(block) } catch Refusal(reason) {
    return @expect_out_of_date(user, reason)
  }

  @expect_served(user)
  @versions[block].retain(version => found == tile(version, @block_size))
  expect @versions[block].size == 1
}

fn History.write(edit self, user: Size, block: Size) {
  @last_version += 1
  written = @disk.sectors_written
  contents = tile(@last_version, @users[user].store.block_size())
  is_revision = @rng.chance(0.3)
  edit store = @users[user].store
  with Drive = edit @disk {
    if is_revision {
      store.revise([Update { block, contents }])
    } else {
      store.write(block, contents)
    }
  } catch e {
    if e is Refusal(reason) {
      expect @disk.sectors_written == written
      if not @users[user].was_interrupted { return @expect_out_of_date(user, reason) }
      expect reason == :needs_recovery
      return
    }

    @expect_served(user)
    expect not @users[user].was_interrupted
    @users[user].was_interrupted = true
    @versions[block].push(@last_version)
    return
  }

  @expect_served(user)
  expect not @users[user].was_interrupted
  @versions[block] = [@last_version]
}

fn History.expect_served(self, user: Size) {
  expect @users[user].standing is :owner | :in_doubt
  expect @half_formatted is none
}

fn History.expect_out_of_date(self, user: Size, reason: Refusal) {
  expect @users[user].standing is not :owner
  expect reason == :out_of_date
}

fn History.step(edit self) {
  user = if @rng.chance(0.6) { @users.size - 1 } else { @rng.below(@users.size) }
  block = @rng.below(@users[user].store.blocks())
  action = @rng.below(20)
  if @rng.chance(if action < 6 { 0.5 } else { 0.1 }) {
    @disk.cut_power_after(@rng.below(if @rng.chance(0.5) { 3 } else { 45 }), random_tear(edit @rng))
  }

  match action {
    0..=1 => @format()
    2..=5 => @open()
    6..=9 => @read(user, block)
    else => @write(user, block)
  }

  @disk.restore_power()
}

test "no Store gives a stale or wrong tile, or loses an acknowledged write" (seed: u64) {
  var history = History { disk: SimulatedDisk(tiny), rng: random.new(seed) }
  history.format()
  for _ in 0..150 { history.step() }
  history.open()
}
