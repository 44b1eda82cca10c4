// How a repair reads the files that it searches: up to a bad sector, and no more than once.
import file_details
import system { Disk, FakeDisk, FakeStdout, OpenFile }
import unix { FakeProcess }
import ./backups
import ./helpers { here }
import ./main as program

with Fs, Disk, FileInfo, FileControl = FakeDisk.new(),
  Process = FakeProcess.new(),
  Env = helpers.repair_arguments(),
  Stdout, Console = FakeStdout.new()

// One file can't be read at this offset.
type BadSector { inode: Int, offset: Int }

fn BadSector.is_hit(self, file: OpenFile, at: Int, count: Int) -> Bool {
  at <= @offset < at + count and Disk.stat_file(file) is :ok(stat) and stat.inode == @inode
}

BadSector is Disk {
  forward open,
    open_like,
    open_to_change,
    open_above,
    save_target,
    draft,
    draft_in_turn,
    draft_like,
    create_to_replace,
    publish,
    copy_range,
    write_at,
    sync,
    sync_yielding,
    resize,
    reserve,
    truncate_and_reopen,
    size,
    stat_file,
    lock,
    is_locked,
    sync_parent,
    unlink,
    keep_open,
    free_space,
    close,
    real_path

  fn read_at(self, file: OpenFile, at: Int, edit into: [u8]) -> Disk.read_at {
    if @is_hit(file, at, into.size) { return :failed(:other) }
    Disk.read_at(file, at, edit into)
  }

  fn read_at_yielding(self, file: OpenFile, at: Int, edit into: [u8]) -> Disk.read_at_yielding {
    if @is_hit(file, at, into.size) { return :failed(:other) }
    Disk.read_at_yielding(file, at, edit into)
  }
}

// Loses files of these sizes, which were all beginnings of the one that's left, at stick/book.
fn lose_beginnings(sizes: [Size]) {
  book = List.filled_by(300_000, i => u8(i % 251))
  here().make_folders("novel")
  Fs.write_file("stick/book", book)
  for size in sizes { Fs.write_file("backups/d1/{size}", book[..size]) }
  _ = backups.record(here().subfolder("backups"), "d1")
  for size in sizes { here().remove("backups/d1/{size}") }
}

fn bad_sector_in_book(offset: Int) -> BadSector {
  BadSector { inode: here().open("stick/book").stat().inode, offset }
}

test "a bad sector in a spare doesn't hide the text before it" {
  lose_beginnings([5, 250_000])
  with Disk = bad_sector_in_book(200_000) { expect program.main() == 1 }
  expect Stdout.out.utf8_lossy().lines().last() == "d1: can't be repaired: 250000"
}

type Offset = Int where 0 <= it < 300_000
type Offsets = List<Offset> where it.size <= 4

test "every beginning that can be read is restored" (others: Offsets, bad: Offset) {
  sizes: List<Size> = Set.of((others + [bad]).map(size => Size(size))).keys()
  lose_beginnings(sizes)
  with Disk = bad_sector_in_book(bad) { _ = program.main() }
  for size in sizes { expect here().exists("backups/d1/{size}") == (size <= bad) }
}

// Runs a repair that can't find a lost file, and counts its reads.
fn reads_in_vain() -> Int {
  before = Disk.read_at.calls.size + Disk.read_at_yielding.calls.size
  expect program.main() == 1
  Disk.read_at.calls.size + Disk.read_at_yielding.calls.size - before
}

test "a spare that's a copy of the backups isn't read once for each date" {
  lose_beginnings([250_000])
  here().open_to_write("stick/book").write_at(0, "edit")
  reads = reads_in_vain()
  for date in 0..30 {
    file_details.make_hard_link_in(here(), "stick/book", "stick/{date}")
  }

  expect reads_in_vain() == reads
}

table Root | path: Str {
  snapshot | "backups/d2"
  work     | "novel"
  spare    | "stick"
}

test "more names for a file cost no more reading, wherever they are" {
  (home, linked) = (each(Root.all), each(Root.all))
  lose_beginnings([each(250_000, 300_000)])
  here().open_to_write("stick/book").write_at(0, "edit")
  here().make_folders("backups/d2")
  here().rename("stick/book", "{home.path}/text")

  reads = reads_in_vain()
  for number in 0..3 {
    file_details.make_hard_link_in(here(), "{home.path}/text", "{linked.path}/{number}")
  }

  expect reads_in_vain() == reads
}
