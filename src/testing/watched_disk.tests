// The one wrapper of the disk for tests. It notes what the engine asks for, so that the engine's
// own counters play no part, and it can fail some reads and a sync.
import system { OpenFile }
import ../draft { PagesTouched }
import ../page { page_size }

pub type Call = read(at: Int, size: Size) | write(at: Int, bytes: List<u8>) | sync(is_file: Bool)

pub data WatchedDisk {
  bad_pages: List<Int> = [],  // Each read of these fails.
  failing_sync: Int? = none,  // Syncs are counted from 1, and a folder's counts too.
  calls: List<Call> = [],     // These include the ones that failed.
}

pub WatchedDisk is Disk {
  fn read_at(edit self, file: OpenFile, at: Int, edit into: [u8]) -> Disk.read_at {
    @calls.push(:read(at, into.size))
    if @bad_pages.has(at / page_size) { :failed(:other) } else { Disk.read_at(file, at, edit into) }
  }

  fn write_at(edit self, file: OpenFile, at: Int, bytes: [u8]) -> Disk.write_at {
    @calls.push(:write(at, bytes))
    Disk.write_at(file, at, bytes)
  }

  fn sync_yielding(edit self, file: OpenFile, whole: Bool) -> Disk.sync_yielding {
    @calls.push(:sync(Disk.stat_file(file) is :ok(stat) and stat.kind is :file))
    if @failing_sync == @syncs() { :failed(:other) } else { Disk.sync_yielding(file, whole) }
  }

  forward open, open_like, open_to_change, open_above, save_target, draft, draft_in_turn, draft_like
  forward create_to_replace, publish, copy_range, read_at_yielding, sync, resize
  forward reserve, truncate_and_reopen, size, stat_file, lock, is_locked, sync_parent, unlink
  forward keep_open, free_space, close, real_path
}

pub fn WatchedDisk.syncs(self) -> Int { @calls.count(call => call is :sync(_)) }

// The number of each page that a read asked for.
pub fn WatchedDisk.pages_asked(self) -> List<Int> {
  @calls.filter_map(call => if call is :read(at, _) { some(at / page_size) } else { none })
}

pub fn WatchedDisk.pages_touched(self) -> PagesTouched {
  var pages = PagesTouched { read: 0, written: 0 }
  for call in @calls {
    match call {
      :read(_, size) => pages.read += size.ceil_div(page_size)
      :write(_, bytes) => pages.written += bytes.size.ceil_div(page_size)
      :sync(_) => {}
    }
  }

  pages
}
