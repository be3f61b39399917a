// The file of pages, and the order of writes that makes a commit all or nothing.
//
// A commit first syncs the file's folder, so that its name is durable. It then rewrites each copy
// of the header that an earlier run may have left in doubt, and mends one that's unreadable, as
// recovery.stet decides. After that it writes its new pages, then the spare copy and then the main
// copy, and syncs after each of the three.
//
// No commit writes over a page that either copy leads to. A reader uses the main copy. If that's
// torn or damaged, the spare has a commit in full, and no earlier one than the last that was
// acknowledged.
import file_details
import io
import ./header { Fanout, Header, History, Keep, header_pages }
import ./image { Image, header_of, is_archive, page_at, was_read }
import ./page { Link, Page, PageNumber, page_size }
import ./recovery { Rewrite, main_copy, spare_copy }
import ./safety

pub type Damage = not_a_timeline | no_header | cut_short | at_page(number: Int, fault: Fault)

pub table Fault | message: LogLine {
  outside       | "is linked to, but isn't one of the file's pages"
  checksum      | "doesn't match its checksum"
  malformed     | "isn't a valid page"
  misplaced     | "isn't the kind of page that belongs there"
  overfull      | "has too many entries"
  wrong_total   | "doesn't have the number of samples that's recorded for it"
  wrong_count   | "doesn't have the number of steps that's recorded for it"
  underfull     | "has too few entries"
  used_twice    | "is used twice"
  not_held      | "is needed for a step, but isn't kept for it"
  lost          | "is neither in the tree nor free"
}

pub Damage is Shown {
  fn text(self) -> LogLine {
    match self {
      :not_a_timeline => "the file isn't a timeline that this version can read"
      :no_header => "the file is damaged: neither copy of its header can be read"
      :cut_short => "the file is damaged: it's shorter than its header says"
      :at_page(number, fault) => "the file is damaged: page {number} {fault.message}"
    }
  }
}

// A commit failed as it wrote its header, so the file may hold either version.
pub data InDoubt { cause: io.Error }

pub data NewPage { number: PageNumber, bytes: List<u8> }

// An open file, which is locked until this is dropped.
pub type Store {
  path: Path,
  file: io.File,
  pub readonly header: Header,
  rewrites: List<Rewrite>,  // what a commit has to write to the header's copies first
  pub readonly has_unreadable_copy: Bool,
  pub readonly pages_read: Int,
}
  claim recovery.keeps_timeline(@rewrites, @header)

// Makes a file with an empty timeline. It appears whole, and never replaces another.
pub fn create(path: Path, fanout: Fanout, keep: Keep = header.default_keep) {
  claim before io.save_new(_, bytes) {
    every image: Image {
      if image == bytes {
        header_of(image) is some(saved) and saved.root is none and safety.is_intact(image, saved)
      }
    }
  }

  empty = Header { fanout, history: History { keep } }
  proof safety.empty_is_intact(empty)
  bytes = header.encode(empty)
  io.save_new(path, bytes + bytes)
}

// The file may be shorter than its header says. Then reading a page that it lacks fails.
pub fn open_to_read(path: Path) -> Store {
  file = io.open(path)
  file.lock(shared: true)
  read_header(path, file)
}

pub fn open_to_edit(path: Path) -> Store {
  // A file that's shorter than its header says is never opened for an edit.
  claim if succeeds {
    any io.File.size(_) returned size { size >= result.header.page_count * page_size }
  }

  file = io.open_to_write(path, create: false)
  file.lock()
  opened = read_header(path, file)
  opened.check_size()
  opened
}

// Reads both copies of the header, and works out what they need before the next commit.
fn read_header(path: Path, take file: io.File) -> Store {
  claim every image: Image {
    if succeeds and was_read(image) { header_of(image) == result.header and not is_archive(image) }
  }

  (first, second) = (read_copy(file, main_copy), read_copy(file, spare_copy))
  (main, spare) = (first.header(), second.header())

  // Either copy is enough. Without one, the two together say why the file can't be opened.
  current = (main else spare) else match (first, second) {
    (_, :read_error(cause)) | (:read_error(cause), _) => fail cause
    (_, :past_end) => fail Damage.not_a_timeline
    (:garbled, _) | (_, :garbled) => fail Damage.no_header
    else => fail Damage.not_a_timeline
  }

  // Even an empty timeline has room for both.
  if file.size() < header_pages * page_size { fail Damage.not_a_timeline }
  if main is none and has_third_header(file) { fail Damage.not_a_timeline }

  Store {
    path,
    file,
    header: current,
    rewrites: recovery.plan(current, main, spare),
    has_unreadable_copy: main is none or spare is none,
    pages_read: if main is none { header_pages + 1 } else { header_pages },
  }
}

// What was found in the place of one copy of the header.
type Reading =
  | sound(Header)
  | garbled  // It begins as a header does, but is torn or damaged.
  | unrecognized
  | past_end  // The file ends first.
  | read_error(io.Error)

fn Reading.header(self) -> Header? {
  if self is :sound(found) { found } else { none }
}

fn read_copy(file: io.File, place: PageNumber) -> Reading {
  read = file.read_exact(place * page_size, page_size) catch cause { return :read_error(cause) }
  bytes = read else return :past_end
  if header.decode(bytes) is some(found) { return :sound(found) }
  if header.is_recognized(bytes) { :garbled } else { :unrecognized }
}

// Whether the page after the two copies holds a header, which it never does in a real timeline. It
// does in an archive that has a timeline one page in, whose main copy would pass for the spare.
fn has_third_header(file: io.File) -> Bool {
  bytes = file.read_exact(header_pages * page_size, page_size) else return false
  header.decode(bytes) is not none
}

// Fails if the file is shorter than its header says.
pub fn Store.check_size(self) {
  if @file.size() < @header.page_count * page_size { fail Damage.cut_short }
}

// Fails unless the number is of one of the pages after the headers.
pub fn Store.check_number(self, number: PageNumber) {
  if not (header_pages <= number < @header.page_count) { fail Damage.at_page(number, :outside) }
}

pub fn Store.read(edit self, link: Link) -> Page {
  claim if succeeds {
    @pages_read == old @pages_read + io.File.read_exact.calls.size
  }

  claim every image: Image {
    if succeeds and was_read(image) { page_at(image, link) == result }
  }

  @check_number(link.page)
  bytes = @file.read_exact(link.page * page_size, page_size) else fail Damage.cut_short
  @pages_read += 1
  if page.checksum(bytes) != link.checksum { fail Damage.at_page(link.page, :checksum) }
  page.decode(bytes) else fail Damage.at_page(link.page, :malformed)
}

// Makes `next` the file's header, durably, with the file's own count of mends, and returns the
// number of pages written. The current header mustn't lead to any of `pages`. After any failure but
// InDoubt, neither copy has `next`.
pub fn Store.commit(take self, pages: [NewPage], next: Header) -> Int {
  // Recovery tells the two copies apart by comparing them, so no two commits may have equal
  // headers.
  require next.edits > @header.edits

  spec rewrites = old @rewrites
  spec committed = Header { ..next, mends: recovery.mends_after(rewrites) }

  // It writes nothing but the new pages, each in its own place, and the two copies of the header.
  // Until the pages have been synced, those only get the saved header. The main copy only gets the
  // new one once the spare has it.
  claim before io.File.write_at(_, at, bytes) {
    (any new in pages { at == new.number * page_size and bytes == new.bytes })
      or (any write in rewrites {
        at == write.place * page_size and bytes == header.encode(write.contents)
      })
      or (bytes == header.encode(committed)
        and Store.write_pages(pages: pages) returned _
        and (at == spare_copy * page_size
          or (at == main_copy * page_size
            and write_header(place: spare_copy, contents: committed) returned _)))
  }

  // So with this, a failure that isn't reported as InDoubt offered no new header to the disk.
  claim if fails io.Error(_) { Store.write_pages never returned _ }

  // Only a failure after the pages were synced is in doubt.
  claim if fails InDoubt(_) { Store.write_pages(pages: pages) returned _ }

  // Each copy that may not have the saved header durably gets it before any page is reused or
  // trimmed.
  claim before Store.write_pages(_, _) { are_written(rewrites) }
  claim before io.File.resize(_, _) { are_written(rewrites) }

  // Whatever has happened to the file, its folder is synced before any edit is written.
  claim before io.File.write_at(_, _, _) { io.sync_parent returned _ }

  // It only trims what's past the saved header's pages, and does so before it writes any.
  claim before io.File.resize(_, size) {
    size == old @header.page_count * page_size and Store.write_pages never called
  }

  claim if succeeds {
    write_header(place: spare_copy, contents: committed) returned _
  }

  claim if succeeds {
    last write_header(_, place, written) returned _ and place == main_copy and written == committed
  }

  claim if succeeds { result == io.File.write_at.calls.size }

  @recover()
  @write_pages(pages)
  contents = Header { ..next, mends: recovery.mends_after(@rewrites) }
  {
    write_header(@file, spare_copy, contents)
    write_header(@file, main_copy, contents)
  } catch cause {
    fail InDoubt { cause }
  }

  @rewrites.size + pages.size + header_pages
}

spec fn are_written(rewrites: [Rewrite]) -> Bool {
  every write in rewrites {
    write_header(place: write.place, contents: write.contents) returned _
  }
}

// Settles what an earlier run may have left undone.
fn Store.recover(self) {
  claim if succeeds {
    are_written(@rewrites) and io.File.write_at.calls.size == @rewrites.size
  }

  // An edit only lasts as long as the file's name. `create` may have been killed before that was
  // durable, and a copy or a move doesn't make it so.
  io.sync_parent(file_details.resolve_link(@path))

  for write in @rewrites { write_header(@file, write.place, write.contents) }

  // A block that was added by a commit whose sync failed can't be trusted, even if it's rewritten.
  size = @header.page_count * page_size
  if @file.size() > size { @file.resize(size) }
}

fn Store.write_pages(self, pages: [NewPage]) {
  claim if succeeds { io.File.write_at.calls.size == pages.size }
  claim if succeeds {
    every new in pages {
      io.File.write_at(at: new.number * page_size, data: new.bytes) returned _
    }
  }

  claim if succeeds {
    after io.File.write_at(_, _, _) returned _ { io.File.sync returned _ }
  }

  for new in pages { @file.write_at(new.number * page_size, new.bytes) }
  @file.sync()
}

fn write_header(file: io.File, place: PageNumber, contents: Header) {
  claim if succeeds {
    io.File.write_at(at: place * page_size, data: header.encode(contents)) returned _
  }

  claim if succeeds {
    after io.File.write_at(_, _, _) returned _ { io.File.sync returned _ }
  }

  file.write_at(place * page_size, header.encode(contents))
  file.sync()
}
