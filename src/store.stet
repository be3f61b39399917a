// The file of pages, and the order of writes that makes a commit all or nothing.
//
// No commit writes over a page that the current header leads to. It writes its new pages and the
// spare copy of the header, syncs, and only then writes the main copy, and syncs again. A reader
// uses the main copy. If that's torn, the spare is durable and has the same commit in full.
import file_details
import io
import ./header { Fanout, Header, header_pages }
import ./image { Image, header_of, page_at, was_read }
import ./page { Link, Page, PageNumber, page_size }
import ./safety

const main_copy = 0
const spare_copy = 1

pub type Damage = not_a_timeline | no_header | cut_short | at_page(number: Int, fault: Fault)

pub table Fault | message: LogLine {
  outside       | "is linked to, but isn't one of the file's pages"
  checksum      | "doesn't match its checksum"
  malformed     | "isn't a valid page"
  misplaced     | "isn't the kind of page that belongs there"
  overfull      | "has too many entries"
  wrong_total   | "doesn't have the number of samples that's recorded for it"
  underfull     | "has too few entries"
  used_twice    | "is used twice"
  lost          | "is neither in the tree nor free"
}

pub Damage is Shown {
  fn text(self) -> LogLine {
    match self {
      :not_a_timeline => "the file isn't a timeline that this version can read"
      :no_header => "the file is damaged: neither copy of its header can be read"
      :cut_short => "the file is damaged: it's shorter than its header says"
      :at_page(number, fault) => "the file is damaged: page {number} {fault.message}"
    }
  }
}

// The last step of a commit failed, so the file may hold either version.
pub data InDoubt { cause: io.Error }

pub data NewPage { number: PageNumber, bytes: List<u8> }

// An open file, which is locked until this is dropped.
pub type Store {
  path: Path,
  file: io.File,
  pub readonly header: Header,
  // The main copy may be torn, or only in the system's cache, if the last run died writing it.
  // Once a later commit has begun to replace the spare, that can't be so.
  is_main_suspect: Bool,
  pub readonly pages_read: Int = header_pages,
}

// Makes a file with an empty timeline. It appears whole, and never replaces another.
pub fn create(path: Path, fanout: Fanout) {
  claim before io.save_new(_, bytes) {
    every image: Image {
      if image == bytes {
        header_of(image) is some(saved) and saved.root is none and safety.is_intact(image, saved)
      }
    }
  }

  proof safety.empty_is_intact(Header { fanout })
  bytes = header.encode(Header { fanout })
  io.save_new(path, bytes + bytes)
}

pub fn open_to_read(path: Path) -> Store {
  file = io.open(path)
  file.lock(shared: true)
  read_header(path, file)
}

pub fn open_to_edit(path: Path) -> Store {
  file = io.open_to_write(path, create: false)
  file.lock()
  read_header(path, file)
}

fn read_header(path: Path, take file: io.File) -> Store {
  claim every image: Image {
    if succeeds and was_read(image) { header_of(image) == result.header }
  }

  main_bytes = file.read_exact(main_copy * page_size, page_size) else fail Damage.not_a_timeline
  spare_bytes = file.read_exact(spare_copy * page_size, page_size) else fail Damage.not_a_timeline
  spare = header.decode(spare_bytes)
  current = (header.decode(main_bytes) else spare) else {
    is_ours = header.is_recognized(main_bytes) or header.is_recognized(spare_bytes)
    fail if is_ours { Damage.no_header } else { Damage.not_a_timeline }
  }

  if file.size() < current.page_count * page_size { fail Damage.cut_short }
  Store { path, file, header: current, is_main_suspect: spare == current }
}

// Fails unless the number is of one of the pages after the headers.
pub fn Store.check_number(self, number: PageNumber) {
  if not (header_pages <= number < @header.page_count) { fail Damage.at_page(number, :outside) }
}

pub fn Store.read(edit self, link: Link) -> Page {
  claim if succeeds {
    @pages_read == old @pages_read + io.File.read_exact.calls.size
  }

  claim every image: Image {
    if succeeds and was_read(image) { page_at(image, link) == result }
  }

  @check_number(link.page)
  bytes = @file.read_exact(link.page * page_size, page_size) else fail Damage.cut_short
  @pages_read += 1
  if page.checksum(bytes) != link.checksum { fail Damage.at_page(link.page, :checksum) }
  page.decode(bytes) else fail Damage.at_page(link.page, :malformed)
}

// Makes `next` the file's header, durably, and returns the number of pages written. The current
// header mustn't lead to any of `pages`. After any failure but InDoubt, the timeline is as it was.
pub fn Store.commit(take self, pages: [NewPage], next: Header) -> Int {
  // Recovery tells the two copies apart by comparing them, so no two commits may have equal
  // headers.
  require next.edits > @header.edits

  // The new header takes effect only once the new pages and the spare copy have been synced.
  claim before write_main_copy(_, written) {
    written == old @header or (written == next and Store.stage(pages: pages, next: next) returned _)
  }

  // It writes nothing but the new pages, each in its own place, and the two copies of the header.
  claim before io.File.write_at(_, at, bytes) {
    (any new in pages { at == new.number * page_size and bytes == new.bytes })
      or (at == spare_copy * page_size and bytes == header.encode(next))
      or (at == main_copy * page_size and bytes == header.encode(old @header))
      or (at == main_copy * page_size
        and bytes == header.encode(next)
        and Store.stage(pages: pages, next: next) returned _)
  }

  // If the main copy of the saved header may not be durable, it's made so before any page is
  // reused.
  claim before Store.stage(_, _, _) {
    not old @is_main_suspect or write_main_copy(current: old @header) returned _
  }

  // Whatever has happened to the file, its folder is synced before any edit is written.
  claim before io.File.write_at(_, _, _) { io.sync_parent returned _ }

  // It only trims what's past the saved header's pages, and does so before it writes any.
  claim before io.File.resize(_, size) {
    size == old @header.page_count * page_size and io.File.write_at never called
  }

  claim if succeeds {
    last write_main_copy(_, written) returned _ and written == next
  }

  claim if succeeds { result == io.File.write_at.calls.size }

  // A failure that isn't reported as InDoubt came before the new header was offered to the disk.
  claim if fails io.Error(_) { write_main_copy(current: next) never called }

  repairs = @recover()
  @stage(pages, next)
  write_main_copy(@file, next) catch cause { fail InDoubt { cause } }
  repairs + pages.size + header_pages
}

// Finishes what an earlier run may have left undone, and returns the number of pages written.
fn Store.recover(self) -> Int {
  // An edit only lasts as long as the file's name. `create` may have been killed before that was
  // durable, and a copy or a move doesn't make it so.
  io.sync_parent(file_details.resolve_link(@path))

  // A block that was added by a commit whose sync failed can't be trusted, even if it's rewritten.
  size = @header.page_count * page_size
  if @file.size() > size { @file.resize(size) }

  // The pages that the last commit freed are about to be reused, so a power cut must no longer be
  // able to bring back the header before it. A sync alone wouldn't do, after one that failed.
  if not @is_main_suspect { return 0 }
  write_main_copy(@file, @header)
  1
}

fn Store.stage(self, pages: [NewPage], next: Header) {
  claim if succeeds { io.File.write_at.calls.size == pages.size + 1 }
  claim if succeeds {
    every new in pages {
      io.File.write_at(at: new.number * page_size, data: new.bytes) returned _
    }
  }

  claim if succeeds {
    io.File.write_at(at: spare_copy * page_size, data: header.encode(next)) returned _
  }

  claim if succeeds {
    after io.File.write_at(_, _, _) returned _ { io.File.sync returned _ }
  }

  for new in pages { @file.write_at(new.number * page_size, new.bytes) }
  @file.write_at(spare_copy * page_size, header.encode(next))
  @file.sync()
}

fn write_main_copy(file: io.File, current: Header) {
  claim if succeeds {
    io.File.write_at(at: main_copy * page_size, data: header.encode(current)) returned _
  }

  claim if succeeds {
    after io.File.write_at(_, _, _) returned _ { io.File.sync returned _ }
  }

  file.write_at(main_copy * page_size, header.encode(current))
  file.sync()
}
