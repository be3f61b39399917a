// These tests are about which files open, what can be read from them, and keeping a file's name.
// Those of a commit that meets a failure or damage in the header are in recovery.tests.
import file_details
import system { FakeDisk }
import ./clips { Clip }
import ./header
import ./page { Child, Root }
import ./testing/file_bytes { after_headers, garble, page_in }

with Fs, Disk, FileInfo, FileControl = FakeDisk.new()

// Commits a timeline of one clip, whose recording is the number of the edit. It takes turns between
// two pages, so each commit writes over the version before last.
pub fn commit_next() {
  store = open_to_edit("t")
  edits = store.header.edits + 1
  number = header_pages + (edits - 1) % 2
  bytes = page.encode(:leaf(List.filled(170, Clip { recording: edits, start: 0, length: 1 })))
  child = Child { link: Link { page: number, checksum: page.checksum(bytes) }, samples: 170 }
  page_count = max(store.header.page_count, number + 1)
  next = Header { fanout: 170, edits, page_count, root: Root { height: 0, child } }
  _ = store.commit([NewPage { number, bytes }], next)
}

// Returns the number of edits that the file has, having checked that it has the last one's page.
pub fn saved_edits() -> Int {
  var store = open_to_read("t")
  root = store.header.root else return 0
  leaf = store.read(root.child.link)
  expect leaf is :leaf(rows) and rows[0].recording == store.header.edits
  store.header.edits
}

pub fn create_with_edits(count: Int) {
  create("t", 170)
  for _ in 0..count { commit_next() }
}

test "a commit is there after a power cut" {
  create_with_edits(3)
  Disk.restart(0)
  expect saved_edits() == 3
}

test "a changed page, a short file and someone else's file are refused" {
  create_with_edits(1)
  garble(edit Fs.files["t"], 2)
  expect saved_edits() fails Damage.at_page(2, :checksum)

  Fs.files["t"].truncate(3 * page_size - 1)
  expect saved_edits() fails Damage.cut_short

  Fs.files["t"] = List.filled(each(0, 3 * page_size), u8('x'))
  expect commit_next() fails Damage.not_a_timeline
}

test "a file that has lost even a byte of its last page can't be opened for an edit" {
  create_with_edits(2)
  Fs.files["t"].truncate(4 * page_size - 1)
  expect open_to_read("t").check_size() fails Damage.cut_short
  expect open_to_edit("t") fails Damage.cut_short
}

test "a file that's too short for both headers isn't a timeline, even if its first is sound" {
  create_with_edits(0)
  if each(false, true) { garble(edit Fs.files["t"], main_copy) }
  size = each(page_size - 1, page_size, 2 * page_size - 1)
  Fs.files["t"].truncate(size)
  expect open_to_read("t") fails Damage.not_a_timeline
  expect open_to_edit("t") fails Damage.not_a_timeline
}

test "a file is known for a damaged timeline by either copy of its header" {
  create_with_edits(1)
  wiped = each(main_copy, spare_copy)
  garble(edit Fs.files["t"], wiped, at: 0)
  garble(edit Fs.files["t"], 1 - wiped)
  expect saved_edits() fails Damage.no_header
}

test "a link isn't followed to a header, or to what an unfinished commit left past the end" {
  create_with_edits(1)
  leftover = copy after_headers(Fs.files["t"])
  Fs.files["t"].append(leftover)
  number = each(main_copy, spare_copy, 3)
  checksum = page.checksum(page_in(Fs.files["t"], number))
  var store = open_to_read("t")
  expect store.read(Link { page: number, checksum }) fails Damage.at_page(number, :outside)
}

test "bytes that aren't a page are refused, even with the right checksum" {
  create_with_edits(1)
  zeros = page.pack([])
  Fs.files["t"] = Fs.files["t"][..2 * page_size] + zeros
  var store = open_to_read("t")
  expect store.read(Link { page: 2, checksum: page.checksum(zeros) }) fails Damage.at_page(
    2,
    :malformed,
  )
}

test "a first edit through a link is kept, even if `create` didn't make the name durable" {
  io.make_folders("episodes")
  file_details.make_symlink("episodes/t", "t")
  io.sync_parent("t")
  Fs.syncs_before_failure = 1
  expect create("episodes/t", 170) fails io.Error { .. }
  Fs.syncs_before_failure = none

  commit_next()
  Disk.restart(each(0..4))
  expect saved_edits() == 1
}

// The ways for a file to get a name. None of them has to sync it, as `cp`, `mv` and `ln` don't.
table Naming {
  copied
  moved
  moved_over_another
  hard_linked
}

fn give_name(naming: Naming, from: Path, to: Path) {
  match naming {
    :copied => {
      io.create_new(to, replacing: none).add(io.read(from))
      io.sync(to)
    }
    :moved => io.rename(from, to, durable: false)
    :moved_over_another => {
      create(to, 170)
      io.rename(from, to, durable: false)
    }
    :hard_linked => file_details.make_hard_link(from, to)
  }
}

table Route {
  direct
  link
  link_to_link
  linked_folder
}

// Makes `t` lead to a file that needn't exist yet, and returns that file's own path.
fn lay_route(route: Route) -> Path {
  io.make_folders("episodes")
  io.make_folders("links")
  match route {
    :direct => return "t"
    :link => file_details.make_symlink("episodes/e", "t")
    :link_to_link => {
      file_details.make_symlink("../episodes/e", "links/e")
      file_details.make_symlink("links/e", "t")
    }
    :linked_folder => {
      file_details.make_symlink("../episodes", "links/folder")
      file_details.make_symlink("links/folder/e", "t")
    }
  }

  io.sync_all([".", "links"])
  "episodes/e"
}

test "an acknowledged edit is kept, however its file was named and however it's reached" {
  earlier = each(0, 2)
  create_with_edits(earlier)
  io.make_folders("elsewhere")
  io.rename("t", "elsewhere/original")
  give_name(each(Naming.all), "elsewhere/original", lay_route(each(Route.all)))

  commit_next()
  Disk.restart(each(0..4))
  expect saved_edits() == earlier + 1
}
