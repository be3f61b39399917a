// These tests build files by hand, with valid checksums, as only a bug in the engine could.
import system { FakeDisk }
import ./clips { Clip, Length }
import ./header { Fanout, Header }
import ./page { Child, Height, Link, Page, Root }
import ./store { NewPage }

with Fs, Disk, FileInfo, FileControl = FakeDisk.new()

type Builder { pages: List<NewPage> = [], free_list: Link? = none }

fn Builder.add(edit self, contents: Page) -> Link {
  new = NewPage { number: 2 + @pages.size, bytes: page.encode(contents) }
  @pages.push(new)
  Link { page: new.number, checksum: page.checksum(new.bytes) }
}

// Adds a leaf whose clips have one sample each.
fn Builder.leaf(edit self, count: Length) -> Child {
  clip = Clip { recording: 1, start: 0, length: 1 }
  Child { link: @add(:leaf(List.filled(count, clip))), samples: count }
}

fn Builder.branch(edit self, height: Height, children: List<Child>) -> Child {
  Child { link: @add(:branch(height, children)), samples: children.sum(child => child.samples) }
}

// Adds a root over these children, saves the file and checks it.
fn Builder.check(
  edit self,
  children: List<Child>,
  height: Height = 1,
  fanout: Fanout = 4,
) -> Report {
  root = Root { height, child: @branch(height, children) }
  saved = Header { fanout, edits: 1, page_count: 2 + @pages.size, root, free_list: @free_list }
  store.create("t", fanout)
  _ = store.open_to_edit("t").commit(@pages, saved)
  check("t")
}

test "a sound file is counted" {
  var file = Builder {}
  expect file.check([file.leaf(2), file.leaf(4)])
    == Report { samples: 6, clips: 6, levels: 2, tree_pages: 3 }
}

test "a wrong total is found, even if the totals above it agree with it" {
  var file = Builder {}
  expect file.check([file.leaf(2), Child { ..file.leaf(4), samples: 5 }]) fails Damage.at_page(
    3,
    :wrong_total,
  )
}

test "a leaf that's under half full is found" {
  var file = Builder {}
  expect file.check([file.leaf(2), file.leaf(1)]) fails Damage.at_page(3, :underfull)
}

test "a branch below the root has to be half full" {
  var file = Builder {}
  (fanout, rows) = (each(4, 6, 7), each(1..=4))
  full = file.branch(1, List.filled_by(4, _ => file.leaf(3)))
  other = file.branch(1, List.filled_by(rows, _ => file.leaf(3)))
  if 2 * rows + 1 >= fanout {
    expect file.check([full, other], height: 2, fanout: fanout).levels == 3
  } else {
    expect file.check([full, other], height: 2, fanout: fanout) fails Damage.at_page(
      other.link.page, :underfull,
    )
  }
}

test "a root with one child is found" {
  var file = Builder {}
  expect file.check([file.leaf(2)]) fails Damage.at_page(3, :underfull)
}

test "a taller root with one child is found too" {
  var file = Builder {}
  only = file.branch(1, [file.leaf(2), file.leaf(2)])
  expect file.check([only], height: 2) fails Damage.at_page(5, :underfull)
}

test "a page with two parents is found" {
  var file = Builder {}
  leaf = file.leaf(2)
  expect file.check([leaf, leaf]) fails Damage.at_page(2, :used_twice)
}

test "a link to a header, or past the end, is found" {
  var file = Builder {}
  stray = Child { link: Link { page: each(1, 4), checksum: 0 }, samples: 2 }
  expect file.check([file.leaf(2), stray]) fails Damage.at_page(_, :outside)
}

test "the pages below a branch that was cut count as free" {
  var file = Builder {}
  dropped = file.add(:branch(1, [file.leaf(2), file.leaf(2)]))
  file.free_list = file.add(:free_list([:bundle(dropped)]))
  expect file.check([file.leaf(2), file.leaf(2)]).free_pages == 4
}

test "a page that's both free and in the tree is found" {
  var file = Builder {}
  leaf = file.leaf(2)
  file.free_list = file.add(:free_list([:single(leaf.link.page)]))
  expect file.check([leaf, file.leaf(2)]) fails Damage.at_page(2, :used_twice)
}

test "a free page that's a header, or past the end, is found" {
  var file = Builder {}
  file.free_list = file.add(:free_list([:single(each(0, 1, 6))]))
  expect file.check([file.leaf(2), file.leaf(2)]) fails Damage.at_page(_, :outside)
}

test "a leaf that's listed as a bundle is found" {
  var file = Builder {}
  file.free_list = file.add(:free_list([:bundle(file.leaf(2).link)]))
  expect file.check([file.leaf(2), file.leaf(2)]) fails Damage.at_page(2, :misplaced)
}

test "a page that's neither is found" {
  var file = Builder {}
  _ = file.leaf(2)
  expect file.check([file.leaf(2), file.leaf(2)]) fails Damage.at_page(2, :lost)
}

test "the file's last page is found if it's lost" {
  store.create("t", 4)
  stray = NewPage { number: 2, bytes: page.pack([]) }
  _ = store.open_to_edit("t").commit([stray], Header { fanout: 4, edits: 1, page_count: 3 })
  expect check("t") fails Damage.at_page(2, :lost)
}

test "a leaf or a branch with one row too many is found" {
  var file = Builder {}
  (in_leaf, in_root, number) = each((5, 4, 2), (4, 5, 7))
  leaves = List.filled_by(in_root, _ => file.leaf(in_leaf))
  expect file.check(leaves) fails Damage.at_page(number, :overfull)
}
