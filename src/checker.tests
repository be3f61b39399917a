// These tests build files by hand, with valid checksums, as only a bug in the engine could.
import system { FakeDisk }
import ./clips { Clip, Length }
import ./header { Fanout, Header, History }
import ./page { Child, Height, Link, Page, Stack, Root }
import ./store { NewPage }

with Fs, Disk, FileInfo, FileControl = FakeDisk.new()

type Builder { pages: List<NewPage> = [], free_list: Link? = none, history: History = History {} }

fn Builder.add(edit self, contents: Page) -> Link {
  new = NewPage { number: 2 + @pages.size, bytes: page.encode(contents) }
  @pages.push(new)
  Link { page: new.number, checksum: page.checksum(new.bytes) }
}

// Adds a leaf whose clips have one sample each.
fn Builder.leaf(edit self, count: Length) -> Child {
  clip = Clip { recording: 1, start: 0, length: 1 }
  Child { link: @add(:leaf(List.filled(count, clip))), samples: count }
}

fn Builder.branch(edit self, height: Height, children: List<Child>) -> Child {
  Child { link: @add(:branch(height, children)), samples: children.sum(child => child.samples) }
}

// Adds a root over these children, saves the file and checks it.
fn Builder.check(
  edit self,
  children: List<Child>,
  height: Height = 1,
  fanout: Fanout = 4,
) -> Report {
  root = Root { height, child: @branch(height, children) }
  saved = Header {
    fanout,
    edits: 1,
    page_count: 2 + @pages.size,
    root,
    free_list: @free_list,
    history: @history,
  }

  store.create("t", fanout)
  _ = store.open_to_edit("t").commit(@pages, saved)
  check("t")
}

test "a sound file is counted" {
  var file = Builder {}
  expect file.check([file.leaf(2), file.leaf(4)])
    == Report { samples: 6, clips: 6, levels: 2, tree_pages: 3 }
}

test "a wrong total is found, even if the totals above it agree with it" {
  var file = Builder {}
  expect file.check([file.leaf(2), Child { ..file.leaf(4), samples: 5 }]) fails Damage.at_page(
    3,
    :wrong_total,
  )
}

test "a leaf that's under half full is found" {
  var file = Builder {}
  expect file.check([file.leaf(2), file.leaf(1)]) fails Damage.at_page(3, :underfull)
}

test "a branch below the root has to be half full" {
  var file = Builder {}
  (fanout, rows) = (each(4, 6, 7), each(1..=4))
  full = file.branch(1, List.filled_by(4, _ => file.leaf(3)))
  other = file.branch(1, List.filled_by(rows, _ => file.leaf(3)))
  if 2 * rows + 1 >= fanout {
    expect file.check([full, other], height: 2, fanout: fanout).levels == 3
  } else {
    expect file.check([full, other], height: 2, fanout: fanout) fails Damage.at_page(
      other.link.page, :underfull,
    )
  }
}

test "a root with one child is found" {
  var file = Builder {}
  expect file.check([file.leaf(2)]) fails Damage.at_page(3, :underfull)
}

test "a taller root with one child is found too" {
  var file = Builder {}
  only = file.branch(1, [file.leaf(2), file.leaf(2)])
  expect file.check([only], height: 2) fails Damage.at_page(5, :underfull)
}

test "a page with two parents is found" {
  var file = Builder {}
  leaf = file.leaf(2)
  expect file.check([leaf, leaf]) fails Damage.at_page(2, :used_twice)
}

test "a link to a header, or past the end, is found" {
  var file = Builder {}
  stray = Child { link: Link { page: each(1, 4), checksum: 0 }, samples: 2 }
  expect file.check([file.leaf(2), stray]) fails Damage.at_page(_, :outside)
}

test "the pages below a branch that was cut count as free" {
  var file = Builder {}
  dropped = file.add(:branch(1, [file.leaf(2), file.leaf(2)]))
  file.free_list = file.add(:list([:bundle(dropped)]))
  expect file.check([file.leaf(2), file.leaf(2)]).free_pages == 4
}

test "a page that's both free and in the tree is found" {
  var file = Builder {}
  leaf = file.leaf(2)
  file.free_list = file.add(:list([:single(leaf.link.page)]))
  expect file.check([leaf, file.leaf(2)]) fails Damage.at_page(2, :used_twice)
}

test "a free page that's a header, or past the end, is found" {
  var file = Builder {}
  file.free_list = file.add(:list([:single(each(0, 1, 6))]))
  expect file.check([file.leaf(2), file.leaf(2)]) fails Damage.at_page(_, :outside)
}

test "a leaf that's listed as a bundle is found" {
  var file = Builder {}
  file.free_list = file.add(:list([:bundle(file.leaf(2).link)]))
  expect file.check([file.leaf(2), file.leaf(2)]) fails Damage.at_page(2, :misplaced)
}

test "a page that's neither is found" {
  var file = Builder {}
  _ = file.leaf(2)
  expect file.check([file.leaf(2), file.leaf(2)]) fails Damage.at_page(2, :lost)
}

test "the file's last page is found if it's lost" {
  store.create("t", 4)
  stray = NewPage { number: 2, bytes: page.pack([]) }
  _ = store.open_to_edit("t").commit([stray], Header { fanout: 4, edits: 1, page_count: 3 })
  expect check("t") fails Damage.at_page(2, :lost)
}

test "a leaf or a branch with one row too many is found" {
  var file = Builder {}
  (in_leaf, in_root, number) = each((5, 4, 2), (4, 5, 7))
  leaves = List.filled_by(in_root, _ => file.leaf(in_leaf))
  expect file.check(leaves) fails Damage.at_page(number, :overfull)
}

// Saves a timeline whose root is over `children`, with one step, and checks it. The step holds
// `gained`, and its other list has `lost` and that root.
fn Builder.check_step(
  edit self,
  children: List<Child>,
  to: Root,
  gained: [Child],
  lost: [Child],
) -> Report {
  first = 2 + @pages.size
  held = @add(:list(singles(gained) + [:single(first + 1)]))
  other = @add(:list(singles(lost) + [:single(first), :single(first + 3)]))
  steps = Steps { link: @add(:stack(Stack { near: [Step { root: to, held, other }] })), count: 1 }
  @history = each(History { undo: steps }, History { redo: steps })
  @check(children)
}

fn singles(nodes: [Child]) -> List<Entry> { nodes.map(child => :single(child.link.page)) }

test "a step's own pages count as history, and those that it shares don't" {
  var file = Builder {}
  (both, now, then) = (file.leaf(2), file.leaf(2), file.leaf(3))
  to = Root { height: 1, child: file.branch(1, [both, then]) }
  expect file.check_step([both, now], to, [to.child, then], [now])
    == Report { samples: 4, clips: 4, levels: 2, tree_pages: 3, history_pages: 5 }
}

test "a step's tree is held to every rule, even in a page that it shares" {
  var file = Builder {}
  (both, now, then) = (file.leaf(2), file.leaf(2), file.leaf(1))
  (children, number, fault) = each(
    ([both, then], 4, store.Fault.underfull),
    ([both, Child { ..then, samples: 2 }], 4, store.Fault.wrong_total),
    ([Child { ..both, samples: 3 }, then], 2, store.Fault.wrong_total),
    ([Child { ..both, link: Link { page: 2, checksum: 0 } }, then], 2, store.Fault.checksum),
    ([both, both], 2, store.Fault.not_held),
  )
  to = Root { height: 1, child: file.branch(1, copy children[..]) }
  expect file.check_step([both, now], to, [to.child, then], [now]) fails Damage.at_page(
    number, fault,
  )
}

test "a page that a step needs is found if it's free" {
  var file = Builder {}
  (both, now, then) = (file.leaf(2), file.leaf(2), file.leaf(3))
  file.free_list = file.add(:list(singles([then])))
  to = Root { height: 1, child: file.branch(1, [both, then]) }
  expect file.check_step([both, now], to, [to.child], [now]) fails Damage.at_page(4, :not_held)
}

test "a page that would be lost or used twice once a step was taken is found" {
  var file = Builder {}
  (both, now) = (file.leaf(2), file.leaf(2))
  to = Root { height: 0, child: both }
  match each(0, 1, 2) {
    0 => expect file.check_step([both, now], to, [], []) fails Damage.at_page(3, :lost)
    1 => expect file.check_step([both, now], to, [], [now]).history_pages == 3
    else =>
      expect file.check_step([both, now], to, [], [now, both]) fails Damage.at_page(2, :used_twice)
  }
}
