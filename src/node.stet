// The counted tree as it's held in memory, and how it's read and searched.
import io
import ./clips { Clip, Length, Samples, Source, duration }
import ./image { Image, was_read }
import ./page { Child, Height, Link, Root }
import ./sound
import ./store { Damage, Store }
import ./usage { Census, entry_for, is_kept }
import ./versions { clips_at, clips_below, clips_in }

pub type Node = leaf(List<Clip>) | branch(List<Subtree>)

// A node is loaded only when an edit changes it.
pub type Body = stored(Link) | loaded(Node)

pub type Subtree {
  pub readonly height: Height,
  pub readonly samples: Length,
  pub readonly body: Body,
}
  // Whatever an edit does, each total that it makes is the sum of what's directly beneath it.
  claim if @body is :loaded(node) { @samples == samples_in(node) }
  // All of the leaves are at the same depth.
  claim if @body is :loaded(node) { has_height(node, @height) }

pub spec fn all_of_height(children: [Subtree], height: Int) -> Bool {
  every child in children { child.height == height }
}

pub spec fn has_height(node: Node, height: Int) -> Bool {
  match node {
    :leaf(_) => height == 0
    :branch(children) => height > 0 and all_of_height(children, height - 1)
  }
}

pub spec fn total(children: [Subtree]) -> Int { children.sum(child => child.samples) }

pub spec fn samples_in(node: Node) -> Int {
  match node {
    :leaf(rows) => duration(rows)
    :branch(children) => total(children)
  }
}

pub fn Subtree.stored(height: Height, child: Child) -> Subtree {
  Subtree { height, samples: child.samples, body: :stored(child.link) }
}

pub fn Subtree.of_root(root: Root) -> Subtree { Subtree.stored(root.height, root.child) }

pub fn Subtree.loaded(height: Height, take node: Node) -> Subtree {
  proved require has_height(node, height)
  claim result.samples == samples_in(old node)

  samples = node.count_samples() else panic("a timeline's length fits in an Int")
  Subtree { height, samples, body: :loaded(node) }
}

pub fn Subtree.into_body(take self) -> Body { take @body }

pub fn Node.rows(self) -> Size {
  match self {
    :leaf(rows) => rows.size
    :branch(children) => children.size
  }
}

// Returns none if there are too many to number, as there may be in a damaged page.
fn Node.count_samples(self) -> Samples? {
  claim if result is some(count) { count == samples_in(self) }

  var count: Samples = 0
  match self {
    :leaf(rows) => for clip in rows { count = try count.checked_add(clip.length) }
    :branch(children) => for child in children { count = try count.checked_add(child.samples) }
  }

  count
}

// Reads the node that a link leads to, and checks it against what its parent says of it.
pub fn read(edit file: Store, link: Link, height: Height, samples: Length) -> Node {
  claim if succeeds { samples_in(result) == samples and has_height(result, height) }
  claim every image: Image {
    if succeeds and was_read(image) {
      sound.of_node(image, result) == sound.of_stored(image, height, Child { link, samples })
    }
  }

  claim every image: Image {
    if succeeds and was_read(image) { clips_in(image, result) == clips_at(image, height, link) }
  }

  claim if succeeds {
    file.pages_read == old file.pages_read + 1 and io.File.read_exact.calls.size == 1
  }

  claim every census: Census {
    if succeeds and was_read(census.image) {
      is_kept(
        census.of_entry(entry_for(height, link)),
        census.of_page_number(link.page) + census.of_node(result),
      )
    }
  }

  node: Node = match take file.read(link) {
    :leaf(rows) if height == 0 => :leaf(rows)
    :branch(found, children) if found == height and height > 0 => {
      subtrees = children.map(child => Subtree.stored(height - 1, child))
      proof sound.stored_children(height - 1, children, subtrees)
      proof versions.stored_children(height - 1, children, subtrees)
      proof usage.branch_opened(link, height, children, subtrees)
      :branch(subtrees)
    }
    else => fail Damage.at_page(link.page, :misplaced)
  }

  if node.rows() > file.header.fanout { fail Damage.at_page(link.page, :overfull) }
  if node.count_samples() != samples { fail Damage.at_page(link.page, :wrong_total) }
  node
}

// Returns the index of the child that has a position, and the position at which that child begins.
pub fn find_child(children: [Subtree], position: Samples) -> (Size, Samples) {
  proved require position < total(children)
  claim result.0 < children.size and result.1 == total(children[..result.0])
  claim result.1 <= position < result.1 + children[result.0].samples

  var start: Samples = 0
  for index, child in children {
    if position - start < child.samples { return (index, start) }
    start += child.samples
  }

  panic("the position is inside the branch")
}

// Returns what plays at a position, by reading one page on each level.
pub fn Subtree.source_at(self, edit file: Store, position: Samples) -> Source {
  proved require position < @samples
  claim every image: Image {
    if succeeds and was_read(image) { sound.of_subtree(image, self)[position] == result }
  }

  claim if succeeds { file.pages_read <= old file.pages_read + @height + 1 }

  claim if succeeds {
    file.pages_read == old file.pages_read + io.File.read_exact.calls.size
  }

  match @node(edit file) {
    :leaf(rows) => clips.source_at(rows, position)
    :branch(children) => {
      (index, start) = find_child(children, position)
      proof sound.around_child(children, index)
      children[index].source_at(edit file, position - start)
    }
  }
}

// Adds all of the subtree's clips to `found`, in order.
pub fn Subtree.collect_clips(self, edit file: Store, edit found: List<Clip>) {
  claim every image: Image {
    if succeeds and was_read(image) { found == old found + clips_below(image, self) }
  }

  claim every image: Image {
    if succeeds and was_read(image) {
      sound.of_clips(found) == sound.of_clips(old found) + sound.of_subtree(image, self)
    }
  }

  match @node(edit file) {
    :leaf(rows) => {
      proof sound.clips_join(found, rows)
      found.extend(rows)
    }
    :branch(children) => for index, child in children {
      invariant every image: Image {
        if was_read(image) {
          sound.of_clips(found)
            == sound.of_clips(old found) + sound.of_children(image, children[..index])
        }
      }

      invariant every image: Image {
        if was_read(image) {
          found == old found + children[..index].flat_map(done => clips_below(image, done))
        }
      }

      child.collect_clips(edit file, edit found)
    }
  }
}

fn Subtree.node(self, edit file: Store) -> Node {
  claim if succeeds {
    samples_in(result) == @samples and has_height(result, @height)
  }

  claim every image: Image {
    if succeeds and was_read(image) {
      sound.of_node(image, result) == sound.of_subtree(image, self)
    }
  }

  claim every image: Image {
    if succeeds and was_read(image) { clips_in(image, result) == clips_below(image, self) }
  }

  match @body {
    :stored(link) => read(edit file, link, @height, @samples)
    :loaded(node) => node
  }
}
