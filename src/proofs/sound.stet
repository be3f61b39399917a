part of sound

proof fn tree_size(image: Image, tree: Subtree) {
  claim of_subtree(image, tree).size == tree.samples

  if tree.body is :loaded(:branch(children)) {
    prove every child in children { of_subtree(image, child).size == child.samples } by {
      tree_size(image, child)
    }

    sizes_add_up(image, children)
  }
}

proof fn sizes_add_up(image: Image, children: [Subtree]) {
  require every child in children { of_subtree(image, child).size == child.samples }
  claim of_children(image, children).size == total(children)

  if children.size > 0 { sizes_add_up(image, children[..children.size - 1]) }
}

// Every total is the number of samples beneath it, all the way down.
pub proof fn subtree_size(image: Image, tree: Subtree) {
  about of_subtree
  claim of_subtree(image, tree).size == tree.samples

  tree_size(image, tree)
}

pub proof fn children_size(image: Image, children: [Subtree]) {
  about of_children
  claim of_children(image, children).size == total(children)
}

pub proof fn around_child(children: [Subtree], index: Int) {
  require 0 <= index < children.size
  claim every image: Image {
    of_children(image, children)
      == of_children(image, children[..index])
        + of_subtree(image, children[index])
        + of_children(image, children[index + 1..])
  }
}

pub proof fn stored_children(height: Height, children: [Child], subtrees: [Subtree]) {
  require subtrees.size == children.size
  require every i in 0..children.size { subtrees[i] == Subtree.stored(height, children[i]) }
  claim every image: Image {
    of_children(image, subtrees) == of_links(image, height, children)
  } by {
    flat_map_same(
      subtrees,
      child => of_subtree(image, child),
      children,
      below => of_stored(image, height, below),
    )
  }
}

pub proof fn clips_join(front: [Clip], back: [Clip]) {
  claim of_clips(front + back) == of_clips(front) + of_clips(back)

  prove every at in 0..duration(front + back) {
    of_clips(front + back)[at] == (of_clips(front) + of_clips(back))[at]
  } by {
    clips.heard_in_parts(front, back, at)
  }
}

pub proof fn clips_split(rows: [Clip], at: Int) {
  require 0 <= at <= rows.size
  claim of_clips(rows) == of_clips(rows[..at]) + of_clips(rows[at..])

  clips_join(rows[..at], rows[at..])
}

pub proof fn node_split(contents: Node, at: Int) {
  require 0 <= at <= contents.rows()
  claim if contents is :leaf(rows) {
    of_clips(rows) == of_clips(rows[..at]) + of_clips(rows[at..])
  }

  claim if contents is :branch(children) {
    every image: Image {
      of_children(image, children)
        == of_children(image, children[..at]) + of_children(image, children[at..])
    }
  }

  if contents is :leaf(rows) { clips_split(rows, at) }
}

// Replacing some neighbors by others that play the same changes nothing.
pub proof fn same_run(was: [Subtree], now: [Subtree], at: Int, removed: Int, added: Int) {
  require at >= 0, removed >= 0, added >= 0, at + removed <= was.size, at + added <= now.size
  require now[..at] == was[..at], now[at + added..] == was[at + removed..]
  claim every image: Image {
    if of_children(image, now[at..at + added]) == of_children(image, was[at..at + removed]) {
      of_children(image, now) == of_children(image, was)
    }
  } by {
    prove was == was[..at] + was[at..at + removed] + was[at + removed..]
  }
}

pub proof fn insert_in_child(
  was: [Subtree],
  now: [Subtree],
  index: Int,
  position: Int,
  clip: Clip,
) {
  require 0 <= index < was.size, now.size == was.size
  require now[..index] == was[..index], now[index + 1..] == was[index + 1..]
  require 0 <= position - total(was[..index]) <= was[index].samples
  claim every image: Image {
    if of_subtree(image, now[index])
        == with_clip(of_subtree(image, was[index]), position - total(was[..index]), clip) {
      of_children(image, now) == with_clip(of_children(image, was), position, clip)
    }
  } by {
    around_child(was, index)
    around_child(now, index)
  }
}

// A move loses no sample and repeats none. The stretch is still in one piece and in order, and so
// is everything else once the stretch is taken out.
pub proof fn move_keeps_samples(samples: [Source?], position: Int, length: Int, to: Int) {
  require 0 <= position < position + length <= samples.size
  require 0 <= to < position or position + length < to <= samples.size

  spec moved = with_moved(samples, position, length, to)
  spec end = if to < position { to + length } else { to }
  claim is_permutation(moved, samples)
  claim moved[end - length..end] == samples[position..position + length]
  claim without(moved, end - length, end) == without(samples, position, position + length)

  // What follows the stretch is the sample that was at `to`, or nothing if it went last.
  claim moved.get(end) == samples.get(to)
}
