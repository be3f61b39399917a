part of sound

proof fn tree_size(image: Image, tree: Subtree) {
  claim of_subtree(image, tree).size == tree.samples

  if tree.body is :loaded(:branch(children)) {
    prove every child in children { of_subtree(image, child).size == child.samples } by {
      tree_size(image, child)
    }

    sizes_add_up(image, children)
  }
}

proof fn sizes_add_up(image: Image, children: [Subtree]) {
  require every child in children { of_subtree(image, child).size == child.samples }
  claim of_children(image, children).size == total(children)

  if children.size > 0 { sizes_add_up(image, children[..children.size - 1]) }
}

// Every total is the number of samples beneath it, all the way down.
pub proof fn subtree_size(image: Image, tree: Subtree) {
  about of_subtree
  claim of_subtree(image, tree).size == tree.samples

  tree_size(image, tree)
}

pub proof fn children_size(image: Image, children: [Subtree]) {
  about of_children
  claim of_children(image, children).size == total(children)

  sizes_add_up(image, children)
}

pub proof fn around_child(children: [Subtree], index: Int) {
  require 0 <= index < children.size
  claim every image: Image {
    of_children(image, children)
      == of_children(image, children[..index])
        + of_subtree(image, children[index])
        + of_children(image, children[index + 1..])
  }
}

pub proof fn stored_children(height: Height, children: [Child], subtrees: [Subtree]) {
  require subtrees.size == children.size
  require every i in 0..children.size { subtrees[i] == Subtree.stored(height, children[i]) }
  claim every image: Image {
    of_children(image, subtrees) == children.flat_map(below => of_stored(image, height, below))
  } by {
    flat_map_same(
      subtrees,
      child => of_subtree(image, child),
      children,
      below => of_stored(image, height, below),
    )
  }
}

pub proof fn clips_join(front: [Clip], back: [Clip]) {
  claim of_clips(front + back) == of_clips(front) + of_clips(back)

  prove every at in 0..duration(front + back) {
    of_clips(front + back)[at] == (of_clips(front) + of_clips(back))[at]
  } by {
    clips.heard_in_parts(front, back, at)
  }
}
