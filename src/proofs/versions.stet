part of versions

pub proof fn stored_children(height: Height, children: [Child], subtrees: [Subtree]) {
  require subtrees.size == children.size
  require every i in 0..children.size { subtrees[i] == Subtree.stored(height, children[i]) }
  claim every image: Image {
    subtrees.flat_map(tree => clips_below(image, tree))
      == children.flat_map(child => clips_at(image, height, child.link))
  }
}
