fn sample() -> Header {
  Header {
    fanout: 170,
    edits: 12,
    page_count: 9,
    root: Root { height: 1, child: Child { link: Link { page: 7, checksum: 77 }, samples: 500 } },
    free_list: Link { page: 8, checksum: 88 },
  }
}

test "a header reads back" (header: Header) {
  // No link leads to page 0, which is a header itself.
  if header.root?.child.link.page != 0 and header.free_list?.page != 0 {
    expect decode(encode(header)) == header
  }
}

test "the layout stays as saved files have it" {
  bytes = encode(sample())
  expect bytes.starts_with("timeline")
  expect page.unpack(bytes)[1..11] == [1, 170, 12, 9, 7, 77, 1, 500, 8, 88]
}

test "a change to any byte is noticed" {
  var bytes = encode(sample())
  for at in 0..page_size {
    bytes[at] ^= 1
    expect decode(bytes) is none
    bytes[at] ^= 1
  }
}
