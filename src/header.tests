fn sample() -> Header {
  Header {
    fanout: 170,
    edits: 12,
    page_count: 9,
    root: Root { height: 1, child: Child { link: Link { page: 7, checksum: 77 }, samples: 500 } },
    free_list: Link { page: 8, checksum: 88 },
    history: History {
      keep: 20,
      undo: Steps { link: Link { page: 5, checksum: 55 }, count: 3 },
      redo: Steps { link: Link { page: 6, checksum: 66 }, count: 4 },
    },
  }
}

test "a header reads back" (header: Header) {
  // No link leads to page 0, which is a header itself.
  if header.root?.child.link.page != 0 and header.free_list?.page != 0 {
    expect decode(encode(header)) == header
  }
}

test "the layout stays as saved files have it" {
  bytes = encode(sample())
  expect bytes.starts_with("timeline")
  expect page.unpack(bytes)[1..11] == [2, 170, 12, 9, 7, 77, 1, 500, 8, 88]
  expect page.unpack(bytes)[11] == 0 and page.unpack(encode(sample().twin()))[11] == 1
  expect page.unpack(bytes)[12] == 0 and page.unpack(encode(sample().mended()))[12] == 1
  expect page.unpack(bytes)[13..20] == [20, 5, 55, 3, 6, 66, 4]
}

test "a change to any byte is noticed" {
  var bytes = encode(sample())
  for at in 0..page_size {
    bytes[at] ^= 1
    expect decode(bytes) is none
    bytes[at] ^= 1
  }
}

// The sample's bytes with one word replaced, and a checksum that matches. Its place is written
// as a number, to pin the format.
fn with_word(index: Size, word: Int) -> List<u8> {
  var bytes = encode(sample())
  bytes.store_le64(index * 8, u64.wrap(word))
  bytes.store_le32(4092, page.checksum(bytes[..4092]))
  bytes
}

test "words that mean nothing are refused, even with the right checksum" {
  expect decode(with_word(3, 13)) == Header { ..sample(), edits: 13 }
  expect decode(with_word(0, 0)) is none             // not a timeline
  expect decode(with_word(1, 3)) is none             // a later version
  expect decode(with_word(2, each(3, 171))) is none  // a fanout out of range
  expect decode(with_word(4, 1)) is none             // no room for the headers
  expect decode(with_word(7, 63)) is none            // too tall
  expect decode(with_word(8, 0)) is none             // a tree with no samples
  expect decode(with_word(12, -1)) is none           // a count of mends out of range
  expect decode(with_word(13, 1001)) is none         // a limit out of range
  expect decode(with_word(13, 6)) is none            // more steps than the limit
}

test "a header of the first version has no steps, and a limit of 100" {
  expect decode(with_word(1, 1)) == Header { ..sample(), history: History { keep: 100 } }
}
