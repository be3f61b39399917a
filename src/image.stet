// What the bytes of a file hold. Only claims use this.
//
// A proof can't know what's on the disk, so a claim about a file is made for every image of it, on
// the condition that the reads so far have agreed with that image.
import io
import ./header { Header }
import ./page { Link, Page, page_size }
import ./store { NewPage }

pub type Image = List<u8>

// Every read so far has given what the image has there, and a copy of the header whose read failed
// counts as garbled. A command opens only one file, and main claims that it has done all of its
// reading before it writes.
pub spec fn was_read(image: Image) -> Bool {
  (every io.File.read_exact(_, at, size) returned got {
    if got is some(bytes) {
      0 <= at <= at + size <= image.size and bytes == image[at..at + size]
    } else {
      image.size < at + size
    }
  }) and every io.File.read_exact(_, at, _) failed _ { not has_header(image, at / page_size) }
}

// The bytes of a page, if the file is that long.
pub spec fn block(image: Image, number: Int) -> [u8]? {
  if 0 <= number and (number + 1) * page_size <= image.size {
    image[number * page_size..(number + 1) * page_size]
  } else {
    none
  }
}

// What a link leads to, unless that's damaged.
pub spec fn page_at(image: Image, link: Link) -> Page? {
  bytes = try block(image, link.page)
  if page.checksum(bytes) == link.checksum { page.decode(bytes) } else { none }
}

// The header that's in effect: the main copy, on page 0, or the spare if that one is torn.
pub spec fn header_of(image: Image) -> Header? {
  header.decode(try block(image, 0)) else header.decode(try block(image, 1))
}

pub spec fn has_header(image: Image, number: Int) -> Bool {
  block(image, number) is some(bytes) and header.decode(bytes) is not none
}

// Whether this is some other file, with a timeline inside that begins one page in.
pub spec fn is_archive(image: Image) -> Bool {
  not has_header(image, 0) and has_header(image, 1) and has_header(image, 2)
}

// Whether each of these pages has reached its place.
pub spec fn has_pages(image: Image, pages: [NewPage]) -> Bool {
  every new in pages { block(image, new.number) == new.bytes }
}
