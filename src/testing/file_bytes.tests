// Takes a timeline's bytes apart and damages them, for tests.
import ../header { header_pages }
import ../page { page_size }

// The page of one copy of the header.
pub type Place = Int where 0 <= it < header_pages

// Changes one byte of a page, in a way that doing so again doesn't undo. A copy of the header is
// still known for one, unless the byte is among its first words.
pub fn garble(edit bytes: List<u8>, page: Int, at: Int = 100) { bytes[page * page_size + at] +%= 1 }

pub fn page_in(bytes: [u8], page: Int) -> [u8] { bytes[page * page_size..(page + 1) * page_size] }

pub fn headers_in(bytes: [u8]) -> List<u8> { bytes[..header_pages * page_size] }

pub fn after_headers(bytes: [u8]) -> [u8] { bytes[header_pages * page_size..] }
