// Stands in for a file's `read_at`.
pub fn read_from(bytes: [u8], at: Int, edit buffer: [u8]) -> Int {
  found = bytes[at..].first_items(buffer.size)
  buffer[..found.size].copy_from(found)
  found.size
}
