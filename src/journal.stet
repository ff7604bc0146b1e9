// All that one batch writes to a file. Applying it twice is the same as applying it once.
import bytes { Bytes }
import crc

const checksum_bytes = 8

// `patches` go over the file's first `old_size` bytes, by offset, and `tail` goes after them.
pub data Journal { old_size: Size, patches: Map<Size, List<u8>>, tail: List<u8> }

Journal is Bytes { is_saved = true }

pub fn Journal.new(old_size: Size) -> Journal { Journal { old_size, patches: Map(), tail: [] } }

pub fn Journal.is_empty(self) -> Bool { @patches.is_empty() and @tail.is_empty() }

pub fn Journal.new_size(self) -> Size { @old_size + @tail.size }

// A write replaces any earlier one at the same offset, and mustn't overlap one at another.
pub fn Journal.write(edit self, at: Size, take data: List<u8>) {
  require at + data.size <= if at < @old_size { @old_size } else { @new_size() }

  if at < @old_size {
    @patches[at] = data
  } else {
    start = at - @old_size
    @tail[start..start + data.size].copy_from(data)
  }
}

// Returns up to `size` bytes of what was written at this offset, or none if it's unchanged.
pub fn Journal.read(self, at: Size, size: Size) -> [u8]? {
  if at >= @new_size() { return @tail[..0] }
  if at >= @old_size { return @tail[at - @old_size..].first_items(size) }
  (try @patches.get(at)).first_items(size)
}

pub fn Journal.encode(self) -> List<u8> {
  var encoded = bytes.encode(self)
  encoded.put_le64(crc.crc64(0, encoded))
  encoded
}

pub fn Journal.decode(encoded: [u8]) -> Journal? {
  end = encoded.size - checksum_bytes
  checksum = try encoded.le64(end)
  if checksum != crc.crc64(0, encoded[..end]) { return none }
  bytes.try_decode<Journal>(encoded[..end])
}
