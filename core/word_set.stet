// The bytes that a word is made of, so that a longest match doesn't find `in` in `index`.
import ./keyword_list { folded, same_byte }
import ./steps { ByteRange }

// The set is kept as the fewest ranges, since each one costs the generated code a comparison.
pub type WordBytes { pub readonly ranges: List<ByteRange> }

// If case is ignored, a listed letter is in the set in both cases.
pub spec fn is_word_byte(byte: u8, listed: [u8], ignore_case: Bool) -> Bool {
  any each in listed { same_byte(each, byte, ignore_case) }
}

pub fn WordBytes.new(listed: [u8], ignore_case: Bool) -> WordBytes {
  claim every byte: u8 { result.has(byte) == is_word_byte(byte, listed, ignore_case) }

  members = folded(listed, ignore_case)
  var ranges = List<ByteRange>()
  for value in 0..256 {
    invariant every range in ranges { range.low <= range.high < value }

    byte = u8(value)
    if not members.has(if ignore_case { byte.lower_ascii() } else { byte }) { continue }
    if edit ranges.last() is some(last) and last.high == value - 1 {
      last.high = byte
    } else {
      ranges.push(ByteRange { low: byte, high: byte })
    }
  }

  WordBytes { ranges }
}

pub fn WordBytes.has(self, byte: u8) -> Bool {
  @ranges.any(range => range.low <= byte <= range.high)
}
