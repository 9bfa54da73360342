fn ranges_of(listed: [u8], ignore_case: Bool) -> List<(u8, u8)> {
  WordBytes(listed, ignore_case).ranges.map(range => (range.low, range.high))
}

expect ranges_of("", false) == []
expect ranges_of("_cab0b", false) == [('0', '0'), ('_', '_'), ('a', 'c')]
expect ranges_of("aB@", true) == [('@', 'B'), ('a', 'b')]
expect ranges_of([0xc1, '['], true) == [('[', '['), (0xc1, 0xc1)]
expect ranges_of(List.filled_by(256, byte => u8(byte)), false) == [(0, 255)]
