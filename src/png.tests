import codec

// These bytes were put together with Python's zlib.
test "a small picture is the same as another encoder's" {
  file = encode(Picture { width: 2, height: 2, pixels: [0, 1, 1, 0] }, [[0, 0, 0], [255, 128, 0]])
  expect codec.hex(file)
    == "89504e470d0a1a0a0000000d49484452000000020000000208030000004568fd16"
      + "00000006504c5445000000ff8000207c1569"
      + "0000000e4944415478016362606462fc0f00011d010690e8b4620000000049454e44ae426082"
}

test "the checksum of a known text" { expect adler32("Wikipedia") == 0x11e6_0398 }

// From the table in RFC 1951, for symbols 257 to 285.
const first_lengths = [
  3, 4, 5, 6, 7, 8, 9, 10, 11, 13, 15, 17, 19, 23, 27, 31, 35, 43, 51, 59, 67, 83, 99, 115, 131,
  163, 195, 227, 258,
]

const extra_sizes = [
  0, 0, 0, 0, 0, 0, 0, 0, 1, 1, 1, 1, 2, 2, 2, 2, 3, 3, 3, 3, 4, 4, 4, 4, 5, 5, 5, 5, 0,
]

type BitReader { bytes: List<u8>, at: Int }

fn BitReader.bit(edit self) -> Int {
  @at += 1
  Int(@bytes[(@at - 1) / 8] >> ((@at - 1) % 8)) & 1
}

fn BitReader.symbol(edit self) -> Int {
  var code = 0
  for _ in 0..7 { code = 2 * code + @bit() }
  if code < 24 { return 256 + code }
  code = 2 * code + @bit()
  if code < 192 { return code - 48 }
  if code < 200 { return 280 + code - 192 }
  144 + 2 * code + @bit() - 400
}

// Reads a block of fixed codes in which every distance is 1.
fn inflated(stream: [u8]) -> List<u8> {
  var reader = BitReader { bytes: stream, at: 19 }, bytes = List<u8>()
  loop {
    symbol = reader.symbol()
    if symbol == 256 { return bytes }
    if symbol < 256 {
      bytes.push(u8(symbol))
      continue
    }

    var length = first_lengths[symbol - 257]
    for bit in 0..extra_sizes[symbol - 257] { length += reader.bit() << bit }
    for _ in 0..5 { expect reader.bit() == 0 }
    bytes.grow_by(length, bytes[bytes.size - 1])
  }
}

test "every byte, and a run of every length, reads back" {
  for size in 0..530 {
    bytes = List.filled(size, u8.wrap(size)) + [7]
    expect inflated(zlib_stream(bytes)) == bytes
  }
}

test "any runs read back" (runs: List<(u8, u8)>) {
  bytes = runs.flat_map(((byte, size)) => List.filled(size, byte))
  expect inflated(zlib_stream(bytes)) == bytes
}
