// Writes a picture as a PNG file with a palette (RFC 2083). Its only compression is of runs of one
// byte, which is quick and suits a sky that's mostly black.
import crc

pub type Color = [u8; 3]

// Each pixel is a position in a palette. They go row by row, from the top.
pub data Picture { width: Size, height: Size, pixels: List<u8> }
  where width > 0 and height > 0 and pixels.size == width * height

pub fn encode(picture: Picture, palette: [Color]) -> List<u8> {
  require 1 <= palette.size <= 256

  var header = List<u8>()
  header.put_be32(u32(picture.width))
  header.put_be32(u32(picture.height))
  header.extend([8, 3, 0, 0, 0])  // 8 bits, a palette, the standard methods and no interlacing

  var file: List<u8> = [0x89, 'P', 'N', 'G', '\r', '\n', 0x1a, '\n']
  put_chunk(edit file, "IHDR", header)
  put_chunk(edit file, "PLTE", palette.flat_map(color => copy color[..]))
  put_chunk(edit file, "IDAT", zlib_stream(filtered(picture)))
  put_chunk(edit file, "IEND", [])
  file
}

fn put_chunk(edit file: List<u8>, kind: Str, contents: [u8]) {
  file.put_be32(u32(contents.size))
  file.extend(kind)
  file.extend(contents)
  file.put_be32(crc.crc32(crc.crc32(0, kind), contents))
}

// Stores each row as its difference from the one above, so that a repeated row is a run of zeros.
fn filtered(picture: Picture) -> List<u8> {
  up_filter: u8 = 2
  blank = List.filled(picture.width, u8(0))
  var bytes = List<u8>(), above = blank[..]
  for row in picture.pixels.chunks(picture.width) {
    bytes.push(up_filter)
    for x, pixel in row { bytes.push(pixel -% above[x]) }
    above = row
  }

  bytes
}

const min_run = 3
const max_run = 258
const end_of_block = 256

// One DEFLATE block with the fixed Huffman codes (RFC 1951), in a zlib wrapper (RFC 1950).
fn zlib_stream(bytes: [u8]) -> List<u8> {
  var writer = BitWriter { bytes: [0x78, 0x01] }, at = 0
  writer.put(Code { bits: 0b011, size: 3 })  // It's the last block, and has the fixed codes.
  while at < bytes.size {
    var run = 0
    while at > 0 and run < max_run and bytes.get(at + run) == bytes[at - 1] { run += 1 }
    if run >= min_run {
      writer.put(run_codes[run - min_run])
      at += run
    } else {
      writer.put(symbol_codes[bytes[at]])
      at += 1
    }
  }

  writer.put(symbol_codes[end_of_block])
  var stream = writer.finish()
  stream.put_be32(adler32(bytes))
  stream
}

// The lowest bit is written first.
data Code { bits: u64, size: Int }

const symbol_codes: List<Code> = List.filled_by(288, symbol => symbol_code(symbol))
const run_codes: List<Code> = List.filled_by(max_run - min_run + 1, i => run_code(min_run + i))

fn symbol_code(symbol: Int) -> Code {
  (value, size) = match symbol {
    0..=143 => (0x30 + symbol, 8)
    144..=255 => (0x190 + symbol - 144, 9)
    256..=279 => (symbol - 256, 7)
    else => (0xc0 + symbol - 280, 8)
  }

  // A Huffman code is written from its highest bit.
  var bits: u64 = 0
  for bit in 0..size { bits = (bits << 1) | u64((value >> bit) & 1) }
  Code { bits, size }
}

// A length's symbol and extra bits, and then five zeros, which mean a distance of 1.
fn run_code(run: Int) -> Code {
  excess = run - min_run
  extra_size = if run == max_run { 0 } else { max(u64(excess).bit_width() - 3, 0) }
  symbol =
    symbol_code(if run == max_run { 285 } else { 257 + 4 * extra_size + (excess >> extra_size) })
  extra = u64(excess & ((1 << extra_size) - 1))
  Code { bits: symbol.bits | (extra << symbol.size), size: symbol.size + extra_size + 5 }
}

type BitWriter { bytes: List<u8>, pending: u64 = 0, pending_size: Int = 0 }

inline fn BitWriter.put(edit self, code: Code) {
  @pending |= code.bits << @pending_size
  @pending_size += code.size
  while @pending_size >= 8 {
    @bytes.push(u8.wrap(@pending))
    @pending >>= 8
    @pending_size -= 8
  }
}

fn BitWriter.finish(take self) -> List<u8> {
  if @pending_size > 0 { @bytes.push(u8(@pending)) }
  @bytes
}

fn adler32(bytes: [u8]) -> u32 {
  var low = 1, high = 0
  for chunk in bytes.chunks(4096) {
    for byte in chunk {
      low += byte
      high += low
    }

    (low, high) = (low % 65_521, high % 65_521)
  }

  u32(high * 65_536 + low)
}
