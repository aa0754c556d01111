// Writes the smallest TrueType file that a browser will accept. The tables' fields are in the order
// that the OpenType specification gives them.

pub data Glyph { char: Char, advance: Int, outlines: List<List<(Int, Int)>> }

const units_per_em = 1000
const ascent = 880
const descent = 280
const widest = 1000

// The glyphs have to be in the order of their characters.
pub fn write(letters: [Glyph]) -> List<u8> {
  // A font's first glyph is the one for characters that it lacks.
  glyphs = [Glyph { char: ' ', advance: 500, outlines: [] }].list() + letters.list()
  shapes = glyphs.map(glyph => padded(shape(glyph)))
  bind([
    ("OS/2", windows_metrics()),
    ("cmap", character_map(letters)),
    ("glyf", shapes.flatten()),
    ("head", header()),
    (
      "hhea",
      words([1, 0, ascent, -descent, 0, widest, 0, 0, widest, 1]) + zeros(7) + words([glyphs.size]),
    ),
    ("hmtx", glyphs.flat_map(glyph => words([glyph.advance, bounds(glyph)[0]]))),
    (
      "loca",
      words(List.filled_by(shapes.size + 1, at => shapes[..at].sum(bytes => bytes.size) / 2)),
    ),
    ("maxp", words([1, 0, glyphs.size, 1000, 20, 0, 0, 2]) + zeros(8)),
    ("name", names()),
    ("post", words([3, 0, 0, 0, -120, 80]) + zeros(10)),
  ])
}

// Nearly every field is sixteen bits, and the longer ones are written as two or four of those.
fn words(numbers: [Int]) -> List<u8> {
  var bytes = List<u8>()
  for number in numbers { bytes.put_be16(u16.wrap(number)) }
  bytes
}

fn zeros(count: Size) -> List<u8> { words(List.filled(count, 0)) }

fn padded(take bytes: List<u8>) -> List<u8> {
  bytes.grow_to(bytes.size.ceil_div(4) * 4, 0)
  bytes
}

// The three hints for a binary search among `count` entries of `size` bytes.
fn search_hints(count: Int, size: Int) -> List<u8> {
  depth = F64(count).log2().floor().to_int_clamped(0, 15)
  words([size << depth, depth, count * size - (size << depth)])
}

fn bind(tables: [(Str, List<u8>)]) -> List<u8> {
  var file = words([1, 0, tables.size]) + search_hints(tables.size, 16), body = List<u8>()
  for (tag, table) in tables {
    bytes = padded(table)
    file.extend(tag)
    file.put_be32(checksum(bytes))
    file.put_be32(u32(12 + 16 * tables.size + body.size))
    file.put_be32(u32(table.size))
    body.extend(bytes)
  }

  file + body
}

fn checksum(bytes: [u8]) -> u32 {
  var sum = 0
  for at, byte in bytes { sum += Int(byte) << (8 * (3 - at % 4)) }
  u32.wrap(sum)
}

fn header() -> List<u8> {
  words([1, 0, 1, 0, 0, 0, 0x5F0F, 0x3CF5, 3, units_per_em])
    + zeros(8)
    + words([0, -descent, widest, ascent, 0, 8, 2, 0, 0])
}

fn windows_metrics() -> List<u8> {
  words([1, 500, 400, 5, 0, 600, 600, 0, 100, 600, 600, 0, 400, 80, 300])
    + zeros(16)
    + words([0x40, 0x20, 0xFFFF, ascent, -descent, 0, ascent, descent, 0, 1, 0, 0])
}

// The family, the style, the full name and the PostScript name are all the same word.
fn names() -> List<u8> {
  name = words("Felt".bytes.map(byte => Int(byte)))
  words([0, 4, 54]) + [1, 2, 4, 6].flat_map(id => words([3, 1, 0x409, id, name.size, 0])) + name
}

// A map in format 4, with a segment for each character and one to end on.
fn character_map(letters: [Glyph]) -> List<u8> {
  codes = letters.map(letter => Int(letter.char)) + [0xFFFF]
  to_glyph = List.filled_by(letters.size, at => at + 1 - codes[at]) + [1]
  words([0, 1, 3, 1, 0, 12, 4, 16 + 8 * codes.size, 0, 2 * codes.size])
    + search_hints(codes.size, 2)
    + words(codes + [0] + codes + to_glyph)
    + zeros(codes.size)
}

// The left, bottom, right and top of a glyph's ink.
fn bounds(glyph: Glyph) -> List<Int> {
  points = glyph.outlines.flatten()
  (xs, ys) = (points.map(point => point.0), points.map(point => point.1))
  [xs.min(), ys.min(), xs.max(), ys.max()].map(edge => edge else 0)
}

fn shape(glyph: Glyph) -> List<u8> {
  outlines = glyph.outlines
  if outlines.is_empty() { return [] }
  points = outlines.flatten()
  ends = List.filled_by(outlines.size, at => outlines[..at + 1].sum(outline => outline.size) - 1)
  all_on_the_curve = List.filled(points.size, u8(1))
  words([outlines.size])
    + words(bounds(glyph) + ends + [0])
    + all_on_the_curve
    + words(steps(points.map(point => point.0)) + steps(points.map(point => point.1)))
}

// Each coordinate is stored as the distance from the one before.
fn steps(places: [Int]) -> List<Int> {
  List.filled_by(places.size, at => if at == 0 { places[0] } else { places[at] - places[at - 1] })
}

expect steps([5, 7, 4]) == [5, 2, -3]
expect search_hints(10, 16) == words([128, 3, 32])
expect checksum([0, 0, 1, 2, 255, 255, 255, 255]) == 257
