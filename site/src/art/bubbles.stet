// Speech bubbles.
import ./inks { paper }
import ./marker { Marker }
import ../point { Point }

const letter_size = 21.0
const line_height = 24.0
const widest_line = 170.0

// The tail's tip is at `mouth`, and the bubble is kept inside a drawing that is `room` across.
pub fn speech(marker: Marker, words: Str, mouth: Point, room: F64, widest: F64 = widest_line) {
  lines = wrap(marker, words, widest)
  half = (lines.map(line => marker.measure(line, letter_size)).max() else 0.0) / 2.0 + 14.0
  middle = mouth.x.clamp(half + 5.0, room - half - 5.0)
  (left, right, bottom) = (middle - half, middle + half, mouth.y - 14.0)
  top = bottom - F64(lines.size) * line_height - 14.0
  root = mouth.x.clamp(left + 22.0, right - 22.0)
  marker.blob(
    [
      (left, top),
      (left + 22.0, top),
      (right - 22.0, top),
      (right, top),
      (right, top + 22.0),
      (right, bottom - 14.0),
      (right, bottom),
      (root + 9.0, bottom),
      (root + 8.0, bottom),
      (mouth.x, mouth.y + 4.0),
      (root - 8.0, bottom),
      (root - 9.0, bottom),
      (left, bottom),
      (left, bottom - 14.0),
      (left, top + 22.0),
    ],
    paper,
  )
  for row, line in lines {
    marker.write(line, middle, top + 18.0 + F64(row) * line_height, letter_size)
  }
}

fn wrap(marker: Marker, words: Str, widest: F64) -> List<Text> {
  var lines = List<Text>()
  for word in words.words() {
    if edit lines.last() is some(line) and marker.measure("{line} {word}", letter_size) <= widest {
      line.add(" {word}")
    } else {
      lines.push(word)
    }
  }

  lines
}
