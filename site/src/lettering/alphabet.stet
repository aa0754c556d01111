// The page's handwriting, as the strokes of a pen.
//
// Strokes are separated by `|`, and one that starts with `~` curves through its points. A point is
// two hexadecimal digits, across and then down. Capitals run from row 0 to the baseline on row a,
// small letters start on row 4, and tails reach row d.

pub const alphabet: List<(Char, Text)> = [
  (' ', ""),
  ('!', "00 07|0a"),
  ('"', "00 03|20 23"),
  ('#', "21 1a|51 4a|04 64|07 67"),
  ('%', "70 1a|~10 02 23 31 10|~67 59 7a 88 67"),
  ('\'', "00 03"),
  ('(', "~20 04 08 2c"),
  (')', "~00 24 28 0c"),
  ('+', "33 39|06 66"),
  (',', "1a 0c"),
  ('-', "06 36"),
  ('.', "0a"),
  ('/', "40 0b"),
  ('0', "~30 11 05 19 3a 59 65 51 30"),
  ('1', "02 20 2a"),
  ('2', "~02 20 51 54 27 0a|0a 6a"),
  ('3', "~01 30 52 44 25|~25 56 59 2a 09"),
  ('4', "30 07 67|43 4a"),
  ('5', "50 10 05|~05 34 56 59 2a 09"),
  ('6', "~40 13 07 2a 59 56 35 07"),
  ('7', "00 60 2a"),
  ('8', "~30 11 13 35 57 59 3a 09 07 35 53 51 30"),
  ('9', "~53 25 04 01 30 52 56 3a"),
  (':', "05|0a"),
  (';', "15|1a 0c"),
  ('=', "04 54|08 58"),
  ('?', "~02 20 41 43 25 27|2a"),
  ('A', "0a 30 7a|17 67"),
  ('B', "00 0a|~00 40 52 44 15|~15 55 68 4a 0a"),
  ('C', "~61 40 12 06 19 4a 69"),
  ('D', "00 0a|~00 41 64 67 49 0a"),
  ('E', "50 00 0a 5a|05 45"),
  ('F', "50 00 0a|05 45"),
  ('G', "~61 40 12 06 19 4a 69 76|46 76"),
  ('H', "00 0a|60 6a|06 65"),
  ('I', "00 40|20 2a|0a 4a"),
  ('J', "20 60|~50 56 49 2a 08"),
  ('K', "00 0a|50 06|25 6a"),
  ('L', "00 0a 5a"),
  ('M', "0a 10 47 70 8a"),
  ('N', "0a 00 6a 60"),
  ('O', "~40 11 05 19 4a 68 75 61 30"),
  ('P', "00 0a|~00 40 62 55 06"),
  ('Q', "~40 11 05 19 4a 68 75 61 30|47 7b"),
  ('R', "00 0a|~00 40 62 45 05|25 6a"),
  ('S', "~51 30 11 03 35 57 59 3a 09"),
  ('T', "00 60|30 3a"),
  ('U', "~00 06 19 3a 59 66 60"),
  ('V', "00 3a 70"),
  ('W', "00 2a 53 7a a0"),
  ('X', "00 6a|60 0a"),
  ('Y', "00 35 60|35 3a"),
  ('Z', "00 60 0a 6a"),
  ('a', "~55 34 15 08 2a 48 55|54 5a"),
  ('b', "00 0a|~06 24 45 57 49 2a 09"),
  ('c', "~45 34 15 07 19 3a 49"),
  ('d', "50 5a|~55 34 15 08 2a 58"),
  ('e', "~07 37 56 44 24 06 09 2a 59"),
  ('f', "~41 30 12 15 1a|05 45"),
  ('g', "~55 34 15 07 29 57|~54 59 4c 2d 0c"),
  ('h', "00 0a|~07 24 44 56 5a"),
  ('i', "04 0a|01"),
  ('j', "~24 2a 1d 0d|21"),
  ('k', "00 0a|44 08|27 5a"),
  ('l', "~00 05 09 1a"),
  ('m', "04 0a|~06 24 45 4a|~46 64 85 8a"),
  ('n', "04 0a|~07 24 44 56 5a"),
  ('o', "~34 15 07 19 3a 58 55 34"),
  ('p', "04 0d|~06 24 45 57 49 2a 09"),
  ('q', "54 5d|~55 34 15 08 2a 58"),
  ('r', "04 0a|~07 15 34 44"),
  ('s', "~44 24 05 16 37 49 2a 0a"),
  ('t', "~11 16 19 3a 4a|04 44"),
  ('u', "~04 08 1a 3a 57|54 5a"),
  ('v', "04 2a 54"),
  ('w', "04 2a 45 6a 84"),
  ('x', "04 5a|54 0a"),
  ('y', "04 3a|~54 3a 2c 0d"),
  ('z', "04 54 0a 5a"),
  ('·', "06"),
  ('¼', "01 10 14|60 1a|76 69 99|88 8b"),
  ('½', "01 10 14|60 1a|~67 86 97 6b|6b 9b"),
  ('¾', "~00 20 21 12|~12 33 24 04|70 2a|86 79 a9|98 9b"),
  ('–', "06 56"),
  ('…', "0a|3a|6a"),
  ('⅓', "01 10 14|60 1a|~66 86 87 78|~78 99 8b 6b"),
  ('⅔', "~01 20 31 04|04 34|70 2a|~76 96 97 88|~88 a9 9b 7b"),
  ('→', "06 86|53 86 59"),
]

// A font has to list its characters in order.
expect alphabet.is_sorted_by(letter => Int(letter.0))
