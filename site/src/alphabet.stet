// The sign shop's script. Each character is one tube, bent in the order that a pen would write it.
// Here y points up: small letters reach 100, and tall ones 200.

pub data Pattern { width: F64, tube: Text, trim: Text }

fn bend(width: F64, tube: Str, trim: Str = "") -> Pattern { Pattern { width, tube, trim } }

// These parts are shared by several letters.
const bowl = "M 70 86 C 50 114 0 98 0 44 C 0 -16 74 -20 76 100"
const tall_loop = "M 0 50 C 30 86 62 130 62 172 C 62 210 20 210 20 150"
const dot = "M 18 146 C 18 153 28 153 28 146 C 28 139 18 139 18 146"
const tail_loop = "L 76 -40 C 76 -106 20 -102 20 -68 C 20 -36 84 -18 116 28"

pub fn pattern(character: u8) -> Pattern? {
  match character {
    'a' => bend(118.0, "{bowl} L 76 28 C 76 -8 104 -8 118 28")
    'b' => bend(104.0, "{tall_loop} L 20 4 C 22 66 44 100 70 100 C 116 100 110 0 58 0 L 38 2")
    'c' => bend(90.0, "M 70 76 C 72 114 0 108 0 46 C 0 -14 66 -10 90 30")
    'd' => bend(
      118.0,
      "M 66 88 C 46 112 0 98 0 44 C 0 -14 56 -16 76 56 C 90 106 114 140 114 176"
        + " C 114 210 76 210 76 150 L 76 28 C 76 -8 104 -8 118 28",
    )
    'e' => bend(102.0, "M 0 42 C 36 40 78 54 78 80 C 78 114 14 106 14 46 C 14 -14 76 -10 102 30")
    'f' => bend(
      94.0,
      "M 0 66 C 34 98 66 136 66 174 C 66 210 26 210 26 150 L 26 -56"
        + " C 26 -106 66 -98 66 -46 C 66 -6 50 28 28 46 C 50 34 76 34 94 48",
    )
    'g' => bend(116.0, "{bowl} {tail_loop}")
    'h' => bend(
      134.0,
      "{tall_loop} L 20 0 C 22 60 44 100 70 100 C 88 100 92 86 92 68 L 92 28"
        + " C 92 -8 120 -8 134 28",
    )
    'i' => bend(68.0, "M 0 52 C 10 66 18 82 23 100 L 23 28 C 23 -8 54 -8 68 28", trim: dot)
    'j' => bend(
      64.0,
      "M 0 52 C 10 66 18 82 23 100 L 23 -40 C 23 -106 -17 -102 -17 -70 C -17 -40 32 -18 64 28",
      trim: dot,
    )
    'k' => bend(
      126.0,
      "{tall_loop} L 20 0 C 22 60 44 100 70 100 C 104 100 98 50 44 50"
        + " C 74 46 68 0 96 0 C 110 0 120 14 126 28",
    )
    'l' => bend(76.0, "{tall_loop} L 20 36 C 20 -10 58 -10 76 28")
    'm' => bend(
      188.0,
      "M 0 82 C 12 108 28 104 28 76 L 28 0 C 30 60 46 100 68 100"
        + " C 84 100 87 86 87 68 L 87 0 C 89 60 105 100 127 100 C 143 100 146 86 146 68 L 146 28"
        + " C 146 -8 174 -8 188 28",
    )
    'n' => bend(
      138.0,
      "M 0 82 C 12 108 28 104 28 76 L 28 0 C 30 60 50 100 74 100"
        + " C 92 100 96 86 96 68 L 96 28 C 96 -8 124 -8 138 28",
    )
    'o' => bend(
      112.0,
      "M 44 100 C 16 100 0 74 0 46 C 0 -18 82 -18 82 56 C 82 86 70 100 56 100"
        + " C 34 100 38 66 74 66 C 90 66 102 70 112 80",
    )
    'p' => bend(
      106.0,
      "M 0 56 C 10 70 18 86 22 104 L 22 -92 L 22 20 C 26 70 46 100 72 100"
        + " C 118 100 112 0 60 0 L 40 2",
    )
    'q' => bend(
      124.0,
      "{bowl} L 76 -58 C 76 -106 112 -98 112 -58 C 112 -30 98 -8 78 4 C 98 0 114 10 124 28",
    )
    'r' => bend(
      100.0,
      "M 0 82 C 12 108 28 104 28 76 L 28 0 C 30 60 46 102 70 102 C 70 78 88 74 100 88",
    )
    's' => bend(78.0, "M 72 80 C 70 108 16 106 16 76 C 16 50 72 54 72 24 C 72 -10 4 -8 0 24")
    't' => bend(
      84.0,
      "M 4 44 C 20 76 30 124 32 168 L 32 32 C 32 -10 68 -8 84 28",
      trim: "M -2 114 L 72 118",
    )
    'u' => bend(
      130.0,
      "M 0 72 L 16 100 L 16 34 C 16 -20 86 -18 88 100 L 88 28 C 88 -8 116 -8 130 28",
    )
    'v' => bend(
      122.0,
      "M 0 82 C 12 108 26 104 28 76 C 30 50 36 16 46 0 C 70 20 92 60 92 86"
        + " C 92 108 68 106 70 88 C 72 68 104 66 122 80",
    )
    'w' => bend(
      166.0,
      "M 0 72 L 16 100 L 16 34 C 16 -20 72 -14 74 90 L 74 34"
        + " C 74 -24 138 -4 138 76 C 138 110 112 106 114 88 C 116 68 148 66 166 80",
    )
    'x' => bend(
      112.0,
      "M 0 82 C 12 106 28 106 38 80 L 62 22 C 74 -8 98 -8 112 28",
      trim: "M 90 100 L 10 0",
    )
    'y' => bend(116.0, "M 6 100 L 6 34 C 6 -20 74 -18 76 100 {tail_loop}")
    'z' => bend(100.0, "M 4 84 C 14 114 50 84 80 100 L 4 0 C 34 24 76 -28 100 28")
    '0' => bend(
      104.0,
      "M 56 170 C -18 170 -18 0 48 0 C 112 0 112 160 62 160 C 46 160 38 146 38 134",
    )
    '1' => bend(62.0, "M 0 126 C 20 136 36 152 46 170 L 46 0")
    '2' => bend(108.0, "M 6 126 C 4 184 88 184 88 126 C 88 82 20 52 2 0 C 34 22 82 -24 106 22")
    '3' => bend(
      102.0,
      "M 8 142 C 20 182 86 178 86 132 C 86 106 60 92 38 92"
        + " C 74 94 94 76 94 48 C 94 -12 10 -12 0 30",
    )
    '4' => bend(114.0, "M 80 0 L 80 170 L 0 50 L 112 50")
    '5' => bend(102.0, "M 88 170 L 18 170 L 10 94 C 44 120 94 104 94 56 C 94 -12 12 -12 0 28")
    '6' => bend(104.0, "M 82 162 C 30 190 0 120 0 62 C 0 -20 94 -18 94 54 C 94 118 26 116 14 66")
    '7' => bend(110.0, "M 0 150 C 10 186 56 156 96 170 C 62 120 40 60 34 0")
    '8' => bend(
      104.0,
      "M 84 136 C 84 182 12 182 12 134 C 12 92 96 88 96 42 C 96 -14 0 -14 0 42"
        + " C 0 80 58 92 78 120",
    )
    '9' => bend(104.0, "M 80 104 C 68 54 0 52 0 116 C 0 188 94 190 94 108 C 94 50 64 -20 12 8")
    '&' => bend(
      134.0,
      "M 120 84 C 104 -18 0 -20 0 42 C 0 90 84 102 84 144 C 84 182 26 182 26 140"
        + " C 26 100 90 24 130 0",
    )

    // The room on its left lets the spark drop past the top of a d.
    '\'' => bend(48.0, "M 18 150 C 6 150 8 168 20 168 C 38 168 32 130 12 116")
    else => none
  }
}
