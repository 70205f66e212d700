// Ways to spell one name, which all read the same.
import ../../share/road_map { Name }

// What a keyboard or a paste may put in a name, with no difference that a reader would notice.
const gaps: [Str] = [" ", "  ", "\u{a0}", "\t", "\n", "\u{2009}", " \u{200b} "]
const invisibles: [Str] = ["", "\u{ad}", "\u{200b}", "\u{200e}", "\u{feff}"]
const apostrophes: [Str] = ["'", "\u{2019}", "\u{2018}"]
const cafes: [Str] = ["Caf\u{e9}", "Cafe\u{301}", "CAF\u{c9}"]

pub data Spelling { gap: u8, invisible: u8, apostrophe: u8, cafe: u8 }

pub fn Spelling.of(self, person: Str) -> Name {
  (gap, invisible) = (gaps[@gap % gaps.size], invisibles[@invisible % invisibles.size])
  (apostrophe, cafe) = (apostrophes[@apostrophe % apostrophes.size], cafes[@cafe % cafes.size])
  "{person}{invisible}{apostrophe}s{gap}{cafe}{invisible}"
}
