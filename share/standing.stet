// How well a driver knows one junction.

pub table Standing | label: Str  | meaning: Str {
  missed           | "Missed"    | "a wrong turn last time"
  learning         | "Learning"  | "right last time"
  known            | "Known"     | "right the last two times"
  unseen           | "Not tried" | "no choice made there yet"
}
