// How well a driver knows one junction.

pub table Standing | label: Str  | meaning: Str {
  missed           | "Missed"    | "a wrong turn still to put right"
  learning         | "Learning"  | "tried, but not right twice running by today's map"
  known            | "Known"     | "right the last two times, and still right"
  unseen           | "Not tried" | "no choice made there yet"
}
