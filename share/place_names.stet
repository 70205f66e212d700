// When the names of two junctions, or of two lanes, count as the same.
import unicode

// Names have one key if they read the same. A page draws any run of spaces as one, some characters
// don't show at all, and a phone types a curly apostrophe where a laptop types a straight one.
pub fn key(name: Str) -> Text {
  var visible = ""
  for c in name.chars {
    if unicode.is_default_ignorable(c) { continue }
    visible.push_char(if c is '‘' | '’' { '\'' } else { c })
  }

  unicode.name_key(unicode.words(visible).join(" "))
}
