import unicode

// This is enough for ordinary names, and too few to reach far.
const most_marks = 4

// A name for a refusal, a dialog's title or an option. Those are plain text, where the page can't
// give it a box of its own, so this drops whatever would cover or reverse the words around it.
pub fn quoted_name(name: Str) -> Text {
  var kept = "", marks = 0
  for c in name.chars {
    if c is '\u{202a}'..='\u{202e}' | '\u{2066}'..='\u{2069}' { continue }
    is_mark = unicode.mark_category(c) is not none or unicode.is_default_ignorable(c)
    marks = if is_mark { marks + 1 } else { 0 }
    if marks <= most_marks { kept.push_char(c) }
  }

  kept
}

test quoted_name {
  "Nguye\u{302}\u{303}n Thị Hằng"     => "Nguye\u{302}\u{303}n Thị Hằng"
  "Le{"\u{301}".repeat(90)}o\u{202e}" => "Le{"\u{301}".repeat(4)}o"
  "e{"\u{301}\u{200d}".repeat(40)}"   => "e{"\u{301}\u{200d}".repeat(2)}"
}
