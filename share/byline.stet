// How a designer is named: by their name and then their number, as in "Ann #2".

pub fn byline(name: Str, number: Size) -> Text {
  // No name can pass for another designer's, since the last # is always followed by the number.
  claim parts_of(result).1 == "{number}"

  "{without_direction_controls(name)} #{number}"
}

// Gives the name and the number.
pub fn parts_of(byline: Str) -> (Str, Str) {
  (name, some(number)) = byline.cut_last('#') else panic("a byline ends in a number")
  (name.trim(), number)
}

// These reach past the end of a name, where they could turn #12 into 21#.
fn without_direction_controls(name: Str) -> Text {
  var kept = ""
  for c in name.chars {
    if c is not '\u{202a}'..='\u{202e}' | '\u{2066}'..='\u{2069}' { kept.push_char(c) }
  }

  kept
}

expect byline("Ann #2", 4) == "Ann #2 #4" and parts_of("Ann #2 #4") == ("Ann #2", "4")
expect byline("\u{2069}Zo\u{eb}\u{202e}", 12) == "Zo\u{eb} #12"
