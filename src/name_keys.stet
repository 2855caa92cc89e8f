// When two people's names, or two outcomes', are the same.
import unicode

// Names have the same key if they differ only in their capitals, their spacing or what doesn't
// show.
pub fn of(name: Str) -> Text {
  folded = unicode.name_key(unicode.words(as_shown(name)).join(" "))

  // Turkish pairs I with ı and İ with i, which Unicode's default rules don't know.
  folded.replace("ı", "i").replace("i\u{307}", "i")
}

// This comes first, since a hidden character could part two spaces, or a letter and its accent.
fn as_shown(name: Str) -> Text {
  var shown = ""
  for c in name.chars {
    if not shows_as_nothing(c) { shown.push_char(c) }
  }

  shown.replace("\u{2800}", " ")  // Braille's blank
}

// Unicode's list leaves out the control characters, and four placeholders that have no width.
fn shows_as_nothing(c: Char) -> Bool {
  unicode.is_default_ignorable(c)
    or (unicode.category(c) is :control and not c.is_space())
    or c is '\u{fff9}'..='\u{fffc}'
}

expect of("Ana Ruíz") == of(each("Ana \u{200b} Ruíz", "Ana Rui\u{ad}\u{301}z", "A\u{feff}na Ruíz"))
expect of("Ana Ruiz") == of(each(" ana  RUIZ ", "Ana\u{a0}Ruiz", "\u{3000}Ana \t Ruiz\n"))
expect of("Ana Ruiz") != of(each("AnaRuiz", "Ana-Ruiz", "Ruiz Ana", "Ana Ruíz", "Ana Ruiz (IGN)"))
expect of("Sigríður Ólafs") == of(each("SIGRÍÐUR ÓLAFS", "Sigri\u{301}ður O\u{301}lafs"))
expect of("İpek Işık") == of("İPEK IŞIK") and of("Ali") == of(each("ALI", "ALİ"))
expect of("Strauß") == of("STRAUSS") and of("Οδυσσέας") == of("ΟΔΥΣΣΈΑΣ")
