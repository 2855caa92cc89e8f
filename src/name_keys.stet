// When two people's names are the same.
import unicode

// Names have the same key if they differ only in their capitals or their spacing.
pub fn of(name: Str) -> Text {
  folded = unicode.name_key(unicode.words(name).join(" "))

  // Turkish pairs I with ı and İ with i, which Unicode's default rules don't know.
  folded.replace("ı", "i").replace("i\u{307}", "i")
}

expect of("Ana Ruiz") == of(each(" ana  RUIZ ", "Ana\u{a0}Ruiz", "\u{3000}Ana \t Ruiz\n"))
expect of("Ana Ruiz") != of(each("AnaRuiz", "Ana-Ruiz", "Ruiz Ana", "Ana Ruíz", "Ana Ruiz (IGN)"))
expect of("Sigríður Ólafs") == of(each("SIGRÍÐUR ÓLAFS", "Sigri\u{301}ður O\u{301}lafs"))
expect of("İpek Işık") == of("İPEK IŞIK") and of("Ali") == of(each("ALI", "ALİ"))
expect of("Strauß") == of("STRAUSS") and of("Οδυσσέας") == of("ΟΔΥΣΣΈΑΣ")
