// When two names that people have typed are the same name.
import unicode

// Names have the same key if they differ only in capitals, in spacing, in characters that can't be
// seen, or in the style of an apostrophe, a quote or a dash. Accents count.
pub fn key(name: Str) -> Text {
  var plain = ""
  for c in name.chars {
    if not unicode.is_default_ignorable(c) { plain.push_char(plainest(c)) }
  }

  // Turkish pairs I with ı and İ with i, so all four have to be one letter.
  unicode.words(unicode.name_key(plain)).join(" ").replace("ı", "i").replace("i\u{307}", "i")
}

// Phones curl a quote as it's typed, and a laptop doesn't.
table plainest(c: Char) -> Char {
  '‘' or '’' or 'ʼ' or '`' or '´'       => '\''
  '“' or '”'                            => '"'
  '\u{2010}'..='\u{2015}' or '\u{2212}' => '-'
  else                                  => c
}
