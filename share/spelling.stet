// When two names that people have typed are the same name.
import unicode

// Names have the same key if they differ only in capitals, in spacing, in characters that can't be
// seen, or in the style of an apostrophe, a quote or a dash. Accents count.
//
// The cupboard is saved under these keys, so a change here needs one like src/respelling.stet.
pub fn key(name: Str) -> Text {
  var visible = "", plain = ""
  for c in name.chars {
    if not unicode.is_default_ignorable(c) { visible.push_char(c) }
  }

  for c in unicode.name_key(visible).chars { plain.push_char(plainest(c)) }

  // Turkish pairs I with ı and İ with i, so all four have to be one letter.
  unicode.words(plain).join(" ").replace("ı", "i").replace("i\u{307}", "i")
}

// Phones curl a quote as it's typed, a laptop doesn't, and each language has its own.
table plainest(c: Char) -> Char {
  '\u{2018}'..='\u{201b}'                => '\''  // curled and low
  '\u{2039}' or '\u{203a}'               => '\''  // angled
  '\u{2bb}'..='\u{2bd}' or '`' or '´'    => '\''  // the ʻokina, and bare accents
  '\u{2032}' or '\u{2035}' or '\u{2b9}'  => '\''  // primes
  '\u{ff07}' or '\u{ff40}'               => '\''  // full-width
  '\u{300c}' or '\u{fe41}' or '\u{ff62}' => '\''  // opening corners
  '\u{300d}' or '\u{fe42}' or '\u{ff63}' => '\''  // closing corners
  '\u{275b}' or '\u{275c}' or '\u{275f}' => '\''  // ornaments
  '\u{276e}' or '\u{276f}'               => '\''

  '\u{201c}'..='\u{201f}' or '\u{2e42}'  => '"'  // curled and low
  '«' or '»'                             => '"'  // angled
  '\u{2033}' or '\u{2036}' or '\u{2ba}'  => '"'  // primes
  '\u{301d}'..='\u{301f}' or '\u{ff02}'  => '"'  // full-width
  '\u{300e}' or '\u{fe43}'               => '"'  // opening corners
  '\u{300f}' or '\u{fe44}'               => '"'  // closing corners
  '\u{275d}' or '\u{275e}' or '\u{2760}' => '"'  // ornaments
  '\u{1f676}'..='\u{1f678}' or '\u{2ee}' => '"'

  '\u{2010}'..='\u{2015}'                => '-'  // hyphens and dashes
  '\u{2e3a}' or '\u{2e3b}'               => '-'  // longer ones
  '\u{2212}' or '\u{207b}' or '\u{208b}' => '-'  // minus signs
  '\u{ff0d}' or '\u{fe58}' or '\u{fe63}' => '-'  // full-width and small
  '\u{fe31}' or '\u{fe32}' or '\u{2e5d}' => '-'  // upright and slanted
  '\u{2053}' or '\u{301c}' or '\u{3030}' => '-'  // wavy
  '\u{2e17}' or '\u{2e40}' or '\u{30a0}' => '-'  // doubled
  '\u{58a}' or '\u{5be}' or '\u{1400}'   => '-'  // other scripts' hyphens
  '\u{1806}' or '\u{2e1a}'               => '-'
  '\u{10d6e}' or '\u{10ead}'             => '-'

  else                                   => c
}
