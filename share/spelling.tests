// These go by Unicode's own lists, and not by the characters that someone thought of.

fn chars_with(property: Str) -> List<Char> {
  ranges = unicode.property_ranges(property) else panic("Unicode has that property")
  var chars = List<Char>()
  for range in ranges.chunks(2) {
    for code in range[0]..=range[1] { chars.push(Char.of(u32(code)) else continue) }
  }

  chars
}

test "every dash is a hyphen" {
  expect chars_with("Dash").filter(c => key("a{c}b") != "a-b") == []
}

test "every quotation mark is a single one or a double one" {
  singles = "'‘’‚‛‹›「」｢｣﹁﹂＇"
  for c in chars_with("Quotation_Mark") {
    expect key("a{c}b") == if singles.contains("{c}") { "a'b" } else { "a\"b" }
  }
}

test "so are the ʻokina, the primes and the ornamental quotation marks" {
  for c in "ʻʼʽ`´′\u{2035}\u{2b9}\u{374}❛❜❟❮❯".chars { expect key("a{c}b") == "a'b" }
  for c in "\u{2033}\u{2036}\u{2ba}\u{2ee}\u{275d}\u{275e}❠\u{1f676}\u{1f677}\u{1f678}".chars {
    expect key("a{c}b") == "a\"b"
  }
}

test "a full-width, small or upright form of one is the same as its plain form" {
  for c in chars_with("Assigned") {
    plain = key(unicode.nfkc("{c}"))
    if plain is "'" | "\"" | "-" { expect key("{c}") == plain }
  }
}

test "no letter of an alphabet, and no digit, is taken for one" {
  for c in chars_with(each("Cased_Letter", "Other_Letter", "Number")) {
    expect key("{c}") is not "'" | "\"" | "-"
  }
}

test "the lookalikes that README.md names are still two names" {
  for (one, other) in [
    ("Müller", "Muller"),
    ("Ana", "\u{410}na"),
    ("Ana", "\u{ff21}na"),
    ("12\"", "12''"),
    ("12\"", "12'"),
    ("Smith-Jones", "Smith--Jones"),
    ("Smith-Jones", "Smith - Jones"),
    ("Smith-Jones", "Smith Jones"),
    ("Smith-Jones", "Smith\u{30fc}Jones"),
    ("Sa'id", "Sa\u{2bf}id"),
    ("Sa'id", "Sa\u{2be}id"),
    ("Sa'id", "Sa\u{5f3}id"),
    ("Sa'id", "Sa\u{a78c}id"),
  ] {
    expect key(one) != key(other)
  }
}
