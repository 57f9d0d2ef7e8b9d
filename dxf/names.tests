import /problem { Damage }

fn decoded(value: [u8], code_page: CodePage = :windows_1252) -> Text {
  decode(Group { code: 8, value, line: 4 }, code_page)
}

test "a name may be in UTF-8, in Windows-1252 or escaped" {
  expect decoded("Bäume", each(CodePage.all)) == "Bäume"
  expect decoded(['B', 0xe4, 'u', 'm', 'e', 0x80, 0x96, 0x9f, 0xa0]) == "Bäume€–Ÿ\u{a0}"
  expect decoded(`B\U+00e4ume \U+D83C\U+DF33`) == "Bäume 🌳"
}

test "a name that can't be read is refused, and not guessed at" {
  expect decoded([0xca, 0xf7], :other) fails :malformed(Damage { line: 4, .. })
  expect decoded(each(`\U+12`, `\U+12G4`, `\U+123ä`, `\U+D83C`)) fails :malformed(_)
}

test CodePage.named {
  "ansi_1252" => :windows_1252
  "ANSI_936"  => :other
}

test "case doesn't tell names apart, but accents do" {
  expect key("BÄUME") == key("bäume") and key("Bäume") != key("Baume")
}

test "nor does the way that an accent is typed, or a space at either end" {
  expect key(each("Ba\u{308}ume", " Bäume\u{a0}")) == key("Bäume")
}

test "ß matches its own capital, and not ss" {
  expect key("MAẞE") == key("Maße") and key("MASSE") != key("Maße")
}

test encode {
  "Site roads" => "Site roads"
  "A ~ B"      => "A ~ B"
  " Roads "    => `\U+0020Roads\U+0020`
  "Bäume 🌳"   => `B\U+00E4ume \U+D83C\U+DF33`
  "a\n0\\"     => `a\U+000A0\U+005C`
}

test "a name is written as one line of ASCII that reads back the same" (name: Text) {
  expect encode(name).bytes.all(byte => byte is ' '..='~')
  expect decoded(encode(name).trim()) == name
}
