test "capitals, digits, punctuation and spaces don't tell merchants apart" {
  expect key(each("UBER *TRIP 8841", "Uber Trip", " uber-trip #12 ", "UBERTRIP")) == "ubertrip"
  expect key("McDonald’s №٣") == key("MCDONALD'S")
  expect key("CAFÉ 21") == key("Cafe\u{301}")
}

test "letters do, in any script" {
  expect key("Uber Trip") != key("Uber Eats")
  expect key("Café") != key("Cafe")
  expect key("東京駅") != key("大阪駅")
  expect key("किला") != key("कला")
}

test "names with no letters are one merchant" { expect key("76") == key("7-11") }

test "a number after a name never changes its key" (name: Text, number: u32) {
  expect key("{name} #{number}.") == key(name)
}

test "no character's capital makes another merchant" {
  for code in 0..0x2_0000 {
    name = "a{Char.of(code) else continue}z"
    expect key(unicode.upper(name)) == key(name) and key(unicode.lower(name)) == key(name)
  }
}

test "Turkish names match their capitals too" {
  expect key("İSTANBUL KIRMIZI") == key("İstanbul Kırmızı") and key("İPEK") == key("ipek")
}

test "an apostrophe is punctuation, even where Unicode calls it a letter" {
  expect key("Hawai\u{2bb}i Gas") == key("HAWAI'I GAS") and key("М\u{2bc}ясо") == key("М'ЯСО")
}

test "nothing that reads as punctuation or a digit, or can't be seen, makes another merchant" {
  var extras: List<Text> = ["7\u{fe0f}\u{20e3}"]  // a digit on a key cap
  apostrophes = "\u{2b9}\u{2ba}\u{2bb}\u{2bc}\u{2bd}\u{2be}\u{2bf}\u{2ee}"
  for c in apostrophes.chars { extras.push("{c}") }
  for code in 0..0x2_0000 {
    c = Char.of(code) else continue
    if unicode.is_punctuation_or_symbol(c)
        or unicode.is_digit(c)
        or unicode.is_default_ignorable(c) {
      extras.push("{c}")
    }
  }

  expect extras.filter(extra => key("a{extra}z") != "az") == []
}

test "of ASCII, just the letters count, wherever they stand" (bytes: List<u8>) {
  name = bytes.map(byte => byte & 0x7f).utf8_lossy()
  expect key(name).bytes == name.lower_ascii().bytes.filter(byte => byte is 'a'..='z')
}

test "a title is the tidiest spelling" {
  expect title(["Studio 54", "Studio 54"]) == "Studio 54"
  expect title(["SHELL 5741", "SHELL #22"]) == "SHELL"
  expect title(["UBER *TRIP 8841", "UBERTRIP", "Uber Trip 2"]) == "Uber Trip"
  expect title(["7-Eleven 12", "7-Eleven 340"]) == "7-Eleven"
  expect title(["7-11", "76"]) == "76"
}
