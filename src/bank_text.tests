test "capitals, digits, punctuation and spaces don't tell merchants apart" {
  expect letters(each("UBER *TRIP 8841", "Uber Trip", " uber-trip #12 ", "UBERTRIP")) == "ubertrip"
  expect letters("McDonald’s №٣") == letters("MCDONALD'S")
  expect letters("CAFÉ 21") == letters("Cafe\u{301}")
}

test "letters do, in any script" {
  expect letters("Uber Trip") != letters("Uber Eats")
  expect letters("Café") != letters("Cafe")
  expect letters("東京駅") != letters("大阪駅")
  expect letters("किला") != letters("कला")
}

test "texts with no letters are one merchant" { expect letters("76") == letters("7-11") }

test "a number after a text never changes its letters" (text: Text, number: u32) {
  expect letters("{text} #{number}.") == letters(text)
}

test "no character's capital makes another merchant" {
  for code in 0..0x2_0000 {
    text = "a{Char.of(code) else continue}z"
    expect letters(unicode.upper(text)) == letters(text)
      and letters(unicode.lower(text)) == letters(text)
  }
}

test "Turkish texts match their capitals too" {
  expect letters("İSTANBUL KIRMIZI") == letters("İstanbul Kırmızı")
    and letters("İPEK") == letters("ipek")
}

test "an apostrophe is punctuation, even where Unicode calls it a letter" {
  expect letters("Hawai\u{2bb}i Gas") == letters("HAWAI'I GAS")
    and letters("М\u{2bc}ясо") == letters("М'ЯСО")
}

test "nothing that reads as punctuation or a digit, or can't be seen, makes another merchant" {
  var extras: List<Text> = ["7\u{fe0f}\u{20e3}"]  // a digit on a key cap
  apostrophes = "\u{2b9}\u{2ba}\u{2bb}\u{2bc}\u{2bd}\u{2be}\u{2bf}\u{2ee}"
  for c in apostrophes.chars { extras.push("{c}") }
  for code in 0..0x2_0000 {
    c = Char.of(code) else continue
    if unicode.is_punctuation_or_symbol(c)
        or unicode.is_digit(c)
        or unicode.is_default_ignorable(c) {
      extras.push("{c}")
    }
  }

  expect extras.filter(extra => letters("a{extra}z") != "az") == []
}

test "of ASCII, just the letters count, wherever they stand" (bytes: List<u8>) {
  text = bytes.map(byte => byte & 0x7f).utf8_lossy()
  expect letters(text).bytes == text.lower_ascii().bytes.filter(byte => byte is 'a'..='z')
}

test "a title is the tidiest spelling" {
  expect title(["Studio 54", "Studio 54"]) == "Studio 54"
  expect title(["SHELL 5741", "SHELL #22"]) == "SHELL"
  expect title(["UBER *TRIP 8841", "UBERTRIP", "Uber Trip 2"]) == "Uber Trip"
  expect title(["7-Eleven 12", "7-Eleven 340"]) == "7-Eleven"
  expect title(["7-11", "76"]) == "76"
}
