// Each merchant's id is its one beginning.
fn owner(text: Str, beginnings: [Beginning]) -> Text? {
  catalog =
    Catalog(beginnings.map(it => (Text(it), NamedMerchant { name: "A name", beginnings: [it] })))
  catalog.owner_of(bank_text.letters(text))
}

test "a text belongs to the longest beginning that it starts with, counting only letters" {
  beginnings: List<Beginning> = ["U-B-E-R 1234567890", "Uber Eats", "UBERTO"]
  ordered = each(beginnings, beginnings.reversed())
  expect owner(each("UBER *TRIP K3X9P", "uber", "42 Uber Eat"), ordered) == "U-B-E-R 1234567890"
  expect owner("UBEREATS 8005928996", ordered) == "Uber Eats"
  expect owner("UBERTO'S PIZZA", ordered) == "UBERTO"
  for text in ["Ube", "My Uber", "76", "A name"] { expect owner(text, ordered) is none }
}

test "a beginning ends at a whole letter, however its accents are written" {
  expect owner(each("Café 9", "Cafe\u{301} 9", "Cafe\u{200d}\u{301}"), ["Cafe"]) is none
  expect owner("CAFE\u{301} NERO", ["Café"]) == "Café"
  expect owner("Ọ̀ba", ["Ọ"]) is none and owner("Ọ̀ba", ["Ọ̀"]) == "Ọ̀"
  expect owner("कला", ["कल"]) is none and owner("कला", ["कल", "क"]) == "क"
  expect owner("東京駅", ["東京"]) == "東京"
}
