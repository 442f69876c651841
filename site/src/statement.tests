fn rows(text: Str, order: DateOrder = :month_first) -> List<Text> {
  read(text, order).rows.map(row => "{row.date}|{row.merchant}|{row.amount}")
}

test "rows are read from a spreadsheet or a CSV file, without the heading or blank lines" {
  text =
    "Date\tPayee\tAmount\r\n2027-02-03\tJoe's \"Diner\", NY\t$1,204.5\r\n\n2/4/27, Taxi ,(3.00)\n"
  expect rows(text) == ["2027-02-03|Joe's \"Diner\", NY|1204.50", "2027-02-04|Taxi|-3.00"]
  expect read(text, :month_first).problems.is_empty()
  expect rows(`02/04/2027,"Hotel, Inc","-$1,000"`) == ["2027-02-04|Hotel, Inc|-1000.00"]
}

test "a date with slashes is read in the order that was chosen, and not at all until one is" {
  expect rows("2/4/2027\tTaxi\t1", order: :day_first) == ["2027-04-02|Taxi|1.00"]
  unread = read("2027-02-15,Bus,3\n{each("2/4/27", "4/4/27", "25/12/2026")},Taxi,1", none)
  expect unread.needs_order and unread.problems.map(it => it.line) == [2]
}

test "a slash in a heading or a merchant needs no order" {
  statement = read("Date (d/m/y),Payee,Amount\n2027-02-15,24/7 Taxi,3", none)
  expect not statement.needs_order and statement.problems.is_empty() and statement.rows.size == 1
}

test "a date with slashes can't begin with a year in full" {
  expect read_date("2026/04/02", each(DateOrder.all)) is none
}

test "whatever is in doubt is refused" {
  expect read_amount(each("12,50", "1.234,50", "1,23,456", "1e3", "--5", "(5", "0", "1.005", ""))
    is none
  expect read_date(each("2/30/2027", "13/1/2027", "2/4", "2/4/202", "Feb 4"), :month_first) is none
}

test "a dot between thousands, or a comma before decimals, isn't taken for the other" {
  expect read_amount(each("1.250", "-12.000", "0,125")) is none
}

test "each line that can't be read is named" {
  statement = read("2/4/27,Taxi,1,204.50\n2/4/27,Taxi,5\n2/4/27,,5\nsoon,Taxi,five", :month_first)
  expect statement.problems.map(it => it.line) == [1, 3, 4] and statement.rows.size == 1
}

test "any amount is read back to the cent" (amount: Amount) {
  expect read_amount("{amount}".with_commas()) == amount
}

test "however a statement writes an amount, it's read exactly or refused" (tens: u16) {
  whole = Int(tens) * 10 + each(0, 5)
  (thousands, point) = each((",", "."), (".", ","), (" ", ","), ("", ","))
  (fraction, cents) = each(("", 0), ("5", 50), ("05", 5))
  text = whole.with_commas().replace(",", thousands)
    + if fraction == "" { "" } else { point + fraction }
  if read_amount(text) is some(amount) { expect amount.units == whole * 100 + cents }
}

test "any text can be pasted" (text: Text, order: DateOrder?) { _ = read(text, order) }
