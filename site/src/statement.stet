// Reads rows that were copied from a statement or a spreadsheet: a date, a merchant and an amount.
import csv
import json { Json }
import time
import unicode
import ../../share/money { Amount, Money }
import ../../src/bank_text { BankText }

pub data Row { line: Int, date: time.Date, merchant: BankText, amount: Amount }
pub data Problem { line: Int, message: Text }

// It `needs_order` if any of its dates has slashes.
pub data Statement { rows: List<Row> = [], problems: List<Problem> = [], needs_order: Bool = false }

// How a bank writes a date that has slashes.
pub table DateOrder | label: Str {
  month_first       | "month/day/year"
  day_first         | "day/month/year"
}

pub DateOrder is Json

// With no order, each date that has slashes is a problem.
pub fn read(text: Str, order: DateOrder?) -> Statement {
  var statement = Statement {}
  for index, line in text.lines() {
    is_heading = index == 0 and not line.bytes.any(byte => byte.is_digit())
    if line.is_blank() or is_heading { continue }
    found = cells(line)
    if found.first()?.has('/') == true { statement.needs_order = true }
    row = read_row(index + 1, found, order) catch problem {
      statement.problems.push(problem)
      continue
    }

    statement.rows.push(row)
  }

  statement
}

fn read_row(line: Int, found: [Text], order: DateOrder?) -> Row {
  [date, merchant, amount] = found
    else fail Problem { line, message: "It needs just a date, a merchant and an amount." }

  Row {
    line,
    date: read_date(date, order) else fail Problem { line, message: date_problem(date, order) },
    merchant: BankText.of(merchant)
      else fail Problem { line, message: "It needs a merchant of up to 120 characters." },
    amount: read_amount(amount)
      else fail Problem { line, message: "“{amount}” isn't an amount such as 42.50." },
  }
}

// A spreadsheet puts tabs between cells, and a CSV file puts commas.
fn cells(line: Str) -> List<Text> {
  if line.has('\t') {
    return line.split('\t').list().map(cell => Text(unicode.trim(cell)))
  }

  rows = csv.rows(line, ',') catch _ { return [] }
  rows.flat_map(row => row.map(cell => Text(unicode.trim(cell))))
}

fn date_problem(text: Str, order: DateOrder?) -> Text {
  if text.has('/') and order is some(chosen) {
    "“{text}” isn't a date in the order {chosen.label}."
  } else {
    "“{text}” isn't a date such as 2027-02-15."
  }
}

fn read_date(text: Str, order: DateOrder?) -> time.Date? {
  if time.Date.parse(text) is some(date) { return date }
  [first, second, last] = text.split('/').list() else return none
  (month, day) = match try order {
    :month_first => (first, second)
    :day_first => (second, first)
  }

  century = match last.size {
    2 => "20"
    4 => ""
    else => return none
  }

  time.Date.parse("{century}{last}-{month.pad_start(2, fill: '0')}-{day.pad_start(2, fill: '0')}")
}

// A refund has a minus sign or parentheses.
fn read_amount(text: Str) -> Amount? {
  refund = text.strip_prefix("-") else text.strip_prefix("(")?.strip_suffix(")")
  unsigned = refund else text
  size = try read_unsigned(unsigned.strip_prefix("$") else unsigned)
  Amount.of(if refund is none { size } else { -size })
}

// A comma may only be between thousands, so that 12,50 is refused, and isn't taken for 1,250.
// Likewise a point may only come before cents, so that 1.250 isn't taken for 1.25.
fn read_unsigned(text: Str) -> Money? {
  if not text.bytes.all(byte => byte is '0'..='9' | '.' | ',') { return none }
  digits = text.replace(",", "")
  if text != digits and (text != digits.with_commas() or text.starts_with("0")) { return none }
  if text.cut('.').1 is some(cents) and cents.size > 2 { return none }
  Money.read(digits)
}
