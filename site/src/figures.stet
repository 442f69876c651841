// How amounts and counts are written on every screen.
import locale
import ../../share/money { Money, currency }

pub fn dollars(amount: Money) -> Text { locale.money(amount, currency) }

pub fn charge_count(count: Int) -> Text { count.with_noun("charge", "charges") }

pub fn question_count(count: Int) -> Text { count.with_noun("question", "questions") }
