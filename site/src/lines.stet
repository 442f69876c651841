// Charges, ruled like a statement.
import locale
import time
import ../../share/money { Money }
import ../../src/shown { Line }
import ./figures { dollars }

pub view Lines(lines: List<Line>) {
  <ul class="lines">
    for line in lines key line.version.id {
      <li>
        <div><LineParts date={line.date} merchant={line.merchant} amount={line.amount}/></div>
      </li>
    }
  </ul>
}

// `children` come after the merchant.
pub view LineParts(date: time.Date, merchant: Str, amount: Money, children: view()) {
  <span class="day">{locale.date(date)}</span>
  <span class="merchant">{merchant} children()</span>
  <span class="amount">{dollars(amount)}</span>
}
