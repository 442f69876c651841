// The lines of a paste that weren't added, to check against the statement.
import ./lines { LineParts }
import ./statement { Row }

pub view SkippedLines(rows: List<Row>, on.dismiss) {
  if rows.is_empty() { return }

  <section class="card stack skipped" aria-label="Skipped lines">
    <div class="titled">
      <hgroup>
        <h2>"{rows.size.with_noun("line was", "lines were")} skipped"</h2>
        <p>"A charge with just the same card, date, merchant and amount was already here."</p>
      </hgroup>
      <button class="small" on.click={on.dismiss()}>"Dismiss"</button>
    </div>
    <ul class="lines">
      for row in rows key row.line {
        <li>
          <div>
            <span class="line-number">"Line {row.line}"</span>
            <LineParts date={row.date} merchant={row.merchant} amount={row.amount}/>
          </div>
        </li>
      }
    </ul>
  </section>
}
