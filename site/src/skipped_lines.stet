// The lines of a paste that weren't added, to check against the statement.
import ./lines { LineParts }
import ./statement { Row }

// If it `is_corrected`, the saved charge said this when it was pasted, and no longer does.
pub data Skipped { row: Row, is_corrected: Bool }

pub view SkippedLines(lines: List<Skipped>, on.dismiss) {
  if lines.is_empty() { return }

  <section class="card stack skipped" aria-label="Skipped lines">
    <div class="titled">
      <hgroup>
        <h2>"{lines.size.with_noun("line was", "lines were")} skipped"</h2>
        <p>"A charge with just the same card, date, merchant and amount was already here."</p>
      </hgroup>
      <button class="small" on.click={on.dismiss()}>"Dismiss"</button>
    </div>
    <ul class="lines">
      for skipped in lines key skipped.row.line {
        row = skipped.row
        <li>
          <div>
            <span class="line-number">"Line {row.line}"</span>
            <LineParts date={row.date} merchant={row.merchant} amount={row.amount}>
              if skipped.is_corrected { " " <span class="badge">"Corrected since"</span> }
            </LineParts>
          </div>
        </li>
      }
    </ul>
  </section>
}
