// One button that answers several questions with last time's words.
import widgets/dialog
import widgets/toasts
import ../../src/answer { Words }
import ../../src/questions { Repeat }
import ../../src/shown { Line, Question }
import ./figures { charge_count, dollars, question_count }
import ./lines { Lines }
import ./remarks { Remarks }

// A question that the button would answer, with its panel's number and the charges that it would
// cover.
pub data Offer { question: Question, panel: Int, lines: List<Line>, words: Words }

const least_to_offer = 2

// `on.done` is told what was answered.
pub view RepeatAll(offers: List<Offer>, on.done: List<Offer>) {
  // This is a copy, so that nothing can join the list while it's being read.
  var listed: List<Offer>? = none

  fn explain(confirmed: List<Offer>) {
    // A list that was refused is out of date, so it's closed too.
    on_exit(() => { @listed = none })
    _ = await Server.questions.repeat_answers(confirmed.map(it => Repeat {
      ticked: it.lines.map(line => line.version),
      words: it.words,
    }))

    toasts.show("Thanks! You've explained {summary(confirmed)}.", kind: :success, duration: 15s)
    on.done(confirmed)
  }

  if offers.size >= least_to_offer {
    <button on.click={@listed = copy offers}>"Same as last time for all"</button>
  }
  if @listed is some(listed) {
    <dialog.Dialog class="repeats" aria-label="Same as last time" on.close={@listed = none}>
      <hgroup>
        // With the focus here, a long list starts at its top, and not at the buttons.
        <h2 tabindex="-1" autofocus>"Same as last time?"</h2>
        <p>"This explains {summary(listed)}, as for work."</p>
      </hgroup>
      <div class="stack offers">
        for offer in listed key offer.question.id { <ListedOffer offer={offer}/> }
      </div>
      <footer>
        <button on.click={@listed = none}>"Cancel"</button>
        <button class="primary" on.click={await explain(listed)}>
          "Explain {question_count(listed.size)}"
        </button>
      </footer>
    </dialog.Dialog>
  }
}

// An answer only covers charges that were shown, and this question may be behind "Show the rest".
view ListedOffer(offer: Offer) {
  live question = offer.question
  live left_out = offer.question.lines.size - offer.lines.size

  <article class="stack">
    <hgroup>
      <h3>
        {@question.title}
        if not @question.is_own_card { <small>" on {@question.cardholder}'s card"</small> }
      </h3>
      <p><q>{offer.words}</q></p>
    </hgroup>
    <Remarks question={@question}/>
    <Lines lines={offer.lines}/>
    if @left_out > 0 {
      <small class="muted">"{@left_out} left out will stay open"</small>
    }
  </article>
}

fn summary(offers: [Offer]) -> Text {
  lines = offers.flat_map(it => copy it.lines)
  total = dollars(lines.sum(line => line.amount))
  "{question_count(offers.size)} about {charge_count(lines.size)}, {total} in all"
}
