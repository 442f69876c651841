// The answers that have come in since the bookkeeper was last here.
import icons { Icon }
import widgets/dialog
import widgets/toasts
import ../../src/answers
import ../../src/earlier { Earlier }
import ../../src/shown { Explanation }
import ./explanation { ExplanationPanel }
import ./figures { charge_count, dollars }
import ./layout { NoteField }
import ./receiver_field { ReceiverField }
import ./shell { Shell }

view AnswersScreen() at "/answers" in Shell {
  live waiting = await Server.answers.to_book()

  <title>"Answers"</title>
  <main class="flow reading">
    <header>
      <hgroup>
        <h1>"Answers"</h1>
        if not @waiting.is_empty() { <p>{summary(@waiting.map(it => copy it.explanation))}</p> }
      </hgroup>
    </header>
    if @waiting.is_empty() {
      <div class="empty">
        <Icon name={icons.inbox}/>
        <h2>"No answers to book"</h2>
        <p>"Each answer waits here until you've put it in the books."</p>
      </div>
    }
    for item in @waiting key item.explanation.answer.id {
      <Review explanation={item.explanation} earlier={item.earlier}/>
    }
  </main>
}

view Review(explanation: Explanation, earlier: List<Earlier>) {
  var is_asking = false

  <ExplanationPanel explanation={explanation} earlier={earlier}>
    <button on.click={@is_asking = true}>"Ask again"</button>
    <button class="primary" on.click={book(explanation.answer.id, explanation.title)}>
      <Icon name={icons.check}/>
      "Mark as booked"
    </button>
  </ExplanationPanel>
  if @is_asking {
    <AskAgain explanation={explanation} on.close={@is_asking = false}/>
  }
}

view AskAgain(explanation: Explanation, on.close) {
  <dialog.Dialog aria-label="Ask again" on.close={on.close()}>
    // allow(unchecked-edit): The id names the very answer that was read.
    <form on.submit={await Server.answers.send_back(explanation.answer.id, form)}>
      <hgroup>
        <h2>"Ask again about {explanation.title}"</h2>
        <p>"This answer is dropped, and its charges are open again."</p>
      </hgroup>
      <NoteField label="What would you like to know?"/>
      <ReceiverField label="Ask" lines={explanation.lines} initial_id={explanation.writer_id}/>
      <footer>
        <button type="button" on.click={on.close()}>"Cancel"</button>
        <button class="primary">"Send"</button>
      </footer>
    </form>
  </dialog.Dialog>
}

// This is outside the panel, so that Undo still works once that has gone.
action book(answer_id: Text, title: Text) {
  skip if running for answer_id

  await Server.answers.set_booked(answer_id, true)
  offer_undo(answer_id, title)
}

action offer_undo(answer_id: Text, title: Text) {
  restart if running

  if await toasts.show_with_button("{title} is booked.", "Undo", kind: :success) {
    await Server.answers.set_booked(answer_id, false)
  }
}

fn summary(waiting: [Explanation]) -> Text {
  answers = waiting.size.with_noun("answer", "answers")
  charges = charge_count(waiting.sum(it => it.lines.size))
  "{answers} to book, covering {charges} and {dollars(waiting.sum(it => it.total))}"
}
