// Who is sent the words that a note quotes.
import test_tabs { css }
import server/scenarios { wait }
import ./answers
import ./board
import ./helpers { Office, shown_to }
import ./main { play }
import ./questions

with scenarios

const secret = "My treatment, I will pay it back"

test "when Kim moves a question that she asked again, Bo gets her note without Ann's words"
    with test_tabs {
  play(() => {
    office = Office()
    office.enter(office.ann_id, [("Clinic", 300.00)])
    id = office.ann.send(Server.questions.explain(shown_to(office.ann), :personal, secret))
    office.kim.send(Server.answers.send_back(id, office.ann_id, "When?"))
    (ann, bo) = (office.ann.open_tab("/questions"), office.bo.open_tab("/questions"))
    expect ann.texts(css(".remarks q")) == ["When?", secret]

    _ = office.kim.send(Server.questions.pass_on(shown_to(office.ann), office.bo_id, ""))
    wait(15s)
    expect bo.texts(css(".remarks q")) == ["When?"] and not bo.received_text().contains("treatment")
    expect office.kim.post_call(Server.board.desks()).contains(secret)

    _ = office.kim.send(Server.questions.pass_on(shown_to(office.bo), office.ann_id, ""))
    wait(15s)
    expect ann.texts(css(".remarks q")) == ["When?", secret]
  })
}
