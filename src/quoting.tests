// Who is sent the words that a note quotes.
import test_tabs { css }
import server/scenarios { TestClient, wait }
import ./account { signed_in }
import ./answer { Answer, EarlierAnswer }
import ./answers
import ./board
import ./charge { Charge, Note }
import ./helpers { Office, details, explain_all, pass_all, shown_to }
import ./main { play }
import ./people
import ./questions

with scenarios

const secret = "My treatment, I will pay it back"

test "when Kim moves a question that she asked again, Bo gets her note without Ann's words"
    with test_tabs {
  play(() => {
    office = Office()
    office.charge_each(office.ann_id, [("Clinic", 300.00)])
    id = office.ann.send(Server.questions.explain(shown_to(office.ann), :personal, secret))
    office.kim.send(Server.answers.send_back(id, office.ann_id, "When?"))
    (ann, bo) = (office.ann.open_tab("/questions"), office.bo.open_tab("/questions"))
    expect ann.texts(css(".remarks q")) == ["When?", secret]

    _ = office.kim.send(Server.questions.pass_on(shown_to(office.ann), office.bo_id, ""))
    wait(15s)
    expect bo.texts(css(".remarks q")) == ["When?"] and not bo.received_text().contains("treatment")
    expect office.kim.post_call(Server.board.desks()).contains(secret)

    _ = office.kim.send(Server.questions.pass_on(shown_to(office.bo), office.ann_id, ""))
    wait(15s)
    expect ann.texts(css(".remarks q")) == ["When?", secret]
  })
}

fn quotes(person: TestClient) -> List<Text> {
  person.send(Server.questions.mine())[0].remarks.filter_map(remark => match remark.reason {
    :asked_again(words) => some("{remark.text} {words}")
    else => none
  })
}

test "two people who gave the same words are each quoted only under the note that asked them" {
  play(() => {
    office = Office()
    office.taxis_for_ann([12.00])
    for (person, id, note, next_id) in [
      (office.ann, office.ann_id, "Ann?", office.bo_id),
      (office.bo, office.bo_id, "Bo?", office.ann_id),
    ] {
      office.kim.send(Server.answers.send_back(explain_all(person, text: "Lunch"), id, note))
      if id == office.bo_id { expect quotes(person) == ["Ann? ", "Bo? Lunch"] }
      _ = office.kim.send(Server.questions.pass_on(shown_to(person), next_id, ""))
    }

    expect quotes(office.ann) == ["Ann? Lunch", "Bo? "]
    _ = office.kim.send(Server.questions.pass_on(shown_to(office.ann), office.kim_id, ""))
    expect quotes(office.kim) == ["Ann? Lunch", "Bo? Lunch"]
  })
}

test "Bo is quoted Ann's words only while he's a bookkeeper" {
  play(() => {
    office = Office()
    _ = office.charge(office.ann_id, "Clinic", 300.00)
    id = office.ann.send(Server.questions.explain(shown_to(office.ann), :personal, "My treatment"))
    office.kim.send(Server.answers.send_back(id, office.ann_id, "When?"))
    pass_all(office.ann, office.bo_id)
    expect quotes(office.bo) == ["When? "]

    admin = signed_in("admin")
    admin.send(Server.people.set_role(office.bo_id, :bookkeeper))
    expect quotes(office.bo) == ["When? My treatment"]
    admin.send(Server.people.set_role(office.bo_id, :colleague))
    expect quotes(office.bo) == ["When? "]
  })
}

test "a quote from before earlier answers were kept has no writer, whoever says the same later" {
  note = Note { author_id: "kim", reason: :asked_again("Lunch"), text: "Who?", at: Moment.epoch() }
  var saved = Charge { ..Charge(details("ann", "Taxi", 12.00)), notes: [note] }
  expect saved.quoted_writer(note) is none

  answer = Answer { id: "a", kind: :business, text: "Lunch", at: note.at + 1h }
  saved.earlier_answers.push(EarlierAnswer { answer, writer_id: "bo", ending: :sent_back("kim") })
  expect saved.quoted_writer(note) is none
}
