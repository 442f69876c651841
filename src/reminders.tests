import test_tabs
import server/scenarios { becomes_true, checkpoint, last_as_reply, wait }
import ./helpers { Office }
import ./main { play }
import ./people { id_of }

with scenarios

test "Kim reminds Ann, whose mail counts her charges and gives none away" with test_tabs {
  play(() => {
    office = Office()
    office.taxis_for_ann([12.00, 3.00])
    _ = office.charge(office.bo_id, "Hotel", 90.00)
    (tab, since) = (office.kim.open_tab("/board"), checkpoint())
    tab.click("Remind Ann")
    expect tab.is_visible("Reminded now")
    expect becomes_true(20s, () => since.outgoing_calls("MAIL").size == 1)
    expect last_as_reply(since.outgoing_calls("MAIL Ann@example.com")).body.lines()
      == ["Could you say what you know about 2 card charges?", "", "https://app.example/questions"]
  })
}

test "nobody is reminded twice in an hour, of nothing, after leaving, or by a colleague" {
  play(() => {
    office = Office()
    office.taxis_for_ann([12.00])
    reminding = Server.reminders.send(office.ann_id)
    expect office.bo.send(reminding) fails e and e.kind is :forbidden
    expect office.kim.send(Server.reminders.send(office.bo_id)) fails e
      and e.message == "Bo has no questions left."

    office.kim.send(reminding)
    wait(59m)
    expect office.kim.send(reminding) fails e and e.message.contains("less than an hour ago")
    wait(1m)
    office.kim.send(reminding)
    office.kim.send(Server.people.set_disabled(office.ann_id, true))
    expect office.kim.send(reminding) fails e and e.message == "Ann has left."
  })
}

test "inviting someone again doesn't forget that they were reminded" {
  play(() => {
    office = Office()
    inviting = Server.people.invite("Di", "Di@example.com", :colleague)
    office.kim.send(inviting)
    di_id = id_of(office.kim, "Di")
    _ = office.charge(di_id, "Taxi", 12.00)
    office.kim.send(Server.reminders.send(di_id))
    office.kim.send(inviting)
    expect office.kim.send(Server.reminders.send(di_id)) fails e
      and e.message == "Di was reminded less than an hour ago."
  })
}
