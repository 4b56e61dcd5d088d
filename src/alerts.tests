import server/scenarios { checkpoint, last_as_reply, wait }
import ./main { play }
import ./runs { pack }
import ./systems { Packhouse }
import ./work { booked_for_noon }
import ./history

test "a developer gets one mail when their change is flagged, and none for other runs"
    with scenarios {
  play(() => {
    (Packhouse { thandi, pieter, cartons, bagging, .. }, id) = booked_for_noon()
    since = checkpoint()
    pack(pieter, bagging, 1, "12:00", "17:00")
    pack(pieter, cartons, 1, "12:30", "17:00")
    pack(pieter, cartons, 2, "12:30", "17:00")
    wait(1m)

    mails = since.outgoing_calls("MAIL Thandi@example.com")
    expect mails.size == 1
    expect last_as_reply(mails)
      .contains("“Upgrade” is flagged. Cartons is packing on Mon 1 Mar, 12:30–17:00.")
    expect last_as_reply(mails).contains("https://app.example/changes/{id}")
    expect thandi.send(Server.history.of_change(id)).map(entry => entry.who)
      == ["Pieter", "Thandi", "Thandi"]
  })
}
