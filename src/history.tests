import calls { Edit, Seen }
import test_tabs { css }
import server/scenarios
import ./main { play }
import ./runs { lemons, pack }
import ./systems { Packhouse, SystemDetails, packhouse }
import ./work { booked_for_noon }

test "the history says who did what, and a change shows its own part" with scenarios, test_tabs {
  play(() => {
    (Packhouse { thandi, pieter, cartons, grading, .. }, id) = booked_for_noon()
    pack(pieter, cartons, 2, "06:00", "17:00")
    pieter.send(Server.runs.remove(Seen.of(pieter.send(Server.runs.list())[0])))
    details = copy thandi.send(Server.systems.list())[1].details
    _ = thandi.send(Server.systems.update(grading, Edit.of(details, SystemDetails {
      ..details,
      line_ids: [],
    })))

    tab = pieter.open_tab("/history")
    expect tab.texts(css(".history p"))[..3] == [
      "Thandi changed Grading (for Cartons) to Grading (for no line)",
      "Pieter removed Lemons on Cartons (Tue 2 Mar, 06:00–17:00)",
      "Pieter added Lemons on Cartons (Tue 2 Mar, 06:00–17:00)",
    ]
    tab.visit("/changes/{id}")
    expect tab.texts(css(".history p"))
      == ["Thandi booked “Upgrade” for Mon 1 Mar, 12:00–13:00", "Thandi described “Upgrade”"]
  })
}

test "older entries are on a second page" with scenarios, test_tabs {
  play(() => {
    Packhouse { pieter, cartons, bagging, .. } = packhouse()
    for line in [cartons, bagging] {
      for day in [2, 16] {
        pieter.send(Server.runs.add(lemons(line, day, "06:00", "17:00"), 12))
      }
    }

    tab = pieter.open_tab("/history")
    tab.click("Older")
    expect tab.texts(css(".history p"))
      == ["Thandi added the line Bagging", "Thandi added the line Cartons"]
  })
}
