import server/scenarios { TestClient }
import ./changes { describe }
import ./main { play }
import ./runs { pack }
import ./systems { Packhouse, packhouse }

fn offered(person: TestClient, id: Str) -> List<Text> {
  person.send(Server.bookings.gaps(id)).map(gap => clock.span_text(gap.span))
}

test "a gap fits installing and undoing, between the runs of the lines that matter" with scenarios {
  play(() => {
    Packhouse { thandi, pieter, cartons, bagging, labels, grading } = packhouse()
    pack(pieter, cartons, 1, "06:00", "12:00")
    pack(pieter, cartons, 1, "13:00", "17:00")  // The hour before this fits exactly.

    // There's time to install before this, but not to undo.
    pack(pieter, cartons, 1, "17:59", "02:00")
    pack(pieter, bagging, 1, "12:30", "04:00")

    to_grading = describe(thandi, [copy grading])
    expect offered(thandi, to_grading)
      == ["Mon 1 Mar, 12:00–13:00", "Tue 2 Mar, 02:00 to Mon 15 Mar, 11:05"]
    expect thandi.send(Server.bookings.gaps(to_grading)).map(gap => gap.is_unplanned)
      == [false, true]
    expect offered(thandi, describe(thandi, [grading, labels]))
      == ["Tue 2 Mar, 04:00 to Mon 15 Mar, 11:05"]
  })
}
