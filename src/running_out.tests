// What the screens say of a voucher that has run out.
import test_tabs { css }
import server/scenarios { wait }
import ./helpers { Cast, answer, ask, close_case, open_case, open_for, texts_for }
import ./main { play }

// The texts that match `selector`, which the thread and the record have to agree on.
fn shown(cast: Cast, selector: Str) -> List<Text> {
  tab = cast.tia.open_tab("/cases/{cast.id}")
  in_thread = tab.texts(css(selector))
  tab.click("Record of days")
  expect tab.texts(css(selector)) == in_thread
  tab.close()
  in_thread
}

test "days that are added after a voucher ran out don't move the day that it did"
    with scenarios, test_tabs {
  set_time_limit(2m)
  play(() => {
    cast = open_case(deadline: "2027-03-05")
    _ = open_for(cast.cam, "Tom", deadline: "2027-03-10")
    wait(24h * 7)
    _ = ask(cast.tia, cast.id, :office)
    wait(24h * 10)
    expect shown(cast, ".figure") == ["Monday, Mar 15", "Ran out 13 days ago", "10 days"]
    expect shown(cast, ".ran-out") == [
      "The voucher ran out at the end of Mar 5, 2027, and 10 of the added days came after that.",
    ]

    tia = cast.tia.open_tab("/")
    expect tia.texts(css(".facts > *"))
      == ["Ran out 13 days ago", "Deadline Mar 15, 10 days added back"]
    tia.click("12 Elm St")
    expect tia.has_text(css(".story"), "Added days won't revive a voucher that has run out.")

    // Tom's deadline is the earlier one, but his voucher ran out later.
    expect cast.cam.open_tab("/").texts(css("tbody td:nth-child(4)"))
      == ["Ran out 13 days ago", "Ran out 8 days ago"]
  })
}

test "a last day that's added back isn't the day that a voucher ran out" with scenarios, test_tabs {
  set_time_limit(2m)
  play(() => {
    cast = open_case(deadline: "2027-03-05")
    wait(24h * 4)
    first = ask(cast.tia, cast.id, :office)
    wait(24h * 3)
    answer(cast.cam, cast.id, first)
    expect shown(cast, ".figure, .ran-out") == ["Monday, Mar 8", "Last day", "3 days"]
    expect texts_for(cast.tia, cast.id, ".story") == ["Today is waiting on nobody."]
    wait(24h)
    expect shown(cast, ".figure, .ran-out") == ["Monday, Mar 8", "Ran out 1 day ago", "3 days"]
    expect texts_for(cast.tia, cast.id, ".story")
      == ["Today is waiting on nobody. Added days won't revive a voucher that has run out."]

    second = ask(cast.tia, cast.id, :office)
    wait(48h)
    answer(cast.cam, cast.id, second)
    wait(24h)
    expect shown(cast, ".figure") == ["Wednesday, Mar 10", "Ran out 4 days ago", "5 days"]
    line = "The voucher ran out at the end of Mar 8, 2027, and 2 of the added days came after that."
    expect shown(cast, ".ran-out") == [line]

    close_case(cast.cam, cast.id, :expired)
    wait(72h)
    expect shown(cast, ".ran-out") == [line]
  })
}
