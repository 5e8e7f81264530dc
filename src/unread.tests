import test_tabs { css, wait }
import server/scenarios
import ./helpers { open_case, say }
import ./main { play }
import ./posting
import ./cases

test "what the others wrote is new until the thread is opened" with scenarios, test_tabs {
  play(() => {
    cast = open_case()
    say(cast.tia, cast.id, "Mine")
    for text in ["First", "Second"] { say(cast.leo, cast.id, posting.MessageText(text)) }
    tab = cast.tia.open_tab("/")
    expect tab.texts(css(".unread")) == ["2 new"]
    tab.click("12 Elm St")
    expect tab.count(css(".message .unread")) == 2
    tab.back()
    wait(3s)
    expect tab.count(css(".unread")) == 0
    expect cast.cam.open_tab("/").texts(css(".unread")) == ["3 new"]
  })
}

test "a late or made-up count changes nothing" with scenarios {
  play(() => {
    cast = open_case()
    for _ in 0..3 { say(cast.leo, cast.id, "Hello") }
    for shown in [2, 1, -1, 4] { cast.tia.send(Server.unread.mark_read(cast.id, shown)) }
    expect cast.tia.send(Server.cases.mine())[0].unread == 1
  })
}
