import test_tabs { css, wait }
import server/scenarios { TestClient, anonymous, kill, start }
import ../share/act { Act }
import ./helpers { ask, day_of, id_of, open_case, outsiders, say, signed_in }
import ./main { play }
import ./cases
import ./posting
import ./people
import ./account

fn texts_in(reader: TestClient, id: Str) -> List<Text> {
  reader.send(Server.thread.show(id)).messages.map(it => copy it.text)
}

test "the three parties share a thread, newest first, in the office's time"
    with scenarios, test_tabs {
  play(() => {
    cast = open_case()
    tab = cast.tia.open_tab("/cases/{cast.id}")
    expect tab.is_visible("Nobody has written yet.")
    tab.type("Your message", "Hello")
    tab.click("Send")
    expect tab.value("Your message") == ""
    say(cast.leo, cast.id, "Welcome")
    say(cast.cam, cast.id, "Let's begin")
    wait(3s)
    expect tab.texts(css(".message .author")) == ["Cam", "Leo", "Tia"]
    expect tab.texts(css(".message .text")) == ["Let's begin", "Welcome", "Hello"]
    expect tab.texts(css(".message time"))[2].starts_with("4:00")
  })
}

test "nobody else can read a thread or write in it, or tell that it exists" with scenarios {
  play(() => {
    cast = open_case()
    say(cast.tia, cast.id, "Hello")
    for outsider in outsiders() {
      for id in [cast.id, "no-such-case"] {
        expect texts_in(outsider, id) fails e and e.message == "That isn't one of your cases."
        expect say(outsider, id, "Hi") fails e and e.message == "That isn't one of your cases."
      }
    }

    expect texts_in(anonymous(), cast.id) fails e and e.kind is :signed_out
    expect texts_in(cast.leo, cast.id) == ["Hello"]
  })
}

// The test of every route in access.tests can't make all of these work by itself.
test "an outsider can't reply to a request in any way" with scenarios {
  play(() => {
    cast = open_case()
    request = ask(cast.cam, cast.id, :tenant)
    replies: List<Act> = [
      :answer(request),
      :answer_for_review(request),
      :answer_with_next(request, :office),
      :promise(request, day_of("2027-03-05")),
      :withdrawal(request),
    ]

    for outsider in outsiders() {
      for act in replies {
        expect outsider.send(Server.posting.post(cast.id, act, "Hi")) fails e
          and e.message == "That isn't one of your cases."
      }
    }
  })
}

test "a caseworker who loses that role loses their threads" with scenarios {
  play(() => {
    (cast, manager) = (open_case(), signed_in("admin"))
    manager.send(Server.people.set_role(id_of(manager, "Cam"), :member))
    expect texts_in(cast.cam, cast.id) fails e and e.kind is :not_found
    expect cast.cam.send(Server.cases.mine()).is_empty()
  })
}

test "a message is saved once if its reply is lost, and outlasts a restart"
    with scenarios, test_tabs {
  play(() => {
    cast = open_case()
    tab = cast.tia.open_tab("/cases/{cast.id}")
    tab.type("Your message", "Hello")
    tab.set_network(:lost_reply(1), only: "/_calls/posting/post")
    tab.click("Send")
    wait(20s)
    kill()
    start([])
    expect texts_in(cast.cam, cast.id) == ["Hello"]
  })
}

test "a new name doesn't change who a message was from" with scenarios, test_tabs {
  play(() => {
    cast = open_case()
    say(cast.leo, cast.id, "Hello")
    tab = cast.leo.open_tab("/account")
    tab.type("Your name", "The Office")
    tab.click("Save name")
    expect cast.leo.send(Server.account.my_name()) == "The Office"
    expect cast.tia.send(Server.thread.show(cast.id)).messages[0].author == "Leo"
  })
}
