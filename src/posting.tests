import codec
import test_tabs { css }
import server/scenarios { anonymous, kill, start, wait }
import ../share/party { Party }
import ./helpers {
  answer, answer_with_next, ask, deadline_of, id_of, open_case, outsiders, pdf, say, signed_in,
  wait_until_march, withdraw,
}
import ./main { play }
import ./thread
import ./people

test "a message's file is kept, for the three parties alone" with scenarios, test_tabs {
  play(() => {
    cast = open_case()
    tab = cast.leo.open_tab("/cases/{cast.id}")
    tab.add_file("lease.pdf", "application/pdf", pdf("The lease").bytes)
    tab.type("Attach a PDF or photo", "lease.pdf")
    tab.type("Your message", "Here's the lease")
    tab.click("Send")
    tab.type("Your message", "That's all")
    tab.click("Send")
    expect tab.texts(css(".attachment")) == ["lease.pdf"]
    address = tab.attribute(css(".attachment"), "href") else panic("it's a link")
    tab.close()

    wait(72h)
    kill()
    start([])
    for party in cast.parties() { expect party.get(address).contains("The lease") }
    for outsider in outsiders() { expect outsider.get(address).status() == 404 }

    expect anonymous().get(address).status() == 401
  })
}

test "a file that's neither a PDF nor a photo is refused, whatever it's called" with scenarios {
  play(() => {
    cast = open_case()
    page = calls.Upload<10_000_000> { ..pdf(""), bytes: concat(["<script>alert(1)</script>"]) }
    expect cast.leo.send(Server.posting.post(cast.id, :remark, "Open this", page)) fails e
      and e.message == "Choose a PDF, or a JPEG or PNG photo."
    expect cast.leo.get("/files/{cast.id}/{each("0", "-1", "x")}").status() == 404
  })
}

test "a script that begins as a PDF does isn't handed out as a script" with scenarios {
  play(() => {
    cast = open_case()
    script = calls.Upload<10_000_000> { ..pdf("del *.*"), client_file_name: "lease.bat" }
    cast.leo.send(Server.posting.post(cast.id, :remark, "Here's the lease", script))
    download = cast.cam.get("/files/{cast.id}/0")
    expect download.header("content-disposition").contains(`filename="lease.bat.pdf"`)
    expect cast.cam.send(Server.thread.show(cast.id)).messages[0].file_name == "lease.bat.pdf"
  })
}

// Each kind of file that's accepted, by its first bytes in hex and its usual ending.
const kinds: List<(Text, Text)> = [
  ("255044462d312e370a", ".pdf"),
  ("89504e470d0a1a0a0000000d49484452", ".png"),
  ("ffd8ffe000104a464946", ".jpg"),
  ("47494638396101000100", ".gif"),
  ("52494646240000005745425056503820", ".webp"),
]

// The last is as long as a name can be, with a script's ending just inside that.
const name_parts: List<Text> = ["lease", ".pdf", ".JPEG", ".bat", ".", "{"é".repeat(125)}x.bat"]

test "whatever a file was called, it's shown and downloaded as the kind that it is" with scenarios {
  play(() => {
    cast = open_case()
    (start, ending) = kinds[each(0..kinds.size)]
    bytes = codec.from_hex(start) else panic("it's hex")
    for name in name_parts.flat_map(first => name_parts.map(second => "{first}{second}")) {
      file = calls.Upload<10_000_000> {
        client_file_name: name,
        client_content_type: "text/html",
        bytes,
      }

      cast.leo.send(Server.posting.post(cast.id, :remark, "Open this", file))
    }

    for message in cast.cam.send(Server.thread.show(cast.id)).messages {
      shown = message.file_name else panic("each has a file")
      header = cast.cam.get("/files/{cast.id}/{message.number}").header("content-disposition")
      expect shown.ends_with(ending) and header.ends_with(ending)
      expect header.contains("{ending}\"; filename*=")
    }
  })
}

// The proof starts at `Post.save`. This covers the way there, and the office's being away.
test "the largest request is saved past the deadline, with its caseworker gone" with scenarios {
  play(() => {
    (cast, manager) = (open_case(deadline: "2027-03-01"), signed_in("admin"))
    manager.send(Server.people.set_disabled(id_of(manager, "Cam"), true))
    wait(48h)

    text = MessageText("🏠".repeat(4_000))
    file = pdf("x".repeat(10_000_000 - pdf("").bytes.size))
    cast.tia.send(Server.posting.post(cast.id, :request(:office), text, file))
    kill()
    start([])
    wait(24h)

    thread = cast.leo.send(Server.thread.show(cast.id))
    expect thread.messages.map(it => (it.act, copy it.text)) == [(:request(:office), text)]
    expect thread.timeline.days_added_back() == 1
    expect cast.leo.get("/files/{cast.id}/0").header("content-length") == "10000000"
  })
}

test "a tenant who has sent 500 messages still gets back the days that she waits" with scenarios {
  set_time_limit(2m)
  play(() => {
    cast = open_case()
    for _ in 0..500 { say(cast.tia, cast.id, "Any news?") }
    _ = ask(cast.tia, cast.id, :office)
    wait(72h)
    expect cast.tia.send(Server.thread.show(cast.id)).timeline.days_added_back() == 3

    // She can ask again each day, and when she's answered, but can't go on filling the thread.
    answer(cast.cam, cast.id, ask(cast.tia, cast.id, :office), "We're looking into it")
    withdraw(cast.tia, cast.id, ask(cast.tia, cast.id, :office))
    for party in [Party.office, :landlord] {
      expect ask(cast.tia, cast.id, party) fails e and e.message.contains("once a day")
    }
  })
}

test "naming someone is one of the 500, and after them she can name the office as she can ask it"
    with scenarios {
  set_time_limit(2m)
  play(() => {
    cast = open_case()
    asked = List.filled_by(4, _ => ask(cast.leo, cast.id, :tenant))
    for _ in 0..499 { say(cast.tia, cast.id, "Any news?") }
    _ = answer_with_next(cast.tia, cast.id, asked[0], :landlord)
    expect answer_with_next(cast.tia, cast.id, asked[1], :landlord) fails e
      and e.message.contains("500 messages")

    today = answer_with_next(cast.tia, cast.id, asked[1], :office)
    expect answer_with_next(cast.tia, cast.id, asked[2], :office) fails e
      and e.message.contains("once a day")
    expect ask(cast.tia, cast.id, :office) fails e and e.message.contains("once a day")

    _ = answer_with_next(cast.cam, cast.id, today, :landlord)
    _ = answer_with_next(cast.tia, cast.id, asked[2], :office)
    answer(cast.tia, cast.id, asked[3])
  })
}

test "past their 500, a landlord can still ask the office each day, and a caseworker can't"
    with scenarios {
  set_time_limit(2m)
  play(() => {
    cast = open_case()
    for _ in 0..500 {
      say(cast.cam, cast.id, "Any news?")
      say(cast.leo, cast.id, "Not yet")
    }

    no_room = "You've sent the 500 messages that one case has room for."
    once_a_day = "{no_room} You can still ask the office once a day, and again when it answers."
    expect say(cast.cam, cast.id, "One more") fails e and e.message == no_room
    expect ask(cast.cam, cast.id, :office) fails e and e.message == no_room
    expect say(cast.leo, cast.id, "One more") fails e and e.message == once_a_day

    _ = ask(cast.leo, cast.id, :office)
    expect ask(cast.leo, cast.id, :office) fails e and e.message == once_a_day
    wait_until_march(2)
    _ = ask(cast.leo, cast.id, :office)
    wait_until_march(4)
    expect deadline_of(cast) == "2027-03-23"
  })
}
