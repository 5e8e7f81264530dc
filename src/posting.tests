import codec
import test_tabs { css }
import server/scenarios { anonymous, kill, start, wait }
import ./helpers { id_of, open_case, outsiders, pdf, signed_in }
import ./main { play }
import ./thread
import ./people

test "a message's file is kept, for the three parties alone" with scenarios, test_tabs {
  play(() => {
    cast = open_case()
    tab = cast.leo.open_tab("/cases/{cast.id}")
    tab.add_file("lease.pdf", "application/pdf", pdf("The lease").bytes)
    tab.type("Attach a PDF or photo", "lease.pdf")
    tab.type("Your message", "Here's the lease")
    tab.click("Send")
    tab.type("Your message", "That's all")
    tab.click("Send")
    expect tab.texts(css(".attachment")) == ["lease.pdf"]
    address = tab.attribute(css(".attachment"), "href") else panic("it's a link")
    tab.close()

    wait(72h)
    kill()
    start([])
    for party in cast.parties() { expect party.get(address).contains("The lease") }
    for outsider in outsiders() { expect outsider.get(address).status() == 404 }

    expect anonymous().get(address).status() == 401
  })
}

test "a file that's neither a PDF nor a photo is refused, whatever it's called" with scenarios {
  play(() => {
    cast = open_case()
    page = calls.Upload<10_000_000> { ..pdf(""), bytes: concat(["<script>alert(1)</script>"]) }
    expect cast.leo.send(Server.posting.post(cast.id, :remark, "Open this", page)) fails e
      and e.message == "Choose a PDF, or a JPEG or PNG photo."
    expect cast.leo.get("/files/{cast.id}/{each("0", "-1", "x")}").status() == 404
  })
}

test "a script that begins as a PDF does isn't handed out as a script" with scenarios {
  play(() => {
    cast = open_case()
    script = calls.Upload<10_000_000> { ..pdf("del *.*"), client_file_name: "lease.bat" }
    cast.leo.send(Server.posting.post(cast.id, :remark, "Here's the lease", script))
    download = cast.cam.get("/files/{cast.id}/0")
    expect download.header("content-disposition").contains(`filename="lease.bat.pdf"`)
    expect cast.cam.send(Server.thread.show(cast.id)).messages[0].file_name == "lease.bat.pdf"
  })
}

// Each kind of file that's accepted, by its first bytes in hex and its usual ending.
const kinds: List<(Text, Text)> = [
  ("255044462d312e370a", ".pdf"),
  ("89504e470d0a1a0a0000000d49484452", ".png"),
  ("ffd8ffe000104a464946", ".jpg"),
  ("47494638396101000100", ".gif"),
  ("52494646240000005745425056503820", ".webp"),
]

// The last is as long as a name can be, with a script's ending just inside that.
const name_parts: List<Text> = ["lease", ".pdf", ".JPEG", ".bat", ".", "{"é".repeat(125)}x.bat"]

test "whatever a file was called, it's shown and downloaded as the kind that it is" with scenarios {
  play(() => {
    cast = open_case()
    (start, ending) = kinds[each(0..kinds.size)]
    bytes = codec.from_hex(start) else panic("it's hex")
    for name in name_parts.flat_map(first => name_parts.map(second => "{first}{second}")) {
      file = calls.Upload<10_000_000> {
        client_file_name: name,
        client_content_type: "text/html",
        bytes,
      }

      cast.leo.send(Server.posting.post(cast.id, :remark, "Open this", file))
    }

    for message in cast.cam.send(Server.thread.show(cast.id)).messages {
      shown = message.file_name else panic("each has a file")
      header = cast.cam.get("/files/{cast.id}/{message.number}").header("content-disposition")
      expect shown.ends_with(ending) and header.ends_with(ending)
      expect header.contains("{ending}\"; filename*=")
    }
  })
}

// The proof starts at `Post.save`. This covers the way there, and the office's being away.
test "the largest request is saved past the deadline, with its caseworker gone" with scenarios {
  play(() => {
    (cast, manager) = (open_case(deadline: "2027-03-01"), signed_in("admin"))
    manager.send(Server.people.set_disabled(id_of(manager, "Cam"), true))
    wait(48h)

    text = MessageText("🏠".repeat(4_000))
    file = pdf("x".repeat(10_000_000 - pdf("").bytes.size))
    cast.tia.send(Server.posting.post(cast.id, :request(:office), text, file))
    kill()
    start([])
    wait(24h)

    thread = cast.leo.send(Server.thread.show(cast.id))
    expect thread.messages.map(it => (it.act, copy it.text)) == [(:request(:office), text)]
    expect thread.timeline.days_added_back() == 1
    expect cast.leo.get("/files/{cast.id}/0").header("content-length") == "10000000"
  })
}
