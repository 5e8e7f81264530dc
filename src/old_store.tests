// Starts this build on a store that the last release without reviews wrote, in a scene. In it Cam
// has asked Tia for pay stubs and Leo for the lease on March 1, and Tia has answered on March 3.
import server/scenarios { TestClient, anonymous, checkpoint, kill, start, write_file }
import ./helpers {
  Cast, accept, answer, deadline_of, email_of, mailed_code, open_requests, signed_in,
  wait_until_march,
}
import ./main { play }
import ./cases
import ./reset
import ./thread

const old_files = embed "old_store/"

// A test's password hashes don't match those that another run saved.
fn signed_in_again(name: Str) -> TestClient {
  since = checkpoint()
  anonymous().send(Server.reset.send_link(email_of(name)))
  accept(mailed_code(name, since))
  signed_in(name)
}

test "an answer that was saved before there were reviews opens none, and a new one does"
    with scenarios {
  play(() => {
    kill()
    for (name, contents) in old_files { write_file("data/{name}", contents) }
    wait_until_march(6)
    start([])
    (tia, leo, cam) = (signed_in_again("Tia"), signed_in_again("Leo"), signed_in_again("Cam"))
    cast = Cast { id: cam.send(Server.cases.mine())[0].id, tia, leo, cam }
    expect cast.tia.send(Server.thread.show(cast.id)).messages.map(it => it.act)
      == [:request(:tenant), :request(:landlord), :answer(0)]
    expect open_requests(cast.cam, cast.id) == [(1, :landlord)]
    expect deadline_of(cast) == "2027-03-20"

    answer(cast.leo, cast.id, 1)
    wait_until_march(8)
    expect deadline_of(cast) == "2027-03-22"
  })
}
