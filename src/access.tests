import time
import server/access_test { Customer }
import server/scenarios { anonymous, move_clock }
import server/two_worlds
import ../share/calendar { Zone }
import ./case
import ./handover
import ./helpers {
  answer, answer_with_next, ask, close_case, invited, new_case, open_case, open_for, outsiders, pdf,
  promise, record_papers, server_clock, signed_in, withdraw,
}
import ./invitations
import ./main { play }
import ./office
import ./opening { NewCase }
import ./thread
import ./unread
import ./people
import ./posting

// This fails if a party to one case can see or change another, or if anyone can use what's above
// their role. It finds each export by itself.
test "each route keeps cases apart" with scenarios {
  set_time_limit(5m)
  access_test.run(play, set_up_case, [
    :shared("/_calls/account/join"),
    :shared("/_calls/reset/*"),
    // Every caseworker has the same list of accounts, and can open a case for anyone on it.
    :shared("/_calls/people/*"),
    :shared("/_calls/office/zone"),
    :shared("/_calls/handover/colleagues"),
    :shared("/_calls/opening/open"),
    :shared("/_calls/opening/mismatches"),
    // A case can be handed to any caseworker, who can then read it.
    :shared_input("/_calls/handover/pass_case", "successor_id"),
  ])
}

// The test above lets a `:shared` route send anything. This one plays a scene twice, changing only
// a secret, and fails if any route then sends an outsider something different.
test "only staff can tell what a member's email address is" with scenarios {
  set_time_limit(5m)
  two_worlds.run(play, worlds => {
    (admin, (bo, _)) = (signed_in("admin"), invited("bo"))
    _ = worlds.secretly_either(
      owner: admin,
      outsiders: [bo, anonymous()],
      () => admin.post_call(Server.people.invite("Ann", "ann@example.com", :member)),
      () => admin.post_call(Server.people.invite("Ann", "amy@example.com", :member)),
    )
  })
}

test "nobody outside a case can tell that something was written in it" with scenarios {
  set_time_limit(5m)
  two_worlds.run(play, worlds => {
    cast = open_case()
    _ = worlds.secretly(
      owner: cast.tia,
      outsiders: outsiders(),
      () => cast.tia.post_call(
        Server.posting.post(cast.id, :request(:office), "Book the inspection")
      ),
    )
  })
}

// Any query can read the table of cases, so this is what would catch a new one that gave it away.
test "nobody outside a case can tell its address or its deadline" with scenarios {
  set_time_limit(5m)
  two_worlds.run(play, worlds => {
    cam = invited("Cam", :caseworker).0
    elm = new_case("Tia", "Leo", deadline: "2027-03-20")
    oak = NewCase { ..new_case("Tia", "Leo", deadline: "2027-04-08"), address: "3 Oak St" }
    _ = worlds.secretly_either(
      owner: cam,
      outsiders: outsiders(),
      () => cam.post_call(Server.opening.open(elm)),
      () => cam.post_call(Server.opening.open(oak)),
    )
  })
}

test "the other parties can't tell how far someone has read" with scenarios {
  set_time_limit(5m)
  two_worlds.run(play, worlds => {
    cast = open_case()
    _ = ask(cast.cam, cast.id, :tenant)

    // `two_worlds` can't make up a call to `send_again` that works, and would leave it untested.
    cast.cam.send(Server.invitations.send_again(open_for(cast.cam, "Tom"), :tenant))
    _ = worlds.secretly(
      owner: cast.tia,
      outsiders: [copy cast.leo, copy cast.cam],
      () => cast.tia.post_call(Server.unread.mark_read(cast.id, 1)),
    )
  })
}

const only_for_staff = "/_calls/people/* /_calls/office/* /_calls/opening/* /_calls/closing/* /_calls/handover/* /_calls/invitations/send_again"

// List what a lower role may use after `except`, so that a route that's added later is refused too.
const only_for_managers = """
  /_calls/people/* /_calls/office/* /_calls/handover/move_caseload except /_calls/people/list /_calls/people/invite
  /_calls/people/withdraw /_calls/people/set_disabled /_calls/office/zone
  """

// This is called twice on one server. Each call makes a case with three parties of its own.
fn set_up_case(name: Str) -> Customer {
  (manager, signed_out) = (signed_in("admin"), invited("old-{name}").0)
  expect signed_out.post("/_calls/sign_out", "").status() == 204
  (tenant, (landlord, _), (caseworker, caseworker_id)) =
    (invited(name).0, invited("landlord-{name}"), invited("caseworker-{name}", :caseworker))
  (leaver, leaver_id) = invited("left-{name}")

  address = case.Address("12 {name} St")
  earlier = open_for(caseworker, name, "left-{name}", address: address)
  _ = leaver.send(Server.thread.show(earlier))
  close_case(caseworker, earlier, :fell_through)
  _ = caseworker.send(Server.opening.carried_over(earlier))

  id = open_for(caseworker, name, "landlord-{name}", address: address)
  (_, colleague_id) = invited("colleague-{name}", :caseworker)
  caseworker.send(Server.handover.pass_case(id, colleague_id))
  manager.send(Server.handover.move_caseload(colleague_id, caseworker_id))
  _ = manager.send(Server.office.caseloads())
  _ = manager.send(Server.office.set_zone(calls.Edit.of(Zone.eastern, Zone.eastern)))
  tenant.send(Server.posting.post(id, :remark, "My lease", pdf("The lease of {name}")))
  expect landlord.get("/files/{id}/0").status() == 200
  answer(caseworker, id, ask(tenant, id, :office, "A question from {name}"))
  answer(caseworker, id, answer_with_next(landlord, id, ask(tenant, id, :landlord), :office))
  papers = ask(caseworker, id, :tenant)
  tenant.send(Server.posting.post(id, :answer_for_review(papers), "My ID"))
  promise(caseworker, id, papers + 1, "2027-03-20")
  answer(caseworker, id, papers + 1)
  withdraw(caseworker, id, ask(caseworker, id, :landlord))
  today: Text = "{time.date(server_clock())}"
  answer(caseworker, id, record_papers(caseworker, id, ask(caseworker, id, :landlord), today))

  unjoined = open_for(caseworker, "new-tenant-{name}", "new-landlord-{name}", address: address)
  _ = caseworker.send(Server.invitations.in_case(unjoined))
  caseworker.send(Server.invitations.send_again(unjoined, :tenant))
  caseworker.send(Server.invitations.send_again(unjoined, :landlord))

  mistaken = open_for(caseworker, "other-{name}", "landlord-{name}", address: address)
  close_case(caseworker, mistaken, :mistake)
  lapsed =
    open_for(caseworker, "other-{name}", "landlord-{name}", deadline: today, address: address)
  move_clock(24h)
  close_case(caseworker, lapsed, :expired)
  Customer {
    people: [copy caseworker, copy tenant, copy landlord],
    // The two tests that begin "nobody outside a case" show that a manager learns nothing of it.
    staff: [copy manager],
    refused: [
      (signed_out, "/_calls/account/my_name"),
      (tenant, only_for_staff),
      (landlord, only_for_staff),
      (caseworker, only_for_managers),
    ],
    leavers: [(leaver, manager.new_call(Server.people.set_disabled(leaver_id, true)))],
  }
}
