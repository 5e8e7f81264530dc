// One case, as one of its parties sees it.
import avatar { Avatar }
import router
import widgets/toasts
import ../../share/outcome { Outcome }
import ../../share/party { Party }
import ../../src/invitations { Invitee }
import ../../src/thread { ShownThread }
import ./close_dialog { CloseDialog }
import ./composer { Composer }
import ./handover_dialog { HandoverDialog }
import ./intent { Intent, start_answer, start_papers }
import ./layout { Shell }
import ./messages { Messages }
import ./open_requests { OpenRequests }
import ./standing { ClockNotice, Standing }
import ./words { full_date, short_date }
import ../../src/handover

view CaseScreen(id: Text) at "/cases/{id}" in Shell {
  live thread = await Server.thread.show(id)
  live invitees = await Server.invitations.in_case(id)
  var intent = Intent.remarking
  var is_sending = false

  <title>{@thread.address}</title>
  <header>
    <hgroup>
      <h1><span class="typed">{@thread.address}</span></h1>
      <p>
        <a href="/">"Your cases"</a>
        " · " <span class="typed">{@thread.names.tenant}</span> "'s voucher · "
        <span class="opened">"Opened {full_date(@thread.timeline.first_day)}"</span>
      </p>
    </hgroup>
    <a class="button" href="/cases/{id}/record">"Record of days"</a>
    if @thread.my_party is :office and @thread.outcome is none {
      <CaseworkerButtons thread={@thread}/>
    }
  </header>
  if @thread.outcome is some(outcome) { <ClosedNotice thread={@thread} outcome={outcome}/> }
  <ClockNotice thread={@thread}/>
  <Standing thread={@thread}/>
  <div class="case">
    if @thread.outcome is none {
      <OpenRequests
        thread={@thread}
        is_sending={@is_sending}
        on.answer={
          @intent = start_answer(@thread, value)
          Window.focus("composer")
        }
        on.papers={
          @intent = start_papers(@thread, value)
          Window.focus("composer")
        }
      />
    }
    <div class="conversation stack">
      if @thread.outcome is none {
        <Composer thread={@thread} intent={edit @intent} is_sending={edit @is_sending}/>
      }
      <Messages thread={@thread}/>
    </div>
    <People thread={@thread} invitees={@invitees}/>
  </div>
}

view CaseworkerButtons(thread: ShownThread) {
  var is_handing_over = false
  var is_closing = false

  <button on.click={@is_handing_over = true}>"Hand over"</button>
  <button on.click={@is_closing = true}>"Close the case"</button>
  if @is_closing {
    <CloseDialog thread={thread} on.close={@is_closing = false}/>
  }
  if @is_handing_over {
    <HandoverDialog
      title="Hand this case to a colleague"
      on.close={@is_handing_over = false}
      on.choose={
        await Server.handover.pass_case(thread.id, value)
        router.replace("/")
      }
    >
      "They'll read the whole thread and take on its open requests. You won't be able to open it again."
    </HandoverDialog>
  }
}

view ClosedNotice(thread: ShownThread, outcome: Outcome) {
  <div class="alert closed" class.success={outcome is :approved} role="status">
    <p>
      <strong>"{outcome.title}."</strong> " This case is closed, and its thread is kept as it was."
    </p>
    if thread.my_party is :office and outcome is :fell_through | :mistake {
      <a class="button" href="/cases/new?after={thread.id}">
        if outcome is :mistake { "Open it again" } else { "Try another home" }
      </a>
    }
  </div>
}

view People(thread: ShownThread, invitees: List<Invitee>) {
  <aside class="people stack">
    <h2>"Who can read this"</h2>
    <ul>
      for party in Party.all key party {
        name = match party {
          :tenant => thread.names.tenant
          :landlord => thread.names.landlord
          :office => thread.names.caseworker
        }
        <li class={party.name}>
          <Avatar name={name}/>
          <div>
            <span class="typed">{name}</span>
            if party == thread.my_party { " (you)" }
            <small>{party.title}</small>
            if invitees.first_where(it => it.party == party) is some(invitee) {
              <NotJoined id={thread.id} invitee={invitee}/>
            }
          </div>
        </li>
      }
    </ul>
    for i, handover in thread.handovers key i {
      <p class="handover">
        "On {short_date(handover.day, thread.timeline)}, "
        if handover.manager is some(manager) {
          "a manager, " <span class="typed">{manager}</span> ", moved this case from "
          <span class="typed">{handover.from}</span> " to "
        } else {
          <span class="typed">{handover.from}</span> " handed this case to "
        }
        <span class="typed">{handover.to}</span> "."
      </p>
    }
    <p class="muted">
      <small>
        "Nobody else can. Messages are dated as they arrive, in {thread.zone.title}, and can't be changed or removed."
      </small>
    </p>
  </aside>
}

view NotJoined(id: Text, invitee: Invitee) {
  fn invite_again() {
    await Server.invitations.send_again(id, invitee.party)
    toasts.show("A new invitation is on its way.", kind: :success)
  }

  <div class="row not-joined">
    <span class="badge warning">"Hasn't joined yet"</span>
    if invitee.may_invite {
      <button class="small" on.click={await invite_again()}>"Invite again"</button>
    }
  </div>
}
