// One case, as one of its parties sees it.
import avatar { Avatar }
import ../../share/act { Act }
import ../../share/party { Party }
import ../../src/thread { ShownThread }
import ./composer { Composer }
import ./layout { Shell }
import ./messages { Messages }
import ./open_requests { OpenRequests }
import ./standing { Standing }

view CaseScreen(id: Text) at "/cases/{id}" in Shell {
  live thread = await Server.thread.show(id)
  var act = Act.remark

  <title>{@thread.address}</title>
  <header>
    <hgroup>
      <h1>{@thread.address}</h1>
      <p>"Voucher held by {@thread.names.tenant}"</p>
    </hgroup>
  </header>
  <Standing thread={@thread}/>
  <div class="case">
    <OpenRequests
      thread={@thread}
      on.answer={
        @act = :answer(value)
        Window.focus("composer")
      }
    />
    <div class="conversation stack">
      <Composer thread={@thread} act={edit @act}/>
      <Messages thread={@thread}/>
    </div>
    <People thread={@thread}/>
  </div>
}

view People(thread: ShownThread) {
  <aside class="people stack">
    <h2>"Who can read this"</h2>
    <ul>
      for party in Party.all key party {
        name = match party {
          :tenant => thread.names.tenant
          :landlord => thread.names.landlord
          :office => thread.names.caseworker
        }
        <li class={party.name}>
          <Avatar name={name}/>
          <div>
            if party == thread.my_party { "{name} (you)" } else { {name} }
            <small>{party.title}</small>
          </div>
        </li>
      }
    </ul>
    <p class="muted">
      <small>
        "Nobody else can. Messages are dated as they arrive, in {thread.zone.title}, and can't be changed or removed."
      </small>
    </p>
  </aside>
}
