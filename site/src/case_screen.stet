// One case, as one of its parties sees it.
import avatar { Avatar }
import ../../share/party { Party }
import ../../src/thread { ShownThread }
import ./composer { Composer }
import ./layout { Shell }
import ./messages { Messages }

view CaseScreen(id: Text) at "/cases/{id}" in Shell {
  live thread = await Server.thread.show(id)

  <title>{@thread.address}</title>
  <header>
    <hgroup>
      <h1>{@thread.address}</h1>
      <p>"Voucher held by {@thread.names.tenant}"</p>
    </hgroup>
  </header>
  <div class="case">
    <div class="conversation stack">
      <Composer thread={@thread}/>
      <Messages thread={@thread}/>
    </div>
    <People thread={@thread}/>
  </div>
}

view People(thread: ShownThread) {
  <aside class="people stack">
    <h2>"Who can read this"</h2>
    <ul>
      for party in Party.all key party {
        name = match party {
          :tenant => thread.names.tenant
          :landlord => thread.names.landlord
          :office => thread.names.caseworker
        }
        <li class={party.name}>
          <Avatar name={name}/>
          <div>
            if party == thread.my_party { "{name} (you)" } else { {name} }
            <small>{party.title}</small>
          </div>
        </li>
      }
    </ul>
    <p class="muted">
      <small>
        "Nobody else can. Messages are dated as they arrive, in {thread.zone.title}, and can't be changed or removed."
      </small>
    </p>
  </aside>
}
