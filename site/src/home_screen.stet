// The first screen lists someone's cases: a table for a caseworker, and cards for anyone else.
import icons { Icon }
import widgets/tabs
import ../../src/account
import ../../src/cases { Summary }
import ../../src/invitations
import ./case_cards { CaseCards }
import ./caseload { CaseloadTable, CaseloadStats }
import ./layout { Shell }

type Shelf = open | closed

view HomeScreen(edit shelf: Shelf = :open) at "/" in Shell {
  live open_cases = await Server.cases.mine()
  live not_joined = await Server.invitations.case_ids()
  live is_staff = await Server.account.is_staff()

  <title>"Your cases"</title>
  <header>
    <h1>"Your cases"</h1>
    if @is_staff {
      <a class="button primary" href="/cases/new"><Icon name={icons.plus}/>"Open a case"</a>
    }
  </header>
  if @is_staff {
    <CaseloadStats cases={@open_cases}/>
    <tabs.Tabs
      id="shelf"
      aria-label="Cases"
      items={Shelf.all}
      selected={@shelf}
      on.select={@shelf = value}
    >
      view label(tab) {
        if tab is :open { "Open" } else { "Closed" }
      }
    </tabs.Tabs>
    <tabs.Panel id="shelf">
      if @shelf is :open {
        <CaseloadTable cases={@open_cases} not_joined={@not_joined}/>
      } else {
        <ClosedCaseload/>
      }
    </tabs.Panel>
  } else {
    <MemberCases open_cases={@open_cases}/>
  }
}

view ClosedCaseload() {
  live closed_cases = Server.cases.mine(true)

  if @closed_cases is some(cases) { <CaseloadTable cases={cases} are_closed={true}/> }
}

view MemberCases(open_cases: List<Summary>) {
  live closed_cases = Server.cases.mine(true)

  if open_cases.is_empty() {
    <div class="empty">
      <h2>"You have no open case"</h2>
      <p>"A case appears here when a caseworker opens one for you."</p>
    </div>
  }
  <CaseCards cases={open_cases}/>
  if @closed_cases is some(cases) and not cases.is_empty() {
    <h2>"Closed"</h2>
    <CaseCards cases={cases}/>
  }
}
