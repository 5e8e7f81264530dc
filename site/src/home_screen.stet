// The first screen lists someone's cases.
import ../../src/account
import ../../src/cases
import ./layout { Shell }

view HomeScreen() at "/" in Shell {
  live cases = await Server.cases.mine()
  live is_staff = await Server.account.is_staff()

  <title>"Your cases"</title>
  <header>
    <h1>"Your cases"</h1>
    if @is_staff {
      <a class="button primary" href="/cases/new">"Open a case"</a>
    }
  </header>
  if @cases.is_empty() {
    <div class="empty">
      <h2>"You have no cases yet"</h2>
      <p>"A case appears here when a caseworker opens one."</p>
    </div>
  }
  <ul class="list">
    for case in @cases { <li><a href="/cases/{case.id}">{case.address}</a></li> }
  </ul>
}
