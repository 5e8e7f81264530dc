// A manager's screen, with each caseworker's load and the office's time zone.
import editing { Draft }
import widgets/toasts
import ../../share/calendar { Zone }
import ../../share/quoting { quoted_name }
import ../../src/handover
import ../../src/office { Caseload }
import ./handover_dialog { HandoverDialog }
import ./layout { Shell }

view OfficeScreen() at "/office" in Shell {
  live caseloads = await Server.office.caseloads()
  live zone = await Server.office.zone()

  <title>"Office"</title>
  <h1>"Office"</h1>
  <div class="columns">
    <section class="wide">
      <h2>"Caseloads"</h2>
      <p class="muted">"You can see how many cases each person has, but not what's in them."</p>
      <ul class="list">
        for caseload in @caseloads { <CaseloadRow caseload={caseload}/> }
      </ul>
    </section>
    <section>
      <h2>"When a day ends"</h2>
      <ZoneForm zone={@zone}/>
    </section>
  </div>
}

view CaseloadRow(caseload: Caseload) {
  var is_moving = false

  <li>
    <div>
      <span class="typed">{caseload.name}</span>
      " ("
      <span class="typed">{caseload.email}</span> ")"
      <small>{caseload.open_cases.with_noun("open case", "open cases")}</small>
    </div>
    if caseload.is_away { <span class="badge danger">"Needs a new caseworker"</span> }
    if caseload.open_cases > 0 {
      <button aria-label="Move {caseload.name}'s cases" on.click={@is_moving = true}>
        "Move cases"
      </button>
    }
    if @is_moving {
      <HandoverDialog
        title="Move {quoted_name(caseload.name)}'s open cases"
        except={caseload.id}
        on.close={@is_moving = false}
        on.choose={
          await Server.handover.move_caseload(caseload.id, value)
          @is_moving = false
        }
      >
        "Each tenant and landlord will see that you moved their case, and to whom."
      </HandoverDialog>
    }
  </li>
}

view ZoneForm(zone: Zone) {
  var draft = Draft.of(zone)

  <form
    edits={edit @draft}
    key={1}
    on.submit={
      await Server.office.set_zone(form)
      toasts.show("The time zone has been saved.", kind: :success)
    }
  >
    <label>
      "Midnight in"
      <select value={edit @draft}>
        for choice in Zone.all key choice { <option value={choice.name}>{choice.title}</option> }
      </select>
      <small>"Cases that are already open keep the zone that they began with."</small>
    </label>
    <footer><button class="primary">"Save"</button></footer>
  </form>
}
