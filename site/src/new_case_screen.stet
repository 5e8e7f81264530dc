// The form with which a caseworker opens a case.
import router
import ../../src/office
import ../../src/opening { Mismatch }
import ./layout { Field, Shell }

// `after` is the id of a case whose home fell through, or that was opened by mistake.
view NewCaseScreen(after: Text? = none) at "/cases/new" in Shell {
  live zone = await Server.office.zone()
  live earlier = await Server.opening.carried_over(after)
  var mismatches = List<Mismatch>()
  var confirmed = List<Mismatch>()

  <title>"Open a case"</title>
  <hgroup>
    <h1>"Open a case"</h1>
    <p>"You'll be its caseworker. Anyone who has no account yet gets an invitation by email."</p>
  </hgroup>

  // allow(unchecked-edit): it adds a case, and only suggests values from the earlier one.
  <form
    class="card new-case"
    on.submit={
      @mismatches = await Server.opening.mismatches(form)
      id = await Server.opening.open(form, confirmed: @confirmed)
      router.replace("/cases/{id}")
    }
  >
    <div class="columns">
      <Field
        label="Tenant's name"
        name="tenant_name"
        value={@earlier?.tenant_name}
        required
        autocomplete="off"
      />
      <Field
        label="Tenant's email"
        name="tenant_email"
        value={@earlier?.tenant_email}
        type="email"
        required
        autocomplete="off"
      />
    </div>
    <div class="columns">
      <Field label="Landlord's name" name="landlord_name" required autocomplete="off"/>
      <Field
        label="Landlord's email"
        name="landlord_email"
        type="email"
        required
        autocomplete="off"
      />
    </div>
    for mismatch in @mismatches key mismatch.party {
      <MismatchWarning mismatch={mismatch} confirmed={edit @confirmed}/>
    }
    <div class="columns">
      <Field label="Address of the home" name="address" required autocomplete="off"/>
      <Field
        label="Last day of the voucher"
        name="deadline"
        value={@earlier?.deadline}
        type="date"
        required
      />
    </div>
    if @earlier is some(earlier) {
      if earlier.deadline is none {
        <p class="alert warning">
          <span>
            <span class="typed">{earlier.tenant_name}</span>
            " has had another case since, which may have added days back. Take the last day from the latest one."
          </span>
        </p>
      } else {
        <p class="alert">
          "That last day includes the days that were added back in the last case."
        </p>
      }
    }
    <p class="muted">
      "Check these, since they can't be changed later. The count starts today, and each day ends at midnight, {@zone.title}."
    </p>
    <footer>
      <button type="button" on.click={router.push("/")}>"Cancel"</button>
      <button class="primary">"Open the case"</button>
    </footer>
  </form>
}

view MismatchWarning(mismatch: Mismatch, edit confirmed: List<Mismatch>) {
  <div class="alert warning mismatch">
    <p>
      "You typed " <strong class="typed">{mismatch.typed_name}</strong>
      " as {mismatch.party.phrase}, but " <span class="typed">{mismatch.email}</span> " belongs to "
      <strong class="typed">{mismatch.account_name}</strong> "."
    </p>
    <label>
      <input
        type="checkbox"
        checked={@confirmed.has(mismatch)}
        on.change={
          if checked { @confirmed.push(mismatch) } else { @confirmed.retain(it => it != mismatch) }
        }
      />
      <span>
        <span class="typed">{mismatch.account_name}</span>
        " is {mismatch.party.phrase}, and may read this thread"
      </span>
    </label>
  </div>
}
