// What a visitor sees.
import ../../share/timeline { Timeline, Wait }
import ./day_bar { DayBar }
import ./layout { Logo }
import ./sign_in { SignInForm }

// A made-up case that began on March 1, 2027, to show what the bar is.
const start = 20_878

fn example() -> Timeline {
  Timeline {
    first_day: start,
    today: start + 19,
    original_deadline: start + 24,
    waits: [
      Wait { request: 0, party: :tenant, asked_on: start, ended_on: start + 3 },
      Wait { request: 1, party: :landlord, asked_on: start + 2, ended_on: start + 8 },
      Wait { request: 2, party: :office, asked_on: start + 6, ended_on: start + 13 },
      Wait { request: 3, party: :landlord, asked_on: start + 15, ended_on: start + 17 },
    ],
  }
}

pub view Welcome() {
  <main class="welcome">
    <div class="stack">
      <Logo/>
      <h1>"Whose days were these?"</h1>
      <p class="lead">
        "A rental voucher gives you only so many days to get a home approved. Here the tenant, the landlord and the voucher office share one thread, and every day spent waiting on the office is added back."
      </p>
      <figure class="card">
        <DayBar timeline={example()}/>
        <figcaption>
          "In this example, seven days ended waiting on the office, so seven are added at the end."
        </figcaption>
      </figure>
    </div>
    <div class="stack">
      <SignInForm/>
      <p class="muted hint">"New here? Your caseworker will email you an invitation."</p>
    </div>
  </main>
}
