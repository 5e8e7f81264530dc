// What a visitor sees.
import ./layout { Logo }
import ./sign_in { SignInForm }

pub view Welcome() {
  <main class="welcome">
    <div class="stack">
      <Logo/>
      <h1>"Whose days were these?"</h1>
      <p class="lead">
        "A rental voucher gives you only so many days to get a home approved. Here the tenant, the landlord and the voucher office share one thread, and every day spent waiting on the office is added back."
      </p>
    </div>
    <div class="stack">
      <SignInForm/>
      <p class="muted hint">"New here? Your caseworker will email you an invitation."</p>
    </div>
  </main>
}
