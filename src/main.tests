// Scenes run the real main on a simulated network, disk and clock.
import test_tabs { css, open_tab }
import server/scenarios { checkpoint }
import ./helpers { mailed_code, sign_in_by_form, wait_until_march }

// Starts the server and runs a scene. Put any settings that the server needs here, as in "LIMIT=5".
pub fn play(scene: fn()) {
  settings: [Str] = [
    "ADMIN_EMAIL=admin@example.com",
    "ADMIN_PASSWORD=a-password",
    "SMTP={scenarios.mail_relay_address("smtp")}",
    "MAIL_FROM=app@example.com",
    "SITE_URL=https://app.example",
  ]

  scenarios.run(main, settings: settings, scene)
}

test "the example in README.md works as it's shown" with scenarios, test_tabs {
  set_time_limit(2m)
  play(() => {
    (office, since) = (open_tab("/"), checkpoint())
    sign_in_by_form(office, "admin", "a-password")
    office.click("Open a case")
    office.type("Tenant's name", "Tia")
    office.type("Tenant's email", "tia@example.com")
    office.type("Landlord's name", "Leo")
    office.type("Landlord's email", "leo@example.com")
    office.type("Address of the home", "12 Elm St")
    office.type("Last day of the voucher", "2027-03-20")
    office.click("Open the case")

    tia = open_tab("/reset#{mailed_code("Tia", since)}", browser: "private")
    tia.type("Password", "her-password")
    tia.click("Set password")
    tia.click("Sign in with it")
    sign_in_by_form(tia, "tia", "her-password")
    tia.click("12 Elm St")
    tia.click("Ask the office")
    tia.type("Your message", "Book the inspection")
    tia.click("Send request")
    expect tia.is_visible("Paused until the office answers")
    tia.close()

    address = office.address()
    office.close()
    wait_until_march(2)
    next_day = open_tab(address)
    next_day.click("Answer: Book the inspection")
    next_day.type("Your message", "It's booked")
    next_day.click("Nobody")
    next_day.click("Send answer")
    expect next_day.texts(css(".figure")) == ["Sunday, Mar 21", "19 days", "1 day"]
    expect not next_day.is_visible("Paused until the office answers")
  })
}
