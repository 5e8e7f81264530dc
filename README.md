# Whose Days Were These

A tenant with a rental voucher has a limited number of days to get a home approved, and shouldn't lose them by waiting on the voucher office. In this web app the tenant, the landlord and the office's caseworker share one thread for each case. A message can ask another party for something, answer a request, or promise it for a date. A bar shows who was being waited on each day, and every day that ends with a request to the office open is added back to the deadline.

The office's own work counts too. An answer to the office opens a *review*, and so do papers that the caseworker records when they come by hand or by post. The office can also give itself a *task*. Any of the three parties can print a record of the days.

## Try a case
Start the server, and give it its first manager:

    ADMIN_EMAIL=you@example.com ADMIN_PASSWORD=a-long-password stet run

1. Open http://127.0.0.1:8080, and sign in with that address and password.
2. Press **Open a case**. Enter the tenant Tia at tia@example.com, the landlord Leo at leo@example.com, the home 12 Elm St, and a last day a few weeks away. Press **Open the case**. You're now its caseworker.
3. The terminal prints an invitation for each of them, in place of mailing it. Open Tia's link in a private window, choose a password, and sign in as her.
4. As Tia, open **12 Elm St**, choose **Ask the office**, type "Book the inspection", and press **Send request**. Her time left now says "Paused until the office answers".
5. Wait until midnight has passed in Eastern time. In your first window, press **Answer** on her request, type "It's booked", choose **Nobody** as next, and press **Send answer**.

The deadline is now one day later than the last day that you entered, and it stays there. An answer on the same day would have added nothing, since a day counts only once it has ended.

To see that without waiting, run it on a simulated clock, which starts on March 1, 2027. Here the last day is March 20, Tia asks on March 1, and her caseworker Cam answers on March 4:

    stet eval src/main.stet <<'END'
    cast = open_case(deadline: "2027-03-20"); request = ask(cast.tia, cast.id, :office); wait_until_march(4); answer(cast.cam, cast.id, request); deadline_of(cast)
    END

That prints `=> "2027-03-23"`, and then the rows that were saved. March 1, 2 and 3 ended waiting on the office, so all three were added back.

In a real office, the manager first chooses the time zone under **Office**, and invites caseworkers under **People**. Nobody joins without an invitation, and managers can demote or disable each other. [NOTES.md](NOTES.md) has the rest of the rules.

## What's proved
`stet prove` shows that these hold for every input, in calls that don't panic. They're about what the server is sent, saves and replies, and they trust Stet's store, its sign-in and, unless they say otherwise, the clock. A person here means an account.

**Days**
- The deadline is the voucher's own, plus one day for each day that ended with any request to the office open. The tenant's and the landlord's days are counted in the same way.
- The thread and the list of cases get the same deadline, and the record's rows add up to it. The form for a tenant's next case gets it too, but only from their latest.
- A tenant who is waiting on the office at midnight has as many days left as before, unless the case is marked as ahead of the clock.
- An answer to the office opens a review, and can't name anyone as next. Recorded papers end their own request and open one review, and their stamp changes no day. After a review or a task begins, every day is added back until the office answers or the case is closed.
- A promise ends no request and changes nobody's days, and the kinds of message that earlier releases saved count as they did then.
- A voucher ran out at the end of the first day that was its last and wasn't added back. Later days move the deadline, but don't revive it.
- Once a message or a closing is saved, the deadline is never earlier than it was then, even if the clock is set back.

**Writing**
- A party's message in an open case is saved as it was sent, with any request or review that it opens. Apart from the limits on size and storage, it's refused only for a request or a reply that its sender may not make, a date that's out of range, a file that isn't a PDF or a picture, or its side's 500 messages. A refusal saves nothing and mails nobody.
- Past those 500, an answer to the office and recorded papers are still accepted, and a tenant can still ask the office once a day.
- Nobody can backdate a message, write one as someone else, or change or remove one.
- Only the party that was asked can answer or promise a request, only the asker can withdraw it, and it ends once. Nobody can withdraw a review or a task. Only the caseworker can record papers, and only for an open request that the office made of another party.

**Cases**
- A tenant has one open case at a time. It's saved with the home and deadline that it was given, and nobody can change those, its tenant, its landlord or its time zone.
- An existing account joins a case only if its name was given or it was confirmed, and opening a case renames nobody.
- Nobody can disable or remove the tenant or landlord of an open case, though someone whom an earlier release disabled stays so until staff enable them.
- Only its caseworker closes a case, and not as run out while it has days left or is ahead of the clock. A closed case never changes.
- Each change of caseworker is recorded, and a manager can't move someone else's case to themselves.
- An invitation is made only under People, by opening a case, or from an open case's thread by its caseworker. The last of those changes no name, case or message.

**Reading**
- Only a case's three parties can open its thread or get its files, and a manager is no exception. They're sent every message and change of caseworker as it was saved, and each message's own file. Their list has exactly their own cases.
- Each party to an open case is told exactly which of its tenant and landlord haven't accepted an invitation.
- A thread, a file or a row in that list tells nothing about other people's cases, or about how far anyone else has read. A stranger who tries to read a case, write in it, close it, hand it over or invite someone to it gets the same refusal whether or not it exists. How long a reply takes isn't covered.

The rules about saved data are also checked on every write. They're about changes, so rows that an earlier release saved aren't checked again.

## What's only tested
`stet test --scripts` runs the tests, which need Node 22.15 or later, and Chromium. They cover what the proofs leave out:
- Everything on the page is only tested, apart from the record's sums. That includes the bar, a caseload's order, which promise is current or overdue, and the rule that a caseworker has to choose who is next.
- So are finding today's date in a case's time zone, passing the count on from there (`deadline.timeline_at`), and reading an earlier release's store and ordering its cases.
- So are accounts, invitations, who is mailed, whom a review counts as made by, storing files, the marks on new messages and on a caseload, and the limits on size.
- The proofs about cases say what can't happen. That a valid opening, closing, handover or disabling is accepted is only tested. So is passing a new case's form on to be saved, finding its people by their addresses, and that a refused one saves and mails nothing.
- The rest of what a party is sent is only tested: the home, the outcome, the names, and the mark on an answered request. So is fetching the accounts that say who has joined, and that no other call gives away a case's home or deadline.

Most tests run the page against the server as several people, with lost replies, simultaneous calls, midnights, restarts and a clock that's set back. src/clerk.tests compares the server with a clerk's tally on generated steps, and src/access.tests tries every route as an outsider. test/own_space.mjs compares pictures of the screens with and without stacked accents, in one machine's fonts. That ordinary accents stay whole was only checked by eye.

## What it can't catch
**A mistyped address can let a stranger read a thread.** The caseworker is warned only when the address belongs to an account with another name. So there's no warning if it has no account, if that account has the same name, or if the name and the address are both the wrong person's. The caseworker can also confirm the wrong account. A new address is invited under the name that was typed, so the same slip passes next time, though inviting it again under People corrects the name until they accept.

A case can't be corrected, so the caseworker closes it as a mistake and opens another. Its parties can still read the closed one, so after closing a case for a mistyped address, the caseworker has to withdraw that invitation or disable that account.

**It can't tell who holds an account.** A manager who also holds a caseworker's account can move cases to it and read them. Each thread says that a manager moved it, but shows only names, and people choose their own.

**It counts only the waits that are recorded.** If a caseworker answers with nobody next while the office still has work to do, those days aren't added back. Papers that are sent as a plain message open no review, and those that come by hand or by post count from the day that they're recorded, whatever their stamp.

**A tenant isn't always told that her pause has ended.** A landlord's request to the office pauses her time too. His withdrawal, or the office's answer to him, can end that pause without a mail to her.

**A caseworker who leaves can leave gaps.** No staff can read their closed cases, which aren't handed over, so a tenant's next case has no word of the days that were earned. Until their open cases are moved, requests are still mailed to a caseworker who has lost the role, and to no manager.

**Storage runs out.** Each account can store 2 GB of files. A caseworker's covers the scans of all their cases, and is never freed. Papers can still be recorded without a scan.

**It doesn't know which "Ask again" was pressed.** If several of someone's buttons would send the same words to the same party, the one on the newest request goes.

**It can't know which clock was right.** A case's day never goes back past its first day or its latest message. After a clock that ran fast, the case waits for the clock to catch up, and its thread and record say so.
- Days that a tenant waits on the office meanwhile are never added back. If the case is opened again, the caseworker has to add them to the suggested deadline, which does include any that the fast clock added.
- Time left goes by the case's day, so it may say "Ran out". The lists have no notice beside that, and nobody is mailed.
- While the clock is still fast, and once it has caught up, there's no notice, and the case can be closed as run out.
- Setting the clock back can undo a "ran out". It can also lose a day that has ended since the latest message, if the request is ended or the case closed before the clock catches up.
- Earlier releases didn't save the order of a tenant's cases. The latest of those is judged by dates and outcomes, which a wrong clock can defeat.

## Where things are
- share/timeline.stet is the office's policy, and src/deadline.stet feeds it from the messages. share/act.stet says which wait each kind of message starts or ends.
- src/posting.stet saves a message. src/requests.stet and src/allowance.stet say what refuses one, and src/notices.stet says who is mailed.
- src/state.stet has the tables, src/rules.stet has what every change must obey, and src/access.stet says who may see what. The longer proofs are in src/proofs/ and src/privacy.stet.
- Each other feature has a file in src/, with its tests beside it. The helpers that tests share are in src/helpers.tests.
- site/ is the page, which starts in site/src/app.stet.

The page uses Stet's look, data tables, dialogs, menus, tabs, toasts, tooltips, avatars and icons. It leaves out `uploads`, whose queue sends each file by itself, since a file here is saved with its message or not at all. It leaves out `combobox`, since the only people to pick from are a few caseworkers. Stet has no chart, so the bar is drawn here.

## Putting it online
Stet's pages are experimental, and `stet doc KNOWN.pages` lists their known bugs.

For a hosting service, run `stet release --verify --target x86_64-linux-gnu` and then `stet deploy docker`, which adds a Dockerfile and out/backup. Ship everything in out/, and give it these settings. `stet doc DEPLOY BACKUPS` has the rest.
- HOST=0.0.0.0 serves other machines, and PORT is 8080 by default. HOSTS lists the names that people call it by, separated by commas, such as notes.example.com or a router's nas.lan or nas.fritz.box. The server refuses any other, apart from an address or a local name such as localhost.
- STET_BEHIND_PROXY=https says that a proxy in front of it handles TLS. With no proxy, as on a local network, set it to `none`. Passwords and cookies then travel unencrypted.
- DATA is the folder that it saves in, which has to be on a disk that lasts. After the first start, set DATA_THERE=1, so that it won't start empty if that disk is missing. Back it up with `out/backup --from FOLDER --to NEW_FOLDER`, and never with cp. Do that before an upgrade too, since releases that couldn't record papers can't read what this one saves.
- ADMIN_EMAIL and ADMIN_PASSWORD add a manager. Use an address that's yours, since its mail can reset the password. If no manager can sign in, a new address adds another.
- SMTP is the mail relay's HOST:PORT, and SMTP_LOGIN is user:password@HOST if it needs a login. MAIL_FROM is the sender's address, and SITE_URL is where a mail's links lead. The server starts without these, but nobody can be invited and no case can be opened. SMTP=log prints each mail instead.
