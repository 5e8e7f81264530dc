# Whose Days Were These

A tenant with a rental voucher has limited days to get a home approved. In this web app the tenant, the landlord and the office's caseworker share one thread, where a message can ask another party for something or answer them. A bar shows who was being waited on each day, and each day that ends with a request to the office open is added back to the deadline. The turn passes with the work: an answer to the office opens a review, other answers can name who is next, and the office can record tasks of its own, or papers that came in by hand or by post. Whoever isn't done yet can promise a date. Any of the three can print a record of those days.

[NOTES.md](NOTES.md) has the open questions, who may do what, and the rules.

## Starting it
    ADMIN_EMAIL=you@example.com ADMIN_PASSWORD=a-long-password stet run --watch

Open http://127.0.0.1:8081, and sign in as that first manager. Choose the time zone under Office, and invite caseworkers under People. A caseworker or a manager then opens a case, which invites its tenant and landlord. `stet run` prints each mail, with its link. Managers can demote or disable each other.

`stet prove` checks the claims, and `stet test --scripts` runs the tests. Those and `--watch` need Node 22.15 or later, and some tests need Chromium.

## What it can't catch
**Some mistyped email addresses.** The caseworker is asked only when an address belongs to an account with another name. So these slips get through, and whoever they let in can read the thread even once it's closed as a mistake:
- The wrong address has no account. Its owner is invited under the name that was typed, so the same slip passes next time too. Inviting an address under People names it in the same way, and doing so again corrects that name until they accept.
- The wrong account has the same name. People choose their own names.
- The name and the address are both the wrong person's, or the caseworker confirms the wrong account.

**Who holds an account.** A manager may move a caseload, so one who also holds a caseworker's account can move cases to it and read them. Each thread then says that a manager moved it. But it shows only names, so that account can go by the first caseworker's.

**Work that nobody records.** If a caseworker answers with nobody next while the office still has work to do, those days aren't added back until someone asks it or a task is recorded. Papers that are sent as a plain message, and not as an answer, open no review. Papers that come by hand or by post count from the day that they're recorded, so the days since an earlier stamp aren't added back.

**A wrong clock.** The app can't know which clock was right, so a case's day never goes back past its first day or its latest message. It waits there for the clock, and its thread and record say so.
- Days that a tenant waits on the office meanwhile are never added back. If the case is closed as a mistake and opened again, the suggested deadline lacks them, so the caseworker has to add them by hand. It does include any that the fast clock added, if a request to the office was open when it jumped.
- Time left goes by the case's day, so it may say "Ran out". The lists have no notice beside that, and nobody is mailed.
- While the clock is still fast, and once it has caught up, there's no notice, and the case can be closed as "ran out".
- A day that has ended since the latest message can be lost, if the clock is set back into it and the request is ended or the case closed before it catches up.
- Earlier releases didn't save the order of a tenant's cases. Among the closed ones that they saved, the latest is judged by dates and outcomes, which a wrong clock can defeat.

## What's proved
These hold for every input, for calls that don't panic. They take on trust Stet's store, and that its library says who is calling.

**Days**
- **The deadline** is the voucher's own plus one day for each ended day on which a request to the office was open, however many were, and whoever else was asked. Reviews, tasks and answers that name someone are requests too. Who was waited on each day follows from the messages in the same way. No more days are added than have passed.
- **The thread, the list of cases and the form for the next home all get that deadline,** by the case's own time zone. The form gets it only from the tenant's latest case, which is the one opened last. The rows of the printed record add up to it. Finding a zone's midnight is only tested, and so are the order of cases that an earlier release saved, and drawing any of this.
- **A tenant who is waiting on the office at midnight has as many days left as before.** The day is added back, unless their timeline says that the case is ahead of the clock. Drawing that notice is only tested.
- **Once the office has the answer that it asked for, every day is added back until it answers,** whatever the tenant or the landlord writes. That answer always opens a review, and a task counts in the same way, as do papers once they're recorded. The limits of a wrong clock still apply.
- **Recorded papers end their request and no other, and open exactly one review.** Whatever their stamp, each day that has ended stays whose it was. Showing the stamp, and that the review counts as made by whoever handed them in, are only tested.
- **A promise ends no request, and changes nobody's days or the deadline.** Which promise is shown, and how overdue it is, is only tested.
- **The kinds of message that earlier releases saved count as they did there,** so their answers open nothing. That an earlier release's store is read back as those kinds is only tested.
- **A voucher ran out at the end of the first day that was its last and wasn't added back.** No later wait revives it or moves that day, and the deadline is past it by just the days that were added afterwards. What each screen says of it is only tested.
- **Neither a message nor a closing takes back a day.** Once either is saved, the deadline is never earlier than it was at that moment, even if the server's clock is then set back. For days that have ended since a case's latest message, the clock is trusted.

**Writing**
- **A valid message is accepted, and saved as it was sent,** along with any request or review that it opens. It's refused only if the sender isn't a party, the case is closed, the request or the reply isn't allowed, a promise isn't for today or one of the next 366 days, a stamp isn't from the request's day to today, the sender's side has used its 500 messages, or the file is of the wrong kind. Even past those 500, an answer that opens a review is accepted, and so are recorded papers, and a tenant in an open case can ask the office, unless they've already asked or named it that day and had no answer. The proof begins once the call has been read and its file stored, so the limits on size and storage aren't part of it.
- **Only a case's caseworker can record papers, and only for an open request that the office made of the tenant or the landlord.** They use none of the 500 messages. A message of any kind that's refused changes no table and queues no mail.
- **No mutation can backdate a message,** write one under someone else's account, or change or remove one. Its day is the latest of the clock's, the previous message's and the case's first, and its time is never before the previous message's.
- **Only the party that was asked can answer a request or promise it, only the asker can withdraw it, and it ends once.** Recorded papers are the only other way to end one. Nobody can withdraw a review or a task, only the office can ask itself, and an answer that opens a review names nobody.
- **A case is saved with the address and deadline that were typed, and the office's time zone. A tenant has one open case at a time.** That its tenant and landlord are the people whose email addresses were typed is only tested.
- **No existing account becomes a case's tenant or landlord unless its name was typed or the call confirms that account for that side, and opening a case renames nobody.** That the page confirms only what was ticked, and that a refusal saves and mails nothing, is only tested.
- **No mutation disables or removes the tenant or landlord of an open case.** That anyone else can be disabled, and that a disabled account gets no new case, is only tested. Someone whom an earlier release disabled stays so until staff enable them.
- **No mutation can change a case's tenant, landlord, home, dates or time zone, or touch a closed case.** Only its caseworker closes it, and not as run out while it has days left or is ahead of the clock. Each change of caseworker is recorded, and a manager can't move another's case to themselves. That a valid opening, closing or handover is accepted is only tested.

**Reading**
- **One function opens a thread, and it does so for the three parties and nobody else.** No other code can look inside a saved message, apart from the store's rules. src/main.stet lists all that call it, and each is proved to do so for its own caller.
- **A party is sent every message and every change of caseworker as it was saved, and each message's own file.** They're told whether a manager made the change. Their list has exactly their own cases. The names of the parties and the files, and the mark that says a request was answered, are only tested.
- **A thread, a file or a refusal of one is the same whatever other people's cases hold,** including whether they exist, and however far anyone else has read. So is each row in the list of cases. The list's order is proved not to depend on other people's messages. A stranger who tries to write in a case, mark it read, close it or hand it over gets one fixed refusal.
- Those proofs don't cover how long a reply takes. Any query can read the table of cases, so that the other routes hide a case's address and deadline is only tested.

The rules about saved data are also checked on every write, and no mutation skips their proof. They're about changes, so rows that an earlier release saved aren't checked again.

## What's only tested
Everything on the page, including the drawing of the bar, the printed record and a caseload's order. That a caseworker has to choose who is next is a rule of the page alone. Accounts are only tested too, and so are invitations, who is mailed, storing files, the marks on new messages and the other limits.

- Each zone's midnight is compared with offsets that were written by hand, for every day of 2027 and 2028.
- Scenes run the page against the server as several people, with lost replies, stale screens, simultaneous calls, midnights, restarts and a clock that's set back.
- src/clerk.tests plays generated steps on the server and on a clerk's tally, in any zone, and compares them after each.
- src/old_store.tests starts the server on a store that the last release without reviews wrote.
- Generated runs of a tenant's cases check that no suggested deadline lacks a day that was added back, with their dates in any order.
- One test tries every route as a party to another case. Others check that outsiders, including a manager, get the same replies whatever was written and whatever a case's address and deadline are, and that nobody can tell how far another party has read.

## Where things are
- share/timeline.stet is the office's policy, and src/deadline.stet feeds it from the messages. share/act.stet says which wait each kind of message starts or ends.
- src/state.stet has the tables, src/rules.stet what every change must obey, src/access.stet who may see what, and src/privacy.stet the proofs that nothing else shows. Each other feature has a file in src/, with its tests beside it.
- site/ is the page, which starts in site/src/app.stet.

The page uses Stet's look, data tables, dialogs, menus, tabs, toasts, tooltips, avatars and icons. It leaves out `uploads`, whose queue sends each file by itself, since a file here is saved with its message or not at all. It leaves out `combobox`, since the only people to pick from are a few caseworkers. Stet has no chart, so the bar is drawn here.

## Putting it online
Stet's pages are experimental, and `stet doc KNOWN.pages` lists their known bugs.

For a hosting service, run `stet release --verify --target x86_64-linux-gnu` and then `stet deploy docker`, which adds a Dockerfile and out/backup. Ship everything in out/, and give it these settings. `stet doc DEPLOY BACKUPS` has the rest.
- HOST=0.0.0.0 serves other machines, and PORT is 8080 by default. HOSTS lists the names that people call it by, separated by commas, such as notes.example.com or a router's nas.lan or nas.fritz.box. The server refuses any other, apart from an address or a local name such as localhost.
- STET_BEHIND_PROXY=https says that a proxy in front of it handles TLS. With no proxy, as on a local network, set it to `none`. Passwords and cookies then travel unencrypted.
- DATA is the folder that it saves in, which has to be on a disk that lasts. After the first start, set DATA_THERE=1, so that it won't start empty if that disk is missing. Back it up with `out/backup --from FOLDER --to NEW_FOLDER`, and never with cp. Do that before an upgrade too, since releases that couldn't record papers can't read what this one saves.
- ADMIN_EMAIL and ADMIN_PASSWORD add a manager. Use an address that's yours, since its mail can reset the password. If no manager can sign in, a new address adds another.
- SMTP is the mail relay's HOST:PORT, and SMTP_LOGIN is user:password@HOST if it needs a login. MAIL_FROM is the sender's address, and SITE_URL is where a mail's links lead. The server starts without these, but nobody can be invited and no case can be opened. SMTP=log prints each mail instead.
