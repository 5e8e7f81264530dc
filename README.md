# Whose Days Were These

A tenant with a rental voucher has limited days to get a home approved. In this web app the tenant, the landlord and the office's caseworker share one thread, where a message can ask another party for something or answer them. A bar shows who was being waited on each day, and each day that ends with a request to the office open is added back to the deadline. The turn passes with the work: an answer to the office opens a review, other answers can name who is next, and the office can record tasks of its own, or papers that came in by hand or by post. Whoever isn't done yet can promise a date. A tenant or a landlord who hasn't joined yet is marked, and the caseworker can invite them again. Any of the three can print a record of those days.

[NOTES.md](NOTES.md) has the rules.

## Starting it
    ADMIN_EMAIL=you@example.com ADMIN_PASSWORD=a-long-password stet run --watch

Open http://127.0.0.1:8081, and sign in as that first manager. Choose the time zone under Office, and invite caseworkers under People. A caseworker or a manager then opens a case, which invites its tenant and landlord. `stet run` prints each mail, with its link. Managers can demote or disable each other.

`stet prove` checks the claims, and `stet test --scripts` runs the tests. Those and `--watch` need Node 22.15 or later, and some tests need Chromium.

## What it can't catch
**Some mistyped email addresses.** The caseworker is asked only when an address belongs to an account with another name. So these slips get through, and whoever they let in can read the thread even once it's closed as a mistake:
- The wrong address has no account. Its owner is invited under the name that was typed, so the same slip passes next time too. Inviting an address under People names it in the same way, and doing so again corrects that name until they accept.
- The wrong account has the same name. People choose their own names.
- The name and the address are both the wrong person's, or the caseworker confirms the wrong account.

**Who holds an account.** A manager may move a caseload, so one who also holds a caseworker's account can move cases to it and read them. Each thread then says that a manager moved it. But it shows only names, so that account can go by the first caseworker's.

**Work that nobody records.** If a caseworker answers with nobody next while the office still has work to do, those days aren't added back until someone asks it or a task is recorded. Papers that are sent as a plain message, and not as an answer, open no review. Papers that come by hand or by post count from the day that they're recorded, so the days since an earlier stamp aren't added back.

**Which "Ask again" was pressed.** It sends an ordinary request, which doesn't say where it came from. If several of someone's buttons would send the same words to the same party, the one on the newest request goes, whichever was pressed. The number that are left is right.

**A wrong clock.** The app can't know which clock was right, so a case's day never goes back past its first day or its latest message. It waits there for the clock, and its thread and record say so.
- Days that a tenant waits on the office meanwhile are never added back. If the case is closed as a mistake and opened again, the suggested deadline lacks them, so the caseworker has to add them by hand. It does include any that the fast clock added, if a request to the office was open when it jumped.
- Time left goes by the case's day, so it may say "Ran out". The lists have no notice beside that, and nobody is mailed.
- While the clock is still fast, and once it has caught up, there's no notice, and the case can be closed as "ran out".
- A day that has ended since the latest message can be lost, if the clock is set back into it and the request is ended or the case closed before it catches up.
- Earlier releases didn't save the order of a tenant's cases. Among the closed ones that they saved, the latest is judged by dates and outcomes, which a wrong clock can defeat.

## What's proved
These hold for every input, for calls that don't panic. They take on trust Stet's store, and that its library says who is calling. Three limits apply to all of them:
- **They're about what the server is sent, saves and replies.** That the page sends what someone meant, and shows what it's given, is only tested. The one exception is the record's sums.
- **They trust the clock,** except where they say otherwise. [A wrong clock](#what-it-cant-catch) can cost days, and setting it back can undo a "ran out".
- **A person is an account.** Someone with two email addresses counts as two people.

**Days**

The count is proved, given a case, its messages and today's date. Finding that date in the case's time zone is only tested, and so is the short step that passes the count on unchanged (`deadline.timeline_at`).
- **The deadline** is the voucher's own, plus one day for each day that ended with a request to the office open. It doesn't matter how many were open, or who else was asked. Reviews, tasks and answers that name someone are requests too. The days of the tenant and the landlord are counted in the same way.
- **The thread, the list of cases and the form for the next home all get the same deadline,** and the record's rows add up to it. The form gets it only from the case that the tenant had last. Among cases that an earlier release saved, finding that one is only tested.
- **A tenant who is waiting on the office at midnight has as many days left as before.** The day is added back, unless the case is marked as ahead of the clock.
- **An answer to the office always opens a review.** Every day is then added back until the office answers or the case is closed, whatever the tenant or the landlord writes. The same goes for a task, and for papers once they're recorded.
- **Recorded papers end their request and no other, and open exactly one review.** Whatever their stamp, each day that has ended stays whose it was. That the review counts as made by whoever handed them in is only tested.
- **A promise ends no request, and changes nobody's days or the deadline.** Which promise is the current one, and how overdue it is, is only tested.
- **Messages that earlier releases saved count as they did then,** so their answers open no review. Reading them back from such a release's store is only tested.
- **A voucher ran out at the end of the first day that was its last and wasn't added back.** Days that are added later move the deadline, but don't revive it or move that day.
- **Neither a message nor a closing takes back a day.** Once either is saved, the deadline is never earlier than it was at that moment, even if the clock is then set back.

**Writing**
- **A valid message is accepted, and saved as it was sent,** along with any request or review that it opens. The limits on size and storage aren't part of this proof. Apart from those, a message is refused only if:
  - its sender isn't a party, or the case is closed;
  - it's a request or a reply that its sender may not make;
  - a promise isn't for today or one of the next 366 days, or a stamp isn't from the request's day to today;
  - its file isn't a PDF or a picture; or
  - its sender's side has used its 500 messages.
- **Past those 500, an answer that opens a review is still accepted, and so are recorded papers,** which use none of them. A tenant can still ask the office, unless they've asked it or named it next that day and had no answer.
- **A refused message changes no table and queues no mail.**
- **Only a case's caseworker can record papers, and only for an open request that the office made of the tenant or the landlord.**
- **Nobody can backdate a message,** write one under someone else's account, or change or remove one. It's dated by the clock, but never before the previous message or the case's first day.
- **Only the party that was asked can answer a request or promise it, only the asker can withdraw it, and it ends once.** Recorded papers are the only other way to end one. Nobody can withdraw a review or a task, only the office can ask itself, and an answer that opens a review names nobody next.

**Cases**

These say what can't happen. That a valid opening, closing or handover is accepted is only tested. So is the step that passes a new case's form on to be saved (`opening.open`).
- **A case is saved with the address and deadline that it was given, and the office's time zone.** That its tenant and landlord are the people whose email addresses were given is only tested.
- **A tenant has one open case at a time.**
- **An existing account becomes a case's tenant or landlord only if its name was given, or it was confirmed for that side.** Opening a case renames nobody. That a refused one saves and mails nothing is only tested.
- **Nobody can disable or remove the tenant or landlord of an open case.** Someone whom an earlier release disabled stays so until staff enable them. That anyone else can be disabled, and then gets no new case, is only tested.
- **Nobody can change a case's tenant, landlord, home, dates or time zone, and a closed case never changes.**
- **Only its caseworker closes a case,** and not as run out while it has days left or is ahead of the clock.
- **Only an open case's caseworker can invite someone again from its thread,** which changes no name, case or message. Only that, People and opening a case call the library's function for inviting. Whom the caseworker may invite, and that they're then mailed, is only tested.
- **Each change of caseworker is recorded,** and a manager can't move someone else's case to themselves.

**Reading**
- **Only a case's three parties can open its thread or get its files.** One function opens a thread, and no other code can look inside a saved message, apart from the store's rules. src/main.stet lists all that call it.
- **A party is sent every message and every change of caseworker as it was saved, and each message's own file.** They're told whether a manager made the change, and their list has exactly their own cases. The rest of what they're sent is only tested: the address, the outcome, the names of the parties and the files, and the mark that says a request was answered.
- **Each party to an open case is told of exactly those of its tenant and landlord who haven't accepted an invitation,** going by the accounts that it's given, and that tells nothing about other people's cases. Fetching the accounts and marking the caseload are only tested.
- **A thread or a file tells nothing about other people's cases, and nor does being refused one.** The reply is the same whatever those cases hold, whether they exist, and however far anyone else has read. So is each row in the list of cases, and the list's order doesn't depend on other people's messages. How long a reply takes isn't covered.
- **A stranger who tries to write in a case, mark it read, close it, hand it over or invite someone to it always gets the same refusal.** That no other call gives away a case's address or deadline is only tested.

The rules about saved data are also checked on every write, and no mutation skips their proof. They're about changes, so rows that an earlier release saved aren't checked again.

## What's only tested
Everything on the page, including the drawing of the bar, the printed record and a caseload's order. That a caseworker has to choose who is next is a rule of the page alone. Accounts are only tested too, and so are invitations, who is mailed, storing files, the marks on new messages and the other limits.

- Each zone's midnight is compared with offsets that were written by hand, for every day of 2027 and 2028.
- Scenes run the page against the server as several people, with lost replies, stale screens, simultaneous calls, midnights, restarts and a clock that's set back.
- src/sending.tests begins a message, a request, an answer or papers during a slow send of each, and compares what's saved with what was chosen.
- test/own_space.mjs compares pictures of the screens and the printed record, with and without stacked accents in every name, address, message and file name. It uses one machine's fonts, and that ordinary accents stay whole was only checked by eye.
- src/years.tests reads every date on a case's screens on both sides of a New Year.
- Generated threads check what each message does to each party's "Ask again" buttons.
- src/clerk.tests plays generated steps on the server and on a clerk's tally, in any zone, and compares them after each.
- src/old_store.tests starts the server on a store that the last release without reviews wrote.
- Generated runs of a tenant's cases check that no suggested deadline lacks a day that was added back, with their dates in any order.
- One test tries every route as a party to another case. Others check that outsiders, including a manager, get the same replies whatever was written and whatever a case's address and deadline are, and that nobody can tell how far another party has read.

## Where things are
- share/timeline.stet is the office's policy, and src/deadline.stet feeds it from the messages. share/act.stet says which wait each kind of message starts or ends.
- src/state.stet has the tables, src/rules.stet what every change must obey, src/access.stet who may see what, and src/privacy.stet the proofs that nothing else shows. Each other feature has a file in src/, with its tests beside it.
- site/ is the page, which starts in site/src/app.stet.

The page uses Stet's look, data tables, dialogs, menus, tabs, toasts, tooltips, avatars and icons. It leaves out `uploads`, whose queue sends each file by itself, since a file here is saved with its message or not at all. It leaves out `combobox`, since the only people to pick from are a few caseworkers. Stet has no chart, so the bar is drawn here.

## Putting it online
Stet's pages are experimental, and `stet doc KNOWN.pages` lists their known bugs.

For a hosting service, run `stet release --verify --target x86_64-linux-gnu` and then `stet deploy docker`, which adds a Dockerfile and out/backup. Ship everything in out/, and give it these settings. `stet doc DEPLOY BACKUPS` has the rest.
- HOST=0.0.0.0 serves other machines, and PORT is 8080 by default. HOSTS lists the names that people call it by, separated by commas, such as notes.example.com or a router's nas.lan or nas.fritz.box. The server refuses any other, apart from an address or a local name such as localhost.
- STET_BEHIND_PROXY=https says that a proxy in front of it handles TLS. With no proxy, as on a local network, set it to `none`. Passwords and cookies then travel unencrypted.
- DATA is the folder that it saves in, which has to be on a disk that lasts. After the first start, set DATA_THERE=1, so that it won't start empty if that disk is missing. Back it up with `out/backup --from FOLDER --to NEW_FOLDER`, and never with cp. Do that before an upgrade too, since releases that couldn't record papers can't read what this one saves.
- ADMIN_EMAIL and ADMIN_PASSWORD add a manager. Use an address that's yours, since its mail can reset the password. If no manager can sign in, a new address adds another.
- SMTP is the mail relay's HOST:PORT, and SMTP_LOGIN is user:password@HOST if it needs a login. MAIL_FROM is the sender's address, and SITE_URL is where a mail's links lead. The server starts without these, but nobody can be invited and no case can be opened. SMTP=log prints each mail instead.
