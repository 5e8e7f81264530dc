# Whose Days Were These

A tenant with a rental voucher has limited days to get a home approved. In this web app the tenant, the landlord and the office's caseworker share one thread, where a message can ask another party for something or answer them. A bar shows who was being waited on each day, and each day that ends with a request to the office open is added back to the deadline. Any of the three can print a record of those days.

[NOTES.md](NOTES.md) has the open questions, who may do what, and the rules.

## Starting it
    ADMIN_EMAIL=you@example.com ADMIN_PASSWORD=a-long-password stet run --watch

Open http://127.0.0.1:8081, and sign in as that first manager. Choose the time zone under Office, and invite caseworkers under People. A caseworker or a manager then opens a case, which invites its tenant and landlord. `stet run` prints each mail, with its link. Managers can demote or disable each other.

`stet prove` checks the claims, and `stet test --scripts` runs the tests. Those and `--watch` need Node 22.15 or later, and some tests need Chromium.

## What's proved
These hold for every input, taking Stet's store on trust.

- **The deadline** is the voucher's own plus one day for each ended day on which a request to the office was open, however many were, and whoever else was asked. Who was waited on each day follows from the messages in the same way.
- **A tenant who is waiting on the office at midnight has as many days left as before.** Nothing that's written today takes back a day that was added, and no more days are added than have passed.
- **One function opens a thread, and it does so for the three parties and nobody else.** No other code can look inside a saved message, apart from the store's rules. That each query passes it the real caller, and that a case's address and names stay hidden too, is only tested.
- **No mutation can backdate a message,** write one in someone else's name, or change or remove one. Working out the office's day from the server's clock is only tested, and the clock itself is trusted.
- **Only the party that was asked can answer a request, only the asker can withdraw it, and it ends once.** The check on a message accepts every such answer and withdrawal. That it's then saved is only tested.
- **No mutation can change a case's tenant, landlord, home, dates or time zone, or touch a closed case.** Only its caseworker closes it, and not as run out while it has days left. Each change of caseworker is recorded, and a manager can't move another's case to themselves.

The rules about saved data are also checked on every write, as is the rule of one open case for each tenant.

## What's only tested
Everything on the page, including the drawing of the bar and the printed record. So are accounts, invitations, mail, files, the marks on new messages and the limits. Scenes run the page against the server as several people, with lost replies, stale screens, simultaneous calls, midnights and restarts. One test tries every route as a party to another case, and one checks that outsiders, including a manager, get the same replies whether or not a message was written.

## Where things are
- share/timeline.stet is the office's policy, and src/deadline.stet feeds it from the messages.
- src/state.stet has the tables, src/rules.stet what every change must obey, and src/access.stet who may see what. Each other feature has a file in src/, with its tests beside it.
- site/ is the page, which starts in site/src/app.stet.

The page uses Stet's look, data tables, dialogs, menus, tabs, toasts, tooltips, avatars and icons. It leaves out `uploads`, whose queue sends each file by itself, since a file here is saved with its message or not at all. It leaves out `combobox`, since the only people to pick from are a few caseworkers. Stet has no chart, so the bar is drawn here.

## Putting it online
Stet's pages are experimental, and `stet doc KNOWN.pages` lists their known bugs.

For a hosting service, run `stet release --verify --target x86_64-linux-gnu` and then `stet deploy docker`, which adds a Dockerfile and out/backup. Ship everything in out/, and give it these settings. `stet doc DEPLOY BACKUPS` has the rest.
- HOST=0.0.0.0 serves other machines, and PORT is 8080 by default. HOSTS lists the names that people call it by, separated by commas, such as notes.example.com or a router's nas.lan or nas.fritz.box. The server refuses any other, apart from an address or a local name such as localhost.
- STET_BEHIND_PROXY=https says that a proxy in front of it handles TLS. With no proxy, as on a local network, set it to `none`. Passwords and cookies then travel unencrypted.
- DATA is the folder that it saves in, which has to be on a disk that lasts. After the first start, set DATA_THERE=1, so that it won't start empty if that disk is missing. Back it up with `out/backup --from FOLDER --to NEW_FOLDER`, and never with cp.
- ADMIN_EMAIL and ADMIN_PASSWORD add a manager. Use an address that's yours, since its mail can reset the password. If no manager can sign in, a new address adds another.
- SMTP is the mail relay's HOST:PORT, and SMTP_LOGIN is user:password@HOST if it needs a login. MAIL_FROM is the sender's address, and SITE_URL is where a mail's links lead. The server starts without these, but nobody can be invited and no case can be opened. SMTP=log prints each mail instead.
