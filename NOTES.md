# Notes

## Rules that must always hold
1. **Privacy.** Only a case's tenant, landlord and caseworker can read its thread or write in it. They're three different people.
2. **Messages.** Nobody can backdate a message or write in someone else's name, and no message is ever changed or removed. The server dates it when it arrives, and never earlier than the message before it or its case's first day.
3. **Days.** A day is added back once if any request to the office was open at its end, however many overlapped or whoever else was also late. No other day is. So a tenant never loses a day by waiting on the office, and a day that was added back is never taken away, within [the limits of a wrong clock](README.md#what-it-cant-catch).
4. **Requests.** A request goes to another party, unless it's a task, which the office asks of itself. It ends once: by the answer of the party that was asked, by recorded papers, or by the asker's withdrawal. An answer and any request that it opens are saved together or refused together.
5. **Reviews and tasks** are requests to the office that nobody can withdraw. An answer to what the office asked of the tenant or the landlord always opens a review. Every day of the open case is then added back until the office answers, whatever the other two do.
6. **Papers.** Only a case's caseworker can record papers, and only for an open request that the office made of the tenant or the landlord. They end that request and open exactly one review on the day that they're recorded. An earlier stamp is shown, and moves no day. A refusal saves nothing and mails nobody.
7. **Promises.** Only the party that was asked can promise a request. A promise never ends a wait or changes any count of days.
8. **Upgrades.** Every day that has ended in a saved case counts as it did before an upgrade, so answers that were saved before there were reviews open nothing.
9. **Cases.** A tenant has one open case at a time. It keeps the tenant, landlord, home, first day, original deadline and time zone that it was opened with.
10. **Closing.** Only its caseworker closes a case, and not as "ran out" while it has days left or its day is ahead of the clock's. A closed case never changes.
11. **Handovers.** Every change of caseworker is shown to the tenant and the landlord, with whether a manager made it.
12. **Joining a case.** No existing account joins a case unless the caseworker typed its name or confirmed it, and opening a case never renames one. Nobody in an open case is shown as able to read it without a word that they haven't joined.
13. **Disabling.** Nobody can disable the tenant or landlord of an open case, whatever their role. Someone who is only its caseworker can be disabled.
14. **The form.** What is sent is what its sender last chose. The form never changes that by itself while it holds unsent words.
15. **Typed text** stays in its own space, on every screen and in print, and ordinary accents stay whole.

## Other rules

### Days and the clock
- A day ends at midnight in the office's time zone, which is Eastern until a manager changes it. Weekends and holidays count.
- The count starts on the day that a case is opened, and stops on the day that it's closed, which isn't added back.
- The deadline is the last day that can be used. A new case's is from today to 366 days later.
- "Ran out N days ago" counts from the day that the voucher ran out, and not from its deadline. Today's story says that added days won't revive it. If any were added later, the thread and the record, open or closed, give that day and how many came after.
- On every screen, a date has its year whenever that isn't the year of the case's today, which for a closed case is its closing day.
- While the server's clock is behind a case's latest message, a new message gets that one's day and time, and a closing gets its day. A handover goes by the clock alone. An open case that's a day or more ahead gives both dates, promises no day back, and tells its caseworker to close it as a mistake and open it again if the clock is right now.

### Answers, reviews and papers
- Whoever was asked decides what's an answer. Unless it opens a review, it may name as next anyone whom its sender could ask, and is then a request to them in the same words. If the office names itself, that's a task. The caseworker's form starts with nothing chosen, and the others' at nobody.
- A review is shown with the words of the request that was answered, and counts as made by whoever answered it or handed in the papers. The form says beforehand that it will open, and the record says which requests were reviews and which were tasks.
- Papers are a message from the caseworker, with an optional scan and the day stamped on them. That starts at the case's today for each request, and can be any day from the request's to today. The thread says "Received on paper Mar 3", with the stamped day. The record says so beside any promise of those papers, and beside their review, which it lists even if that has taken no day.
- Once a request in an open case is answered, whoever it counts as made by has "Ask again". That sends an ordinary request in the words of the message that made it, which for a review is the answer or the caseworker's note on the papers. A button goes only when its own side sends such a request after the answer, to the same party, and each of those removes one at most.

### Promises
- A promise is for a date from the case's today to 366 days later. A later one replaces it, and the thread keeps both. All three see "Promised for Mar 26" on the open request, and from the next day "1 day overdue" too.
- The record lists every promise, with who gave it and when, its date, and the day that its request ended, if it has.

### Writing
- The form keeps its words, its file and a promise's date when another choice is made in it. While a message is being sent it says so, and its fields, its choices, "Answer" and "Received on paper" are disabled. It then empties and goes back to "Message", or keeps everything if the send failed.
- A message has up to 4,000 characters, and may have one PDF or picture of up to 10 MB. The file is kept as it was sent, including any place that a photo records. It's shown and downloaded with the ending of its real kind, so lease.bat becomes lease.bat.pdf.
- Each side can send 500 messages in a case. Plain messages, requests, tasks, promises and answers that name someone count. Other answers, withdrawals and papers don't, and are never refused for this. Past the 500, a tenant or a landlord can still ask the office, or name it next, once a day, and again whenever it answers. A review doesn't use that day's request. The caseworker has no such exception.
- Accents that are stacked past their line are cut off when they're drawn. Where a refusal, a dialog's title or a list of caseworkers quotes a name, it has at most four accents on a letter, and no marks that change the direction of text.

### Mail
- People are mailed when a case is opened, closed or handed to them. A message mails whoever it starts a wait on, and whoever made the request that it answers or promises, which for the office is its caseworker now. Papers mail only whoever handed them in, that the office has them.
- A message sends a person one mail at most, "waiting on you" if that applies, and none to its sender. These mails have a link and none of the thread, and don't go to someone who hasn't accepted their invitation.

### Cases
- If a new case's tenant or landlord has the address of an account with another name, invited or active, the caseworker is shown both names and the address. Capitals and outer spaces don't count, and accents do. Nothing is saved or mailed until each such account is confirmed, which covers only the account, the side, the names and the address that were shown.
- Someone keeps the name in a case that their account had when they became part of it.
- A case stays open past its deadline, and can still be closed as approved. Closing is refused once if the open requests have changed since the caseworker saw them.
- After a mistake, or a home that falls through, the form for the next case suggests the deadline with its added days. It does so only from the tenant's latest case, which is the one opened last, whatever its dates. The caseworker can type another. The new case doesn't inherit open requests.
- A caseworker can hand an open case to a colleague. A manager sees how many each has, and can move them to another caseworker. They're moved whole, so not to a tenant or a landlord in one of them. A caseworker who hands a case over, or loses their role, can no longer read it.
- A caseload begins with the cases where its reader is overdue, most overdue first, and marks them. Next come those with a request to the reader that has no promise, by the longest such wait, and then the rest. Ties, and the rest, go by time left.

### Accounts
- A caseworker sees the list of accounts, and can invite, disable or enable tenants and landlords. A manager can do what a caseworker does, and alone gives out roles and sets the time zone.
- Opening a case sends a new invitation to a tenant or a landlord who hasn't accepted, unless they were invited as staff. Any new invitation ends the link before it.
- In an open case, all three see "Hasn't joined yet" beside someone who hasn't accepted, and a caseload marks the case. The caseworker has "Invite again" there, unless the account is disabled, or is staff's and they aren't a manager.
- An invitation can't be withdrawn while its owner is part of an open case.
- Staff can learn from a refusal that someone is part of an open case, as when they open a second one for a tenant, disable an account, withdraw an invitation or move a caseload. The form for a next case also tells a past caseworker that the tenant has had a later one. Neither names the case.
