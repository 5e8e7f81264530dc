# Notes

## Open questions
- **Does opening a case count as sending an invitation "by itself"?** It's taken to mean no, since a caseworker does it and the form says that it invites. So opening a second case for a landlord who hasn't accepted still mails him a new link, which ends the first one even if that still works. Sending none would leave him with no mail about the new case if the first has expired.

## Who may do what
| Who | May |
|-|-|
| A visitor | Sign in, or reset a password. Nobody joins without an invitation. |
| A tenant or a landlord | Read and write in the threads of their own cases: send a message, ask another party for something, answer what they were asked or promise it for a date, and withdraw what they asked. |
| A caseworker | Do the same in their own cases, where they speak for the office, record tasks for it, record papers that it asked for, and invite their tenant or landlord again. Open a case, close one of theirs, or hand it to a colleague. See the list of accounts, invite or enable tenants and landlords, and disable those who have no open case. |
| A manager | Do what a caseworker does. Give out roles, set the office's time zone, see how many open cases each caseworker has, and move them to another. A manager reads no thread but their own. |

## Rules that must always hold
1. Only a case's tenant, landlord and caseworker can read its thread or write in it. They're three different people.
2. Nobody can backdate a message. It's dated by the server when it arrives, and never earlier than the message before it or its case's first day.
3. Nobody can write in someone else's name, and no message is ever changed or removed.
4. A request goes to another party, unless it's a task, which the office asks of itself. Only the party that was asked can answer it or promise it, though the caseworker can record their papers (rule 17). Only the party that asked can withdraw it, and it ends only once. Nobody can withdraw a review or a task.
5. A day is added back once if any request to the office was open at its end, however many overlapped or whoever else was also late. No other day is added back. Reviews and tasks are requests to the office.
6. A tenant never loses a day by waiting on the office, and a day that was added back is never taken away. A wrong clock keeps the limits that [README.md](README.md#what-it-cant-catch) gives.
7. A case keeps the tenant, landlord, home, first day, original deadline and time zone that it was opened with.
8. A tenant has one open case at a time.
9. Only its caseworker closes a case, and not as "ran out" while it has days left or its day is ahead of the clock's. A closed case never changes.
10. Every change of caseworker is shown to the tenant and the landlord, with whether a manager made it.
11. No existing account joins a case unless the caseworker typed its name or confirmed it. Opening a case never renames an account.
12. Nobody can disable the tenant or landlord of an open case, whatever their role. Someone who is only its caseworker can be disabled.
13. Once the office has the answer that it asked for, every day of the open case is added back until the office answers, whatever the tenant or the landlord does. That answer opens a review. Papers are that answer from when they're recorded.
14. An answer and the request that it opens are saved together or refused together.
15. A promise never ends a wait or changes any count of days.
16. Every day that has ended in a saved case counts as it did before an upgrade. So answers that were saved before there were reviews open nothing.
17. Only a case's caseworker can record papers, and only for an open request that the office made of the tenant or the landlord.
18. Recorded papers end that request and open exactly one review. A refusal saves nothing and mails nobody.
19. What is sent is what its sender last chose. The form never changes that by itself while it holds unsent words.
20. Nobody in an open case is shown as able to read it without a word that they haven't joined.
21. Whatever a person types stays in its own space, on every screen and in print, and ordinary accents stay whole.
22. An earlier stamp on papers is shown, and moves no day.

## Other rules
- A day ends at midnight in the office's time zone, which is Eastern until a manager changes it. Weekends and holidays count like any other day.
- On every screen, a date has its year whenever that isn't the year of the case's today, which for a closed case is its closing day.
- While the server's clock is behind a case's latest message, a new one is still accepted, and gets that one's day and time. A closing gets that day too. A handover is dated by the clock alone.
- While an open case's day is ahead of the clock's, its thread and record give both dates and say that no days are being counted, and neither today's story nor the form for a request promises a day back. Its caseworker is told to close it as a mistake and open it again, if the clock is right now.
- Whoever was asked decides what's an answer, even at 23:55. Whoever asked can ask again, and loses no day if that's before midnight.
- "Ask again" is removed only by a request from the button's own side that's sent after the answer, to the same party, in the same words. Each such request removes one button at most, and an answer removes none, even if it names who is next.
- While a message is being sent, the form says so, and its fields, its choices, "Answer" and "Received on paper" are disabled. It then empties and goes back to "Message", or keeps everything if the send failed.
- The form says beforehand that an answer will open a review. A review is shown with the words of the request that was answered, and counts as made by whoever answered it. If they ask again, that's an ordinary request, in the words of their answer.
- The caseworker has "Received on paper" on each open request that the office made of the tenant or the landlord. Its form takes a message, an optional scan and the day stamped on the papers, which starts at the case's today. That can be any day from the request's to the case's today.
- Recording papers is a message from the caseworker, dated like any other. The request ends and its review begins on that day, whatever the stamp, and the form says so.
- The review of papers counts as made by whoever handed them in. They're mailed when it's answered or promised, and can ask again, in the words of the caseworker's message.
- The thread says "Received on paper Mar 3", with the stamped day. The record says so beside that review, which it lists even if no day has ended with it open, and beside any promise of those papers.
- An answer that opens a review can't name who is next. Any other may name anyone whom its sender could ask, and is then also a request to them, in the same words. If the office names itself, that's a task.
- The caseworker's form has them choose who is next, or nobody, with nothing chosen at first. For the others it starts at nobody.
- A promise is a message that gives an open request a date, from the case's today to 366 days later. The form for an answer offers it. A later promise replaces the earlier one, and the thread keeps both.
- All three see "Promised for Mar 26" on the open request, and from the next day "1 day overdue" too.
- The record says which requests were reviews and which were tasks. It lists every promise, with who gave it and when, its date, and the day that its request ended, if it has.
- A caseload begins with the cases where its reader is overdue, most overdue first, and marks them. Next come those with a request to the reader that has no promise, by the longest such wait, and then the rest. Ties, and the rest, go by time left.
- Today isn't added back until it has ended, so a request that's answered the same day adds nothing.
- A landlord's request to the office adds days back, just as a tenant's does.
- The count starts on the day that a case is opened, and stops on the day that it's closed. Neither earlier days nor the closing day are added back.
- The deadline is the last day that can be used. A new case's is between today and 366 days from now.
- A voucher ran out at the end of the first day that was its last day and wasn't added back. "Ran out N days ago" counts from that day on every screen, and a caseload sorts by it.
- Days are still added back after that, and move the deadline, but they never revive the voucher. Today's story says so. If there are any, the thread and the record, open or closed, give the day that it ran out and how many came after.
- A case stays open past its deadline until the caseworker closes it, and can still be closed as approved.
- If a new case's tenant or landlord has the address of an account with another name, invited or active, the caseworker is shown both names and the address. Capitals and outer spaces don't count, and accents do. Nothing is saved or mailed until each such account is confirmed. A confirmation covers only the account, the side, the names and the address that were shown.
- A case can't be corrected. The caseworker closes it as a mistake, and opens another, as they do when a home falls through. All three parties can still read a case that was closed as a mistake.
- The form for the next case suggests the deadline with its added days, but only from the tenant's latest case. That's the one opened last, whatever its dates. The caseworker can type another, since it may be a new voucher.
- A new case doesn't inherit open requests, so a tenant who is still waiting on the office has to ask again.
- Closing is refused once if the open requests have changed since the caseworker saw them.
- Staff can learn from a refusal that someone is part of an open case, as when they open a second one for a tenant, disable an account, withdraw an invitation or move a caseload. The form for a next case also tells a past caseworker that the tenant has had a later one. Neither names the case.
- Someone keeps the name in a case that their account had when they became part of it.
- A manager may move a caseload to another caseworker, but not to themselves. The app can't tell who holds an account.
- A caseworker who hands a case over, or loses their role, can no longer read it. Closed cases aren't handed over. A caseload is moved whole, so it can't go to someone who is a tenant or a landlord in one of its cases.
- A message has up to 4,000 characters, and may have one PDF or picture of up to 10 MB. The file is kept as it was sent, including any place that a photo records. It's shown and downloaded with the ending of its real kind, so lease.bat becomes lease.bat.pdf. One account can store 2 GB.
- Typed text is saved as it was sent, and accents that are stacked past its line are cut off when it's drawn. Where a refusal, a dialog's title or a list of caseworkers quotes a name, it has at most four accents on a letter, and no marks that change the direction of text.
- Each side can send 500 messages in a case. Promises, tasks and answers that name someone count, and other answers, withdrawals and recorded papers don't. After that, a tenant or a landlord can still ask the office, or name it next, once a day, and again whenever it answers. An answer that opens a review is never refused for this, and doesn't use that day's request. Recorded papers are never refused for it either.
- Past their 500 messages, a caseworker can't name the office next.
- People are emailed when a case is opened, closed or handed to them. A message mails whoever it starts a wait on, and whoever made the request that it answers or promises, which for the office is its caseworker now. Recorded papers mail only whoever handed them in, that the office has them. A message sends a person one mail at most, "waiting on you" if that applies, and none to its sender. Those mails have a link and none of the thread, and don't go to someone who hasn't accepted their invitation.
- In an open case, all three see "Hasn't joined yet" beside a tenant or a landlord who hasn't accepted, until they do, and a caseload marks the case. Their days count like anyone's. A closed case has no such marks.
- The caseworker has "Invite again" beside that mark, unless the account is disabled, or is staff's and they aren't a manager. As under People, it ends the old link and mails a new one. It renames nobody.
- Nothing sends an invitation by itself. Opening a case sends a new one to a tenant or a landlord who hasn't accepted, unless they were invited as staff.
- Inviting someone again under People may correct their name, until they accept.
- An invitation can't be withdrawn while its owner is part of an open case.
