# Notes

## Open questions
The brief is silent on these. Each says what the app does until the office decides otherwise.

- **Is a day added back after the deadline has passed?** Yes, since the brief makes no exception. That never revives a voucher: each such day moves the deadline and the calendar by one day alike.
- **Does "we're looking into it" answer a request?** The app can't judge that. Whoever was asked decides whether a message is an answer, and whoever asked can ask again. If they do so the same day, no day is lost.
- **Who reads a thread when its caseworker leaves?** A manager can hand their cases to another caseworker, but not to themselves, and each thread records that. A manager who controls a second caseworker's account could still get in this way, though not unseen.

## Who may do what
| Who | May |
|-|-|
| A visitor | Sign in, or reset a password. Nobody joins without an invitation. |
| A tenant or a landlord | Read and write in the threads of their own cases: send a message, ask another party for something, answer what they were asked, and withdraw what they asked. |
| A caseworker | Do the same in their own cases, where they speak for the office. Open a case, close one of theirs, or hand it to a colleague. See the list of accounts, and invite or disable tenants and landlords. |
| A manager | Do what a caseworker does. Give out roles, set the office's time zone, see how many open cases each caseworker has, and move them to another. A manager reads no thread but their own. |

## Rules that must always hold
1. Only a case's tenant, landlord and caseworker can read its thread or write in it. They're three different people.
2. Nobody can backdate a message. It's dated by the server when it arrives.
3. Nobody can write in someone else's name, and no message is ever changed or removed.
4. A request goes to another party. Only that party can answer it, only the party that asked can withdraw it, and it ends only once.
5. A day is added back once if any request to the office was open at its end, however many overlapped or whoever else was also late. No other day is added back.
6. A tenant never loses a day by waiting on the office, and a day that was added back is never taken away.
7. A case keeps the tenant, landlord, home, first day, original deadline and time zone that it was opened with.
8. A tenant has one open case at a time, so no day is added back twice.
9. A closed case never changes.
