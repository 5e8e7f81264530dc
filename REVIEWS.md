# Reviews

## January 9, 2027, at f60f702
Two bugs were found, both on the page. None was found in the server's count of days, or in who can read a thread.

**Tried** on the built server with Chromium, and in scenes where days had to pass:
- Papers: a stamp typed by keyboard, an earlier stamp, a lost reply and a restart at midnight, and 40 calls at once to answer or record one request, of which one was accepted.
- Reloading while typing, a case closed while typing, a caseload moved while it's on screen, a refused move, and a past caseworker's uploads.
- Files that are empty, of 10 MB, a byte over, SVG or oddly named, and messages of 4,000 and 4,001 characters.
- Records of up to 210 rows, on screen and printed, and at a phone's width. No row was missing.
- A thread of 1,500 requests of 4,000 characters, which opens in 3 s and is the same after the server is killed. A caseload of 500 cases lists in 35 ms.

### Bugs
**1. An answer that's begun while another is being sent becomes a plain message.**
- *Input:* On March 1 Cam asks Tia for "Stubs" and "ID", with a last day of March 20. Tia presses Answer on Stubs, attaches a 10 MB PDF and presses "Send answer", on a connection that sends 1 MB a second. While that's uploading she presses Answer on ID. The form says "Answering: ID", and she types her answer. Once the upload ends she presses the form's button. In a scene, `set_network(:late_request(10s), only: "posting")` stands in for the upload.
- *Right answer:* The form stays on "Answering: ID", since that's what she last chose, or else doesn't take her press until it's free. Her answer then opens a review, and each day is added back until the office answers it (rule 13).
- *What it did:* When the upload ended, the form changed by itself to "Message", with her words in it. Only its labels show that. Her answer was saved as a plain message, so ID stayed open on her and no review opened. With the first review answered that day, her deadline on March 8 was March 20, where it should be March 27. A caseworker's second "Received on paper" is dropped in the same way.

**2. "Ask again" disappears from a request that nobody asked again.**
- *Input:* Cam asks Tia for stubs and Leo for the lease. Tia answers "Attached", and Cam answers her review with nobody next. She now has "Ask again" on it. Leo then answers his own request with "Attached".
- *Right answer:* She keeps the button. NOTES.md says that whoever asked can ask again, and that the review counts as hers. Leo's answer is about something else.
- *What it did:* Her button went. Likewise, if Cam records two sets of her papers as "Left at the desk" and answers both reviews, pressing "Ask again" on one removes it from both. She can still write a new request to the office, so this is a small one.

### For the owner to decide
README.md or NOTES.md names each of these gaps. Each was tried, and can hurt someone.
1. **A voucher can run out while the office has the papers.** With a last day of March 4, papers stamped March 3 and recorded March 6 leave March 3 to 5 the tenant's. The record says both "Received on paper Mar 3" and that the voucher ran out on March 4, and Cam can close it as run out. The record's rows don't say why. This is the open question in NOTES.md.
2. **A mistyped address can't be shut out by closing the case.** Cam types loe@ for leo@, Tia writes, and he closes the case as a mistake. The stranger can accept the invitation after that, and read her message. Nothing on the closed case tells him to withdraw the invitation or disable that account.
3. **A caseworker's 2 GB covers the scans of all their cases, and is never freed.** The 201st scan of 10 MB was refused with "You don't have enough storage left for that." No screen can remove a file or raise the limit. Papers can still be recorded without a scan.
4. **Reopening a case drops the office's wait.** Tia was waiting on the office when her case was closed and another opened. Three days later nothing had been added back in the new one, since she hadn't asked again.
5. **The office can stop its own clock.** If Cam answers a review with nobody next, later days aren't added back, whatever work is left. Past his 500 messages he can't name the office next at all.
6. **One message under a fast clock costs days.** After one sent with the clock 10 days fast, Tia waited five days on the office and got none back, and had 9 days left where she should have had 19.
7. **A manager with a second account can read any open thread,** by moving its caseload to that account.

## January 9, 2027, at 62c6532
A second review, of what the first left out. The code hasn't changed, so its two bugs are still open. Two more were found, both small and both in what the page draws. None was found in the count of days, in accounts or in what's saved.

**Tried** on the built server with Chromium and a mail relay, and in scenes where days had to pass:
- Accounts: one new landlord in 12 cases, odd addresses, a caseworker acting on an equal, two managers removing each other at once, and an ADMIN_EMAIL that's a tenant's.
- Mail: a mailbox that's full or gone, which held up nobody else's, and a release with missing settings.
- An answer that's interrupted by a link, Back, a closed tab, an ended session or a killed server, and a 6 MB upload that took 150 s. Each was saved once, or its words were quoted back.
- A double click on "Ask again", a request answered while its withdrawal was being confirmed, a hidden tab, Back after signing out, and browsers in other zones and languages.
- 1,000 cases moved at once, which took 64 ms, and their landlord's list, which opened in under 6 s. A record of 400 rows, from a made-up reply, printed whole.
- A store that was cut short, on which the server refuses to start. Backups weren't tried, since this toolchain can't write out/backup.

### Bugs
**1. A deadline in the next year has no year, so a record can show a case as approved too late.**
- *Input:* On March 1, 2027, Cam opens a case with a last day of March 1, 2028, which the form allows. Tia asks the office that day, and he answers on March 4. On March 10 he closes it as approved, and she opens its record.
- *Right answer:* The record says that the deadline is March 4, 2028. It's printed for hearings, and a promise already gets its year when that's another.
- *What it did:* Under "as of Mar 10, 2027" it said "Deadline Saturday, Mar 4", "It was Mar 1" and "Closed Mar 10". Its rows gave the deadline as "Mar 4", and its bar ran from "Mar 1" to "Mar 4". 2028 was nowhere on the page, so the case reads as closed six days late, when it had 360 left. This misleads only for a voucher of nearly a year.

**2. One party's message can be drawn over the others'.**
- *Input:* Leo pastes a message of 80 letters e, each followed by 49 combining acute accents (U+0301), which makes 4,000 characters. Tia then writes "The landlord has refused to let the inspector in twice, on Monday and on Tuesday."
- *Right answer:* His message stays in its own space, or is refused. Nobody can remove a message, so nobody can undo what it covers.
- *What it did:* On Cam's screen the accents hatched over her words, her name and her time, and made them hard to read. One e with 3,999 accents drew a line up through the form and the card with the deadline. Nothing that's saved is changed, and it takes someone who means to.

### For the owner to decide
NOTES.md gives the rule behind each of these. Each was tried, and can hurt someone.
1. **Added days can be lost with a caseworker who leaves.** Tia earned 5 days, Cam closed her case as fallen through, and he was then disabled. Closed cases aren't moved, so neither Cole nor a manager could read it. Cole opened her next case with the voucher's March 20, and nothing told him that she had reached March 25. Only she or her last landlord could show that.
2. **A tenant who misses her invitation hears nothing more.** Tia's link expired after a week, and Cam asked her for stubs on March 9. She got no mail for that, or from "Forgot your password?". The bar gave her 12 days, and he closed the case as run out. The thread listed her under "Who can read this", and only People said "Invited". If the relay refuses an invitation, as it did for an address with an accent, only the log says so.
3. **The landlord can end a tenant's pause, and she isn't told.** Leo answered her request and named the office next, and she saw "3 days" and "Paused until the office answers". He then withdrew it, which mails nobody. Her voucher ran out, though the office never answered.
4. **Requests still go to a caseworker who has lost the role.** "A voucher case is waiting on you" was mailed to Cam, who could no longer open it, and to no manager. Tia's days are added back, but her case stalls until a manager looks under Office.
