# Reviews

## 8 January 2027, of 44fafd5

I drove the released page in Chromium. In the cases below, today is Monday 1 March 2027, with 30 days to spare.

### What I tried

- **The planner.** I compared the page with a separate model on 2,880 random clients, with links, ticks, month ends, a leap day and six time zones. They agreed on whether there's a window, its last day, the submission date, and each needed paper's planned day, last day and arrival. The model doesn't judge which papers a conflict names, so I read some of those by hand.
- **Forms.** Odd costs and waits, a German browser, half-typed dates, the years 1900 and 2199, double clicks, Undo's key in an open form, and a form left open past midnight.
- **Saved work.** Two tabs in about 20 combinations, dragging, Undo and Redo, full storage, damaged storage, a killed browser, and old, empty and hand-edited backups.
- **The sheet.** Markup, Arabic, Hebrew and a long address as text, and printing in dark mode.
- **Size.** 300 clients of 12 papers, or one chain of 100, load or take a move in about half a second.

### Bugs, worst first

**1. A move form that's left open erases the dates that another tab saved, and a real conflict goes with them.**

- Input: Police check (21 days, lasts 3 months) and Evaluation (28 days, no expiry) are in Needed. In tab A, choose "Mark applied" on Police check, and leave the form open. In tab B, move it to Held, issued on 10 December 2026. The stamp is "No window", since it runs out on 9 March. In tab A, choose "Move to Applied for".
- Right answer: the form says that the card has moved, or asks which to keep. README.md says that an open form "takes in what another tab saves, and asks which to keep if both have changed the same field", and both tabs have changed this card's column.
- What it did: the form showed no change, and saved at once. The issue date was gone, and the page said "Aim to submit on 29 March 2027", with everything valid until 21 June. Undo in tab A brings it back, if the coach notices. A form that's opened by dragging does the same. So does "Plan a new Police check", after the other tab has corrected the issue date.

**2. A conflict says that a paper would run out before another could come, when it wouldn't.**

- Input: Medical (7 days, lasts 30 days, unticked) and Permit (28 days, no expiry, ticked, needs Medical) are in Needed. Set the submission date to Sunday 6 June 2027.
- Right answer: "No window", with a reason that's true. Medical can come on Friday 7 May and last until 5 June, and Permit then comes on 4 June. What Medical misses is the coach's date: 4, 5 and 7 June each get a plan, and so does leaving it empty. README.md says that the page names "the papers, or the coach's own dates, that conflict". It allows the usual sentence for a paper that "misses the end of its chain only because of a weekend", but Medical outlasts its chain.
- What it did: the board said just "Medical would run out before Permit could come.", and the sheet "Medical would be too old before Permit could come." The timeline under that sentence has both valid on 5 and 6 April. The date isn't named and "Change the dates" isn't offered, so the coach is led to think that these two papers can never work. The same happens with no chosen date, if there's also an Evaluation of 146 days and a deadline of Sunday 25 July.

**3. The sheet prints a phone number's groups backwards after Arabic or Hebrew text.**

- Input: in "Edit details…", give "Your name and number" as the name سارة حداد, and then `020 7946 0958`. Open "Plan to print".
- Right answer: the number reads `020 7946 0958`, since it's the one that the client is to ring.
- What it did: it read `0958 7946 020`. After the same name, `415-555-0132` read `0132-555-415`. A spaced number is also reversed after a Hebrew name, and in a paper's note that's written in Arabic.

**4. An open form is lost when another tab renames an example.**

- Input: in tab A, open Olena Kovalenko, choose "Add a requirement", and start typing. In tab B, give her a new name by "Edit details…".
- Right answer: the form stays open for the renamed client. README.md says that it takes in what another tab saves, and gives only a deletion as closing it unsaved.
- What it did: the form closed without a word, and tab A showed Amal Haddad. A move form also loses its typed dates if another tab chooses a substitute, and becomes the substitute's form.

### For the owner to decide

README.md already gives the first four.

- **Should a renamed example keep its made-up dates?** Rename Amal Haddad, and the label "Example" goes. The real client's sheet then lists three papers as in hand, with "You sent it on 22 February 2027."
- **Should a save outlast a crash?** I added a client and killed the browser a second later. The client was gone, with no notice.
- **Should a client's one day to apply have any slack?** A Medical (7 days, lasts 30 days, ticked) for 1 January 2029 gets "Do not apply before" 25 December, which is also its last day. With 30 days to spare, any paper that lasts 30 days or less is left until its last day.
- **Should a conflict say when it depends on the time of year?** Police check (21 days, lasts 3 months) and Clearance (91 days, needs it) work for 21 June 2027. With 10 April 2028 chosen, the page says only that one would run out before the other could come, over a timeline on which they meet. The limit of 365 days gave "No window" for a pair that works in 2032, which is unlikely to hurt anyone.
- **Should a copy start with the other client's substitute?** If one client's paper was unobtainable and a substitute was chosen, a new client who copies the requirements is planned for that substitute too, with no word of it.
- **Should a form ask before its typing is lost?** A reload asks, but Escape doesn't. And when storage is full, the page says that it couldn't save, but then reloads without asking, and those changes go.
- **Should "New client" warn if the client that it's copying has gone?** If another tab deletes that client, Save makes an empty board.
