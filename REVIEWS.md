# Reviews

## 8 January 2027, of 44fafd5

I drove the released page in Chromium. In the cases below, today is Monday 1 March 2027, with 30 days to spare.

### What I tried

- **The planner.** I compared the page with a separate model on 2,880 random clients, with links, ticks, month ends, a leap day and six time zones. They agreed on whether there's a window, its last day, the submission date, and each needed paper's planned day, last day and arrival. The model doesn't judge which papers a conflict names, so I read some of those by hand.
- **Forms.** Odd costs and waits, a German browser, half-typed dates, the years 1900 and 2199, double clicks, Undo's key in an open form, and a form left open past midnight.
- **Saved work.** Two tabs in about 20 combinations, dragging, Undo and Redo, full storage, damaged storage, a killed browser, and old, empty and hand-edited backups.
- **The sheet.** Markup, Arabic, Hebrew and a long address as text, and printing in dark mode.
- **Size.** 300 clients of 12 papers, or one chain of 100, load or take a move in about half a second.

### Bugs, worst first

**1. A move form that's left open erases the dates that another tab saved, and a real conflict goes with them.**

- Input: Police check (21 days, lasts 3 months) and Evaluation (28 days, no expiry) are in Needed. In tab A, choose "Mark applied" on Police check, and leave the form open. In tab B, move it to Held, issued on 10 December 2026. The stamp is "No window", since it runs out on 9 March. In tab A, choose "Move to Applied for".
- Right answer: the form says that the card has moved, or asks which to keep. README.md says that an open form "takes in what another tab saves, and asks which to keep if both have changed the same field", and both tabs have changed this card's column.
- What it did: the form showed no change, and saved at once. The issue date was gone, and the page said "Aim to submit on 29 March 2027", with everything valid until 21 June. Undo in tab A brings it back, if the coach notices. A form that's opened by dragging does the same. So does "Plan a new Police check", after the other tab has corrected the issue date.

**2. A conflict says that a paper would run out before another could come, when it wouldn't.**

- Input: Medical (7 days, lasts 30 days, unticked) and Permit (28 days, no expiry, ticked, needs Medical) are in Needed. Set the submission date to Sunday 6 June 2027.
- Right answer: "No window", with a reason that's true. Medical can come on Friday 7 May and last until 5 June, and Permit then comes on 4 June. What Medical misses is the coach's date: 4, 5 and 7 June each get a plan, and so does leaving it empty. README.md says that the page names "the papers, or the coach's own dates, that conflict". It allows the usual sentence for a paper that "misses the end of its chain only because of a weekend", but Medical outlasts its chain.
- What it did: the board said just "Medical would run out before Permit could come.", and the sheet "Medical would be too old before Permit could come." The timeline under that sentence has both valid on 5 and 6 April. The date isn't named and "Change the dates" isn't offered, so the coach is led to think that these two papers can never work. The same happens with no chosen date, if there's also an Evaluation of 146 days and a deadline of Sunday 25 July.

**3. The sheet prints a phone number's groups backwards after Arabic or Hebrew text.**

- Input: in "Edit details…", give "Your name and number" as the name سارة حداد, and then `020 7946 0958`. Open "Plan to print".
- Right answer: the number reads `020 7946 0958`, since it's the one that the client is to ring.
- What it did: it read `0958 7946 020`. After the same name, `415-555-0132` read `0132-555-415`. A spaced number is also reversed after a Hebrew name, and in a paper's note that's written in Arabic.

**4. An open form is lost when another tab renames an example.**

- Input: in tab A, open Olena Kovalenko, choose "Add a requirement", and start typing. In tab B, give her a new name by "Edit details…".
- Right answer: the form stays open for the renamed client. README.md says that it takes in what another tab saves, and gives only a deletion as closing it unsaved.
- What it did: the form closed without a word, and tab A showed Amal Haddad. A move form also loses its typed dates if another tab chooses a substitute, and becomes the substitute's form.

### For the owner to decide

README.md already gives the first four.

- **Should a renamed example keep its made-up dates?** Rename Amal Haddad, and the label "Example" goes. The real client's sheet then lists three papers as in hand, with "You sent it on 22 February 2027."
- **Should a save outlast a crash?** I added a client and killed the browser a second later. The client was gone, with no notice.
- **Should a client's one day to apply have any slack?** A Medical (7 days, lasts 30 days, ticked) for 1 January 2029 gets "Do not apply before" 25 December, which is also its last day. With 30 days to spare, any paper that lasts 30 days or less is left until its last day.
- **Should a conflict say when it depends on the time of year?** Police check (21 days, lasts 3 months) and Clearance (91 days, needs it) work for 21 June 2027. With 10 April 2028 chosen, the page says only that one would run out before the other could come, over a timeline on which they meet. The limit of 365 days gave "No window" for a pair that works in 2032, which is unlikely to hurt anyone.
- **Should a copy start with the other client's substitute?** If one client's paper was unobtainable and a substitute was chosen, a new client who copies the requirements is planned for that substitute too, with no word of it.
- **Should a form ask before its typing is lost?** A reload asks, but Escape doesn't. And when storage is full, the page says that it couldn't save, but then reloads without asking, and those changes go.
- **Should "New client" warn if the client that it's copying has gone?** If another tab deletes that client, Save makes an empty board.

## 8 January 2027, a second review, of f635d20

The code is the same as in the review above, so its four bugs stand, and these are numbered on from them. I drove the released page in Chromium, and looked where that review didn't. Today is again Monday 1 March 2027.

### What I tried

- **What a conflict says.** Of 1,500 random clients, 827 had no window. Each conflicting pair's papers and dates, on the board and on the sheet, agreed with a separate model, and the cards that were marked were those named. All 254 sentences with "would run out before … could come" were true, so bug 2 is rare.
- **Following a sheet.** I took 120 clients through their first sheet, applying on any day that it allowed, and opened the page on each day that something happened. The submission date never moved, and each was ready on it.
- **Long sessions.** I made about 1,100 random edits, moves, drags, choices of substitute, copies, deletions, Undos and Redos. What was saved was what had been typed, and the page always matched a fresh load.
- **Two tabs in one requirement.** 96 pairs of changes, such as adding, removing and choosing substitutes, ticking links and changing a lifespan. That found bug 5.
- **The browser.** 15 locales, including those with other calendars and digits, a frozen tab, Back to a cached page, blocked storage, a clock that jumps, touch on a phone's screen, and a sheet of four pages as a PDF.
- **Text and files.** Control characters and half an emoji in a client's details. Restoring the same file twice, one with a byte-order mark, and 60 MB of junk, and restoring over damaged storage or with no clients.
- **Size.** 300 clients who each have a chain of 12 papers and no window load in about a second.

### Bugs, worst first

**5. "Keep mine" and "Use theirs" can save a lifespan that neither tab entered, and a paper that has run out is then called ready.**

- Input: Police check (21 days, lasts 3 months) is held, issued on 1 June 2026, and so is Diploma (no expiry). In tab A, choose "Edit…" on Police check, change its lifespan to 6 months, and leave the form open. In tab B, change it to 1 year, and save. In tab A, choose Save, "Keep mine" and Save.
- Right answer: it lasts 6 months, which is what tab A entered and chose to keep. So it ran out on 30 November 2026, and the stamp is "No window". README.md says that a form "asks which to keep if both have changed the same field".
- What it did: it asked only about the number ("This changed to “1” while you were editing"), and saved **6 years**. The stamp was "Ready", and the card said "Valid until 31 May 2032". The form does show "years" before the last Save, but by then the coach has chosen, and no message is left.
- With the two edits swapped, "Use theirs" also saves 6 years. If tab B chooses "no expiry", "Keep mine" saves no expiry. Waits do the same: keeping 28 days against tab B's 5 weeks saves 28 weeks.

**6. For up to half a minute after a computer wakes, the page goes by the day on which it slept, and saves that day as today.**

- Input: Police check (lasts 3 months) is held, issued on 2 December 2026, and so is Diploma (no expiry). Leave the page open at 17:00 on 1 March. Come back at 09:00 on 2 March, and choose "Mark them all as submitted today". I stood in for the sleep by moving the page's clock on, and sending it the focus and visibility events. I didn't suspend a real computer.
- Right answer: "No window", with "Police check ran out on 1 March 2027.", as a fresh load says. SPEC.md calls a bundle ready only if every requirement is met on its submission date.
- What it did: 20 seconds later it still said "Ready to submit today". The button saved "Submitted on 1 March 2027", with "Every paper was valid on that day.", and that stayed once the page had caught up.

### For the owner to decide

README.md already gives the gaps behind the first two.

- **Should a conflict say that one of its papers is late?** Police check (21 days, lasts 3 months) was applied for on 1 December 2026 and hasn't come, and Evaluation (140 days) is needed. The board says "Police check is valid until 31 May 2027", and the sheet that it "is good only until" then. That date is a guess, and moves every day. Only the card says "Late", and nobody is told to chase it.
- **Should a very late paper be counted on for its whole lifespan?** The same check, due on 22 October 2026, would have run out on 21 January if it was issued on time and held up in the post. With an Evaluation of 28 days, the page plans on it lasting until 31 May, and tells the client to apply for the Evaluation today.
- **Should Restore let the coach choose clients?** To get one deleted client back after a reload, the coach restores an older backup, and every other client in it loses the work done since. The question warns of that, but names nobody.
- **Should a copy take the other client's currency?** A new client gets the sign of whoever is open. With a client in $ open, copying one whose paper costs kr 9,000 gives "$9,000 left to pay".
- **Should the forms warn before they drop an issue date?** Moving a held card to Needed says that its dates will be cleared, but moving it to Applied for clears them without a word. And neither the offers nor "Edit…" show that a substitute is already held, so "Remove substitute" drops its dates unseen.
