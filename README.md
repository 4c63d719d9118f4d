# Back to a Profession

A job coach's board of certificates and checks. It times each application so that the papers will all be valid on the same day, and prints a dated plan in simple English for the client to take home.

It's a web page with no server, written in Stet. Stet's pages are experimental, and this one has only been tried in Chromium.

    stet run --watch    # serves the page, and needs Node 22.15 or later
    stet test           # runs the tests
    stet prove          # proves the claims
    stet release        # writes the site to site/dist

## Using it

The first visit shows three made-up clients: one with a plan, one whose dates conflict, and one with a paper that can't be had.

1. Choose **New client**, and then **Add a requirement** for each thing that's asked for, with its wait, cost, lifespan and acceptable substitutes. Under **Needs first**, tick any requirement whose paper has to come before this one can be applied for. Tick **Apply on weekdays only** if its office is shut at weekends.
2. The verdict and the timeline show the shared window, what to apply for now, and what to delay. The button above them sets a submission date, a deadline and the days to spare.
3. Move each card through Needed, Applied for, Held and Submitted, by its button, its menu or dragging. Its menu can also mark it unobtainable.
4. Open **Plan to print** for the client's sheet.

Clients are kept in this browser alone, unencrypted, so anyone who uses the browser can read them. **Back up** writes them to a file, even if they're damaged and can't be shown, and **Restore** reads one. Undo lasts until the page is reloaded or another tab saves. An open form takes in what another tab saves, and asks which to keep if both have changed the same field. A wait's number and unit are one field, and so are a lifespan's. What's typed in a form isn't kept until it's saved, so the browser asks before a reload.

## The rules

- A bundle is called ready only if every requirement is met on its submission date. A paper that's sent ahead must still be valid when the last one goes. A forecast never counts, and nor does a substitute that hasn't been chosen.
- Marking a paper unobtainable offers only the substitutes that the coach has entered. There's no plan until one is chosen or the mark is removed. Moving its card to another column removes the mark, unless that column is Needed, and the form says so first. Correcting its dates or editing the requirement doesn't.
- If there's no shared window, the page names the papers, or the coach's own dates, that conflict. The reason that it gives is true.
- Two tabs never make a wait or a lifespan that neither showed. If both change any part of one, and they differ, the form asks once, with the other tab's whole value, and keeps the chosen one whole.
- A move never erases another tab's dates unannounced. If it would clear a date that another tab saved after its form opened, the first press saves nothing, and the form says "This card was changed in another tab.", with the card's column and dates. A second press goes ahead, unless they've changed again. Moving on to Held or Submitted clears the dates of applying, so that counts too. So does typing over a date from another tab that the form never showed as a change, because it was already suggesting that day.
- No paper gets an issue date that the coach didn't enter, apart from those in the examples. When one that hasn't come is moved to Held or Submitted, "Issued on" starts empty, and the move is refused until it's filled. "Applied on" and "Submitted on" start with today, unless the paper has those dates.
- Nothing is saved as done today with another day's date. The page reads the device's date every second, when the coach comes back to it, and before it opens a form, saves or prints. In an open form, an "Applied on" or "Submitted on" that's been left at today follows it. "Mark them all as submitted today" submits nothing unless the bundle is still ready on that day.
- A client is never told to send a late paper without being told to wait for it.
- Wherever the sheet shows what the coach typed, a run of digits reads left to right as typed, with any spaces, hyphens, dots or brackets among them and any leading + or bracket. Arabic or Hebrew words still read right to left, and what's saved is unchanged. A comma, colon or slash between two digits doesn't end the run, so 1,250 and 10:30 stay whole. A leading bracket that's closed only after some words stays with those words.
- No note or "Can't apply before" passes from one client to another, even on a substitute, unless the coach ticks "Also copy notes and first days to apply". That box is offered with "The same requirements as…", and starts unticked each time that a client is chosen there.
- No application is planned for before every paper that it needs should have come.
- If each paper is applied for between its planned day and its last, on a weekday if it's ticked for those, once those that it needs have come, and takes its stated wait, all are valid on the submission date.
- A paper that's ticked "Apply on weekdays only" never has a Saturday or a Sunday as its planned day or its last day. Weekends make no difference to the dates of a client with no box ticked.
- No paper ever waits for itself, or for a requirement that's gone. The form refuses a loop, counting substitutes, and names its requirements. A backup with a loop or a link to nothing is refused. Deleting a requirement removes the links to it, even from a form that's open in another tab, and copying a client keeps them.

The plan is worked out like this:

- The submission date is the one that the coach has set, or else the first on which some timing makes every paper valid. Once all the cards are submitted, it's the day that the last one went.
- Each paper is applied for as early as it can be while still lasting the days to spare (30 at first) beyond that date, or until the deadline if that's sooner. So the days to spare stop at the deadline. One that's too short-lived for them is planned for its last day to apply, which leaves no slack for its own office.
- A paper is expected to be issued on the day that its wait ends. That day is the first of its lifespan, so six months from 8 January end on 7 July. Where the later month is too short, its last day stands in, so six months from 31 August 2026 end on 27 February. A promised date or a printed last day wins over the usual wait or lifespan.
- A paper on the board is late if it was due before today. The plan counts on it coming today, and says to chase it. Until it comes, or is promised for today or later:
  - The headline is "Waiting for a late paper" if the submission date is today.
  - The sheet says that the plan may change, and its step for sending begins with "Do not send until you have" for each late paper.
  - For each needed paper that has a lifespan, the sheet says to ask the coach before applying, and the advice says that it could run out during the wait.
- Waits and lifespans are in calendar days. A paper can come, and the bundle can be sent, on any day. The printed plan gives each step's day of the week.
- The costs shown are those of the papers on the board, and a paper counts as paid for once it's applied for.

One paper can need others first:

- A link is to a requirement, and means whichever paper is on the board for it. A paper can be applied for on the day that the last one that it needs comes, or later. One that's held or submitted has come.
- Links count only while the paper that has them is in Needed. No move is refused over one, but moving out of Needed warns "Not in hand yet". A paper that's marked unobtainable isn't in hand.
- "No later than" leaves time for every paper down the chain. The planned day is never before the planned arrival of a paper that it needs, and that wait alone isn't a "Delay".
- A paper that others need must still be valid on the submission date. If it can't last through their waits there's no window, and the page names it with the paper that ends its slowest chain. A tie goes by the cards' order, even after dragging. If several could each last on some day, but never on the same one, it names each that runs out on any of those days.
- Such a conflict needn't say that a later day would work, as one might if the deadline, the coach's date or another paper's last day were moved.
- On the timeline, a paper that's said to run out "could be valid" only until the day that it would end if it came at its soonest.
- Other conflicts, and each substitute's "Could submit on", count the whole chain.
- For each paper that it needs and that isn't in hand, a needed card says "Waiting for" in place of its day to apply, with a plan or without. Its advice, and any conflict in which it comes too late, say "It needs … first."
- On the sheet, its step to apply has "You need this first" for each paper that it needs, in hand or not, and follows those papers' own steps. The sheet gives conflicts in short sentences of one date at most, and names the same papers as the board.

A paper can be applied for on weekdays only:

- Each paper has its own box, substitutes too. It starts unticked, also for old clients and backups, and copying a client keeps it. It counts only while the paper is in Needed, and the move form accepts a weekend date.
- Its planned day and its "no later than" day are chosen as for any other, but from Mondays to Fridays. Its wait starts on the planned day, and its step to apply says "You cannot apply on Saturday or Sunday."
- Waiting only for Monday isn't a "Delay". It has no bar on the timeline, unless it follows the wait for another paper, whose "can't start" bar then runs through the weekend.
- The weekends that are lost count wherever a wait does: in the submission date, in the last days of the papers that it needs, in conflicts and in "Could submit on". So which chain is slowest can depend on the day, and a conflict goes by the first day tried on which its paper runs out. Chains are compared from the paper at which they part.
- A ticked paper that lasts just a day or two can't be valid on every day of the week. If that leaves no window, and it has no chain to last through, the page names it alone and says that it can't be applied for at weekends.
- A weekend can make a chain end before the submission date. So a conflict's reason goes by its date, with the paper coming as late as that allows, and the others as soon as they then can. If the paper would still be valid when the end of its chain came, the board says that it "must come in time for" that one, "and would run out before a submission on" that date, and the sheet gives the date too. "Change the dates" is offered with it if the coach has set a submission date or a deadline. Otherwise the paper "would run out before" the other "could come".

## Limits

- Holidays aren't known, so a step may fall on one, even for a paper that's ticked "Apply on weekdays only". The weekend is always Saturday and Sunday.
- Months differ in length, so a paper may last through a chain at one time of year and not at another, and a conflict doesn't say so. The page looks for a submission date up to 365 days past the first day on which everything could have come, and no further. A date that the coach sets is tried however far off it is.
- The calendar ends, so there's no plan for a chain of waits that runs past the year 6999.
- The sheet can't tell a phone number from other digits. Among Arabic or Hebrew words, two numbers with only spaces, hyphens, dots or brackets between them also read left to right, as a range such as 9-5 does, and a bracket between them may face the wrong way. Any other character ends the run, so the "x12" of an extension is placed as a word is. The board and the forms leave the order to the browser.
- An example that's given a new name becomes a real client, and keeps its notes and its made-up dates, including issue dates that the coach never entered.
- Clients are saved in the browser's local storage, so a crash can lose the last minute's saves.
- If the browser's storage is full, the page says that it couldn't save, but doesn't ask before a reload loses those changes.
- Restore brings back every client in the backup, so each loses any work done since. The coach can't choose among them, and the question names nobody.
- Escape closes a form without asking, and what's typed is lost.
- A form closes unsaved if another tab deletes the client or the requirement that it edits, or gives a new name to the example that it's for. If another tab chooses a substitute, an open move form loses its typed dates, and becomes the substitute's.
- Moving a held card back to Applied for clears its issue date without a warning, unless another tab has just saved it. "Remove substitute" drops a substitute's dates too, and neither "Edit…" nor the offers show that it has any.
- A copy of a client's requirements starts with any substitute that was chosen for that client, with no word of it. It takes the currency sign of whoever is open, which may not be theirs. If another tab deletes that client first, Save makes an empty board.
- A paper that lasts no longer than the days to spare is left until its last day, so the client has just one day to apply.
- A late paper is counted on for its whole lifespan from today, though it may have been issued long ago. A conflict gives that guess as its last valid day, and doesn't say that it's late or to chase it.

## What's proved

### The planner

These hold for every bundle and every date, and the planner always returns an answer. Most are stated in [guarantees.stet](site/src/guarantees.stet), and the rest in days.stet, chains.stet, outlooks.stet and lapses.stet.

They assume that a paper that hasn't come will be issued and arrive on the day that it's due, or today if it's late. An *open day* is one on which a paper can be applied for: Monday to Friday if it's ticked "Apply on weekdays only", and otherwise any day.

- **Ready means ready.** Every requirement's paper is in hand, isn't marked unobtainable, and is valid on the submission date. That date isn't in the past or after the deadline, and is the coach's if one was set. An empty bundle is never ready.
- **A bundle that hasn't been sent gets a plan or its conflicts,** unless it's empty, relies on an unobtainable paper, or has a loop. One with links and over 250 papers may get neither, if its waits run off the calendar.
- **Following the plan works.** If each paper is applied for on its planned day and takes its stated wait, they're all valid on every day of the window, which includes the submission date. No application is planned for the past, for before it can be made, or for before every paper that it needs should have come.
- **Nobody is sent to an office that's shut for the weekend.** A ticked paper's planned day and last day are never a Saturday or a Sunday by the calendar.
- **"No later than" can be trusted.** A paper that's applied for on any open day from the planned one to that one, and takes its stated wait, is valid on the submission date and for the rest of the window. It then comes by the last day of each paper that needs it. On any later open day, it would miss one of those days or the submission date.
- **The days to spare are left wherever the lifespan allows,** up to the deadline, whichever day the client applies on from the planned one to the last. A paper that's too short-lived for them is planned for its last day. One that's already applied for or held can't be timed, and may leave fewer.
- **No chance is missed.** No earlier submission date was possible within the coach's dates. "No window" is never said if some timing would have worked, with one exception: if no submission date is set, the page looks only 365 days past the first day on which everything could have come.
- **No delay is needless.** Once the papers that it needs should have come, an application is put off only if an earlier one would run out before the submission date and its days to spare are over. It's never put off if an earlier one would have lasted until the deadline. Waiting only for an open day isn't called a delay.
- **Every pair that conflicts is named, and no other pair.** A pair is two papers or dates (the coach's, or today) that have no day in common. For a needed paper, that counts every day from the soonest that it could come, after those that it needs. With no window, there's always at least one pair, or one paper that's said to run out.
- **A paper that's said to run out** is still needed, and either has another waiting for it or is ticked for weekdays.
  - The search for these is proved. Each paper that it finds misses at least one of the submission dates that were tried, and it finds every paper that misses them all.
  - That the page names just those papers is only tested, and so is which paper it names beside each.
  - If it's said to run out before a submission on some date, it does, even when it comes as late as that date allows.
  - Whether to say that or "before … could come" is only tested, against the slow model. The days on which the other papers could then come are proved to be the soonest.
- **Every paper at fault is listed,** and no other, when a bundle is blocked or was submitted incomplete. A submitted bundle is judged on the day that its last paper went, and so is its deadline.
- **Waits and lifespans follow the calendar,** and a paper that's issued later never runs out sooner.

### What the coach changes

Each of these is about the function that makes the change. That the right button calls it, with the right card, and that its answer is saved, are only tested.

- **The offers are just the substitutes** of that requirement that aren't unobtainable. Choosing one loses no paper and makes none up.
- **An unobtainable mark stays put.** Marking one paper changes no dates and no other paper. A move clears the mark only if it's to another column that isn't Needed.
- **No loop is made, and no link leads to nothing.** A complete requirement is refused just if it would make a loop, counting substitutes, and then changes nothing. Saving or deleting one leaves no link to a requirement that's gone, and deleting changes nothing else. Choosing a substitute and copying a client keep the links as they are. A backup with a loop or a link to nothing is never read. The refusal's words are only tested, though the requirements that it's given are proved to be a loop.
- **Editing a requirement** saves each paper's terms, apart from a link to a requirement that's gone. The same paper stays in use, with its dates and its mark. No other requirement changes, nor the submission date or the deadline. Substitutes keep their dates and marks too, but that's proved for only one step of saving, and tested for the whole.
- **The requirement form** opens with each paper's wait, cost, lifespan, first day to apply, box for weekdays and links, and saves those as they're typed. It gives no paper an issue date. That it accepts a form that's complete is only tested, and so are reading a wait or a lifespan from its text, and merging two tabs' edits.
- **The move form** opens with the paper's own issue date, or with none, and records the dates that are typed. So accepting it as it opens never makes up an issue date. If midnight has passed, that records the new day, and no other date is changed. It accepts no application, issue or submission that's dated in the future, and no submission on a day outside the paper's validity. It refuses no other move whose dates are in order and in the years 1900 to 2199.
- **The warning about another tab** is called for if a move would lose a date that the card didn't have when its form opened, unless the coach has been warned of just those dates, or that date was saved in a field that the form has. A move that keeps all such dates isn't stopped at its first press, and no move is stopped twice for the same dates. That the form shows the other tab's date in its field, the stop for one that it didn't show as a change, and the warning's words are only tested.
- **"Mark them all as submitted"** leaves every card submitted if the bundle is ready on that very day, and otherwise changes nothing. It sends just the held papers that are valid on that day.
- **Copying another client's requirements** brings their terms, including the boxes for weekdays, and none of that client's progress, marks, submission date or deadline. The same papers are in use, even where that client had chosen a substitute. It brings the notes and first days to apply just when they're asked for. That only the ticked box asks for them is only tested.
- **Restoring a backup** brings in each of its clients, and leaves the others alone. That it replaces a client who's here already, and doesn't add a second, is only tested.

### The words

These are about the text before it's drawn, and only about the parts given here. The rest of each sentence, how its dates are written, and that the wording never panics, are only tested. On the sheet, so are the date in "The last day to apply", and the paper's name in the lines about papers that are unobtainable, not valid or in hand. Unless a rule says "just", it's proved that a line is there when it should be, and only tested that it's left out otherwise.

- **The stamp says "Ready"** just when the planner does.
- **"Your day is"** on the sheet gives the submission date, whether or not the bundle is ready. So does the coach's headline, unless it's "Waiting for a late paper".
- **A conflict's sentence names each of its papers,** on the board and on the sheet. If a paper has already run out or a date has passed, the others needn't be named. A paper that comes too late has "It needs … first." for each that it needs and that isn't in hand. One that misses only the submission date has that date.
- **The advice** has each needed paper, with its planned day, and its "no later than" day if that's later. It says "Delay" just when the paper could be applied for sooner, with all that it needs. It has "It needs … first." for each of those that isn't in hand.
- **The printed plan** has a line for each conflict, each unobtainable paper, and each paper that wasn't valid when the bundle went. It has a step for each planned application, on its day, with a line for its last day if that's later, "Do not apply before this day" if it's delayed, "You cannot apply on Saturday or Sunday" if it's ticked, and "You need this first" for each paper that it needs. The step for sending is on the submission date. With no plan it has no steps.
- **While there's a plan, a late paper is waited for.** The step for sending has "Do not send until you have", with its name, for each late paper on the board. The sheet says that the plan may change just while one is late, and the headline is "Waiting for a late paper" just when the submission date is also today. While one is late, each needed paper with a lifespan has its warning, in the advice and in its step. With no plan, the sheet doesn't say that a paper is late.
- **"Papers you already have"** lists just those that have come and aren't marked unobtainable.

### The whole page

- No backup is restored unless the coach has said yes.
- "Mark them all as submitted" and the move form go by a date that the same press read from the device. The Print button reads it too.

## What's only tested

- Everything that's drawn or printed, including that the summary and the sheet show every line that they're given, and that each form's fields are tied to the right values.
- On the sheet: the steps for a paper's arrival, the order of its steps and lines, the rest of the step for sending, that no sentence of a conflict has two dates, and which numbers are set left to right.
- On the board: the advice to chase a late paper, the dates and captions on the cards and in the list of clients, "Could submit on", which cards are marked as conflicting, the timeline and the costs.
- Working out today's date from the device's clock, on which every verdict depends, and showing a new one: as time passes, on coming back, on opening a form, on any other save, and in print.
- The forms for a client and for the dates, dragging, saving, two tabs at once, asking before a reload, the warnings that a move removes a mark or that a paper isn't in hand, a form's buttons staying in view, Undo, asking before a client is deleted, and writing and reading a backup's file.
- The planner is also compared with trying every timing, on small boards with and without ticks, in slow_model.tests.

The ranges of dates, waits, lifespans and costs are checked at run time, as a form, a backup or the browser's storage is read. So is that a backup's ids are distinct. Links in the browser's storage aren't checked as it's read: if damage has made a loop there, the client gets no plan, and a link to nothing is ignored. New ids are random, and nothing proves that they differ.

## The code

It's all in site/src, with each file's tests and styles beside it.

| Part | Files |
|-|-|
| Rules | days, papers, requirements, links, bundles, chains, conflicts, lapses, plans, outlooks, guarantees |
| Reading forms | entries, lengths, moves, overwrites, requirement_forms |
| Words and layout | verdicts, captions, handouts, numbers, timelines |
| Data and state | caseloads, examples, desk, modal |
| Views | app, client_file, summary, chart, board, substitutes, sheet, backups, length_fields, forms and the dialogs |

The page uses Stet's look, icons, sortable board, undo, uploads, drafts, notices, dialogs, menus, tabs, toasts, tooltips and shortcuts. It leaves out extra/data_table, since the printed plan is a checklist in one fixed order and there's no table. It leaves out the combobox and its MultiSelect too, since a substitute is entered with its own wait, cost and lifespan, and isn't picked from a list, and the owner asked for "Needs first" as boxes to tick.
