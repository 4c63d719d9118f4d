# Back to a Profession

A refugee who was an engineer may need a language test, translated diplomas and a background check, and some of those expire while others are awaited. This web page helps a job coach to time each application, so that the papers will all be valid on the same day. It also prints a dated plan in simple English for the client to take home.

It makes three promises:

1. A bundle is called ready only if every requirement is met on its submission date.
2. Marking a document unobtainable offers only the substitutes that the coach has entered.
3. If the plan has no shared window, the page names the papers whose dates conflict.

A *requirement* is one thing that the licensing body asks for, and has one card on the board. A *paper* is a document that meets it, and the *bundle* is all of one client's requirements. The *window* is the stretch of days on which their papers should all be valid together.

## Start it

The page has no server. It's written in Stet, whose pages are experimental, and has only been tried in Chromium. Run the first of these commands, and open the address that it prints.

    stet run --watch    # serves the page, and needs Node 22.15 or later
    stet test           # runs the tests
    stet prove          # proves the claims
    stet release        # writes the site to site/dist

The first visit shows three made-up clients: one with a plan, one whose dates conflict, and one with a paper that can't be had.

## Plan for one client

Choose **New client**, type the name Samira Noor, and save. Then choose **Add a requirement** for each of these rows, and leave the other fields as they are. Take care to change the unit of each lifespan, which starts as months.

| What is required | Cost | Wait | Lifespan |
|-|-|-|-|
| Evaluation | 350 | 20 weeks | no expiry |
| Police check | 45 | 3 weeks | 90 days |

The page writes dates in full. Below, [day 140] stands for the date 140 days after today, which would be 19 July 2027 if today were 1 March 2027. The board is stamped "Not ready yet", and says:

> **Aim to submit on [day 140]**
>
> Everything should be valid together from [day 140] to [day 170], which is 31 days.
>
> Apply for Evaluation today, and no later.
>
> Delay Police check until [day 60], and no later than [day 119]. Applied for today, it would last only until [day 110].

The evaluation is the slower paper, so it sets the date. The police check is put off until it will last 30 days beyond that, in case something slips. A timeline under the advice draws each wait, each lifespan and the window.

Now open **Plan to print**. The client's sheet begins, "All your papers must be good on the same day. Your day is [day 140]. You still need to pay $395." Then it gives these steps.

| Date | Step | What it adds |
|-|-|-|
| Today | Apply for: Evaluation | It costs $350. If you miss this day, tell your coach. |
| [day 60] | Apply for: Police check | Do not apply before this day. The paper could get too old. It costs $45. The last day to apply is [day 119]. |
| [day 81] | You should get: Police check | |
| [day 140] | You should get: Evaluation | |
| [day 140] | Send your papers | Send these: Evaluation, Police check. The last day to send them is [day 170]. |

As things happen, move each card through Needed, Applied for, Held and Submitted, by its button, by its menu or by dragging it. The button above the verdict sets a submission date, a deadline and the days to spare. A card's **Edit…** adds acceptable substitutes, and its menu can mark it unobtainable.

## What's proved and what's only tested

Stet's prover checks a claim for every input, whereas a test tries some.

**The first two promises are proved, and so is most of the third.** With no window, something is always named, and so is every pair of papers or dates that have no day in common. For a paper that can't last through the waits of others, the search is proved, and its name reaching the page is only tested. It's also proved that following the plan works, that no earlier date was possible, that no delay is needless, and that the advice and the sheet are given the planned days.

**All that's drawn, printed or stored is only tested.** That includes the cards, the timeline, the costs, the forms' fields, dragging, Undo, backup files, merging two tabs' edits, and working out today's date, on which every verdict depends. The tests also compare the planner with trying every timing on small boards.

Below, a rule is proved only where it's marked **Proved**, and the others are only tested. A **Limit** is something that the page doesn't do well. The proofs reach this far:

- Those about the plan hold for every bundle and date, and the planner always returns an answer. They assume that a paper that hasn't come will be issued and arrive on the day that it's due, or today if it's late.
- Those about a change cover the function that makes it. That the right button calls it with the right card, and that its answer is saved, are only tested.
- Those about words cover the text before it's drawn, and only the parts that are named. The rest of each sentence, how its dates are written, and that the wording never panics are only tested. Unless a rule says "just", it's proved that a line is there when it should be, and only tested that it's left out otherwise.

## The rules and limits

### The verdict

- **Proved:** When a bundle is ready, every requirement's paper is in hand, isn't marked unobtainable, and is valid on the submission date. That date isn't in the past or after the deadline, and is the coach's if one was set. An empty bundle is never ready. So a forecast never counts, nor does a substitute that hasn't been chosen, and a paper that's sent ahead must still be valid when the last one goes.
- **Proved:** The stamp says "Ready" just when the planner does. The headline of a plan gives the submission date, unless it's "Waiting for a late paper".
- **Proved:** A bundle that hasn't been sent gets a plan or its conflicts, unless it's empty, relies on an unobtainable paper, or has a loop. One with links and over 250 papers may get neither, if its waits run off the calendar.
- **Proved:** Once every card is submitted, the bundle and its deadline are judged on the day that the last paper went. When a bundle is blocked or was submitted incomplete, every paper at fault is listed, and no other.
- **Proved:** "Mark them all as submitted today" leaves every card submitted if the bundle is ready on that very day, and otherwise changes nothing. It sends just the held papers that are valid on that day.
- The costs that are shown are those of the papers on the board, and a paper counts as paid for once it's applied for.

### Waits and lifespans

- Waits and lifespans are in calendar days. A paper can come, and the bundle can be sent, on any day.
- A paper is expected to be issued on the day that its wait ends. A promised date or a printed last day wins over the usual wait or lifespan.
- **Proved:** Waits and lifespans follow the calendar, and a paper that's issued later never runs out sooner. The day of issue is the first of the lifespan, so six months from 8 January end on 7 July. Where the later month is too short, its last day stands in, so six months from 31 August 2026 end on 27 February.

### When to apply and submit

An *open day* is one on which a paper can be applied for. That's Monday to Friday if it's ticked "Apply on weekdays only", and otherwise any day. The days to spare are 30 at first, and stop at the deadline.

- **Proved:** The submission date is the one that the coach has set, or else the first on which some timing makes every paper valid. "No window" is never said if some timing would have worked, with one exception. If no date is set, the page looks only 365 days past the first day on which everything could have come. A date that's set is tried however far off it is.
- **Proved:** If each paper is applied for on its planned day and takes its stated wait, they're all valid on every day of the window, which includes the submission date. No application is planned for the past, for before it can be made, or for before every paper that it needs should have come.
- **Proved:** "No later than" can be trusted. A paper that's applied for on any open day from the planned one to that one, and takes its stated wait, is valid on the submission date and for the rest of the window. It then comes by the last day of each paper that needs it, and it lasts the days to spare wherever its lifespan allows. On any later open day, it would miss one of those last days or the submission date.
- **Proved:** No delay is needless. Once the papers that it needs should have come, an application is put off only if an earlier one would run out before the submission date and its days to spare are over. So it's never put off if an earlier one would have lasted until the deadline.
- **Proved:** The advice has each needed paper, with its planned day, and its "no later than" day if that's later. It says "Delay" just when the paper could be applied for sooner, with all that it needs. Waiting only for another paper, or for an open day, isn't a delay.
- **Limit:** A paper that's too short-lived for the days to spare is planned for its last day, as is proved. The client then has just one day to apply, and its office has no slack. A paper that's already applied for or held can't be timed, and may leave fewer days to spare.

### Papers that need others first

Under **Needs first**, the coach ticks each requirement whose paper has to come before this one can be applied for. Each tick is a *link*, and links in a row make a *chain*.

- A link means whichever paper is on the board for that requirement. A paper can be applied for on the day that the last one that it needs comes, or later. One that's held or submitted has come, though one that's marked unobtainable isn't in hand.
- Links count only while the paper that has them is in Needed. No move is refused over one, but moving out of Needed warns "Not in hand yet".
- A paper that others need must itself still be valid on the submission date.
- Conflicts, and each substitute's "Could submit on", count the whole chain.
- For each paper that it needs and that isn't in hand, a needed card says "Waiting for" in place of its day to apply, with a plan or without.
- **Proved:** For each of those, its advice says "It needs … first.", and so does any conflict in which it comes too late.
- **Proved:** A complete requirement is refused just if it would make a loop, counting substitutes, and then nothing changes. The requirements that the refusal is given are a loop, though its words, which name them, are only tested.
- **Proved:** Saving or deleting a requirement leaves no link to one that's gone, and deleting changes nothing else. Choosing a substitute and copying a client keep the links as they are.
- **Limit:** The calendar ends, so there's no plan for a chain of waits that runs past the year 6999.

### Offices that shut at weekends

- Each paper has its own box for **Apply on weekdays only**, and so does each substitute. It starts unticked, also for old clients and backups. It counts only while the paper is in Needed, and the move form accepts a weekend date.
- **Proved:** A ticked paper's planned day and last day are never a Saturday or a Sunday by the calendar.
- Those days are otherwise chosen as for any paper, and its wait starts on the planned day. Weekends make no difference to the dates of a client with no box ticked.
- The weekends that are lost count wherever a wait does: in the submission date, in the last days of the papers that it needs, in conflicts and in "Could submit on".
- Waiting only for Monday has no bar on the timeline, unless it follows the wait for another paper, whose "can't start" bar then runs through the weekend.
- **Limit:** Holidays aren't known, so a step may fall on one, even for a ticked paper. The weekend is always Saturday and Sunday.

### Conflicts

With no window, the page names the papers, or the coach's own dates, that conflict, and the reason that it gives is true. A conflict is either a *pair* that have no day in common, or a needed paper that has to come so early that it *runs out*.

- **Proved:** With no window there's at least one conflict. Every pair is named, and no other pair. Each of the two is a paper, one of the coach's dates, or today. For a needed paper, that counts every day from the soonest that it could come.
- **Proved:** A conflict's sentence names each of its papers, on the board and on the sheet. If a paper has already run out or a date has passed, the others needn't be named.
- The sheet names the same papers as the board, in short sentences of one date at most.
- **Proved:** A paper that's said to run out is still needed, and either has another waiting for it or is ticked for weekdays. Each paper that the search finds misses at least one of the submission dates that were tried, and it finds every paper that misses them all.
- The page names just those papers. If several could each last on some day, but never on the same one, it names each that runs out on any of those days.
- Beside each, it names the paper that ends its slowest chain. Weekends can change which that is, so it goes by the first day tried on which the paper runs out. Chains are compared from the paper at which they part, and a tie goes by the cards' order, even after dragging.
- The reason goes by that day too, with the paper coming as late as that allows, and the others as soon as they then can. There are three reasons:
  - The paper "would run out before" the end of its chain "could come".
  - A weekend makes the chain end early, while the paper is still valid. It then "must come in time for" that end, "and would run out before a submission on" that day. "Change the dates" is offered with this one, if the coach has set a submission date or a deadline.
  - A ticked paper that lasts just a day or two has no chain to last through. It's named alone, as one that "can't be applied for at weekends".
- **Proved:** The days on which the others could then come are the soonest. With the second reason, the board and the sheet both give the day, and the paper does run out before it. The choice between the first two reasons is only tested.
- On the timeline, a paper that's said to run out "could be valid" only until the day that it would end if it came at its soonest.
- **Limit:** Such a conflict needn't say that a later day would work, as one might if the deadline, the coach's date or another paper's last day were moved. Months differ in length, so a paper may last through a chain at one time of year and not at another, and it doesn't say that either.

### Late papers

A paper on the board is late if it was due before today, until it comes or is promised for today or later. The plan counts on it coming today, and the advice says to chase it.

- **Proved:** While there's a plan, a client is never told to send a late paper without being told to wait for it. The step for sending has "Do not send until you have", with its name. That the step begins with those lines is only tested.
- **Proved:** The sheet says that the plan may change just while a paper is late, and the headline is "Waiting for a late paper" just when the submission date is also today.
- **Proved:** While one is late, each needed paper with a lifespan has a warning. The advice says that it could run out during the wait, and its step says to ask the coach before applying.
- **Limit:** A late paper is counted on for its whole lifespan from today, though it may have been issued long ago. A conflict gives that guess as its last valid day, and doesn't say that it's late or to chase it. With no plan, the sheet doesn't say so either.

### Unobtainable papers and substitutes

- While a paper on the board is marked unobtainable, there's no plan until a substitute is chosen or the mark is removed.
- **Proved:** The offers are just that requirement's substitutes that aren't unobtainable. Choosing one loses no paper and makes none up.
- **Proved:** Marking one paper changes no dates and no other paper. A move removes the mark just if it's to another column that isn't Needed, so correcting its dates doesn't.
- The move form says so before it removes a mark.
- **Limit:** "Remove substitute" drops a substitute's dates, and neither "Edit…" nor the offers show that it has any.

### Entering a requirement

- **Proved:** The form opens with each paper's wait, cost, lifespan, first day to apply, box for weekdays and links, and saves those as they're typed. It gives no paper an issue date. That it accepts a complete form is only tested, and so is reading a wait or a lifespan from its text.
- **Proved:** Editing saves each paper's terms, apart from a link to a requirement that's gone. The same paper stays in use, with its dates and its mark. No other requirement changes, nor the submission date or the deadline.
- Substitutes keep their dates and marks too. That's proved for only one step of saving, and tested for the whole.

### Moving a card

- No paper gets an issue date that the coach didn't enter, apart from those in the examples. When one that hasn't come is moved to Held or Submitted, the move is refused until "Issued on" is filled.
- **Proved:** The form opens with the paper's own issue date, or with none, so accepting it as it opens never makes one up. "Applied on" and "Submitted on" start with today, unless the paper has those dates. It records the dates that are typed.
- **Proved:** It accepts no application, issue or submission that's dated in the future, and no submission on a day outside the paper's validity. It refuses no other move whose dates are in order and in the years 1900 to 2199.
- **Limit:** Moving a held card back to Applied for clears its issue date without a warning, unless another tab has just saved it.

### New clients

- **Proved:** Starting with "The same requirements as…" brings another client's terms, including the boxes for weekdays, and none of their progress, marks, submission date or deadline. It brings the notes and each "Can't apply before" just when they're asked for, even on a substitute.
- They're asked for only by ticking "Also copy notes and first days to apply". That box starts unticked each time that a client is chosen to copy.
- **Limit:** A copy starts with the same papers in use, as is proved, so it has any substitute that was chosen for the other client, with no word of it. It takes the currency sign of whoever is open, which may not be theirs.
- **Limit:** An example that's given a new name becomes a real client, and keeps its notes and its made-up dates, including its issue dates.

### The printed plan

- **Proved:** "Your day is" gives the submission date, whether or not the bundle is ready, and the step for sending is on that date. With no plan there are no steps.
- **Proved:** Each planned application has a step on its day. That has a line for its last day if that's later, "Do not apply before this day" if it's delayed, "You cannot apply on Saturday or Sunday" if it's ticked, and "You need this first" for each paper that it needs, in hand or not. The date in "The last day to apply" is only tested.
- Each step gives its day of the week, and a step to apply follows the steps of the papers that it needs.
- **Proved:** The sheet has a line for each conflict, each unobtainable paper, and each paper that wasn't valid when the bundle went. "Papers you already have" lists just those that have come and aren't marked unobtainable. Outside a conflict, the paper's name in these lines is only tested.
- Wherever the sheet shows what the coach typed, a run of digits reads left to right as typed, with any spaces, hyphens, dots or brackets among them and any leading + or bracket. Arabic or Hebrew words still read right to left, and what's saved is unchanged. A comma, colon or slash between two digits doesn't end the run, so 1,250 and 10:30 stay whole. A leading bracket that's closed only after some words stays with those words.
- **Limit:** The sheet can't tell a phone number from other digits. Among Arabic or Hebrew words, two numbers with only spaces, hyphens, dots or brackets between them also read left to right, as a range such as 9-5 does, and a bracket between them may face the wrong way. Any other character ends the run, so the "x12" of an extension is placed as a word is. The board and the forms leave the order to the browser.

### Today's date

- Nothing is saved as done today with another day's date. The page reads the device's date every second, when the coach comes back to it, and before it opens a form, saves or prints. In an open form, an "Applied on" or "Submitted on" that's been left at today follows it.
- **Proved:** "Mark them all as submitted today" and the move form go by a date that the same press read from the device, and the Print button reads it too. After midnight, a move form that's accepted as it opened records the new day, and no other date is changed.

### Two tabs

- An open form takes in what another tab saves, and asks which to keep if both have changed the same field. It drops a link to a requirement that another tab has deleted.
- A wait's number and unit are one field, and so are a lifespan's, so two tabs never make one that neither showed. If both change any part of one, and they differ, the form asks once, with the other tab's whole value, and keeps the chosen one whole.
- A move never erases another tab's dates unannounced. If it would, the first press saves nothing, and the form says "This card was changed in another tab.", with the card's column and dates. A second press goes ahead, unless they've changed again. Moving on to Held or Submitted clears the dates of applying, so that counts. So does typing over a date that the form never showed as a change, because it was already suggesting that day.
- **Proved:** That warning is called for if a move would lose a date that the paper didn't have when its form opened, unless the coach has been warned of just those dates, or that date was saved in a field that the form has. A move that keeps all such dates isn't stopped at its first press, and no move is stopped twice for the same dates.
- **Limit:** A form closes unsaved if another tab deletes the client or the requirement that it edits, or gives a new name to the example that it's for. If another tab chooses a substitute, an open move form loses its typed dates, and becomes the substitute's. If another tab deletes the client who's being copied, Save makes an empty board.
- **Limit:** If another tab deletes the open client, and a move is saved before this tab has heard of that, the move can land on the client who shows next. That takes a matching card, as a copy of the same requirements has.

### Saving and backups

- Clients are kept in this browser alone, unencrypted, so anyone who uses the browser can read them. Deleting a client asks first. Undo lasts until the page is reloaded or another tab saves.
- What's typed in a form isn't kept until it's saved, so the browser asks before a reload. A form's buttons stay in view as it scrolls.
- **Back up** writes the clients to a file, even if they're damaged and can't be shown, and **Restore** reads one.
- **Proved:** No backup is restored unless the coach has said yes, and one with a loop or a link to nothing is never read. Restoring brings in each of its clients, and leaves the others alone. That it replaces a client who's here already, and doesn't add a second, is only tested.
- The ranges of dates, waits, lifespans and costs are checked at run time, as a form, a backup or the browser's storage is read. So is that a backup's ids are distinct. New ids are random, and nothing proves that they differ.
- Links in the browser's storage aren't checked as it's read. If damage has made a loop there, the client gets no plan, and a link to nothing is ignored.
- **Limit:** A crash can lose the last minute's saves, since they're in the browser's local storage. If that's full, the page says that it couldn't save, but doesn't ask before a reload loses those changes.
- **Limit:** Escape closes a form without asking, and what's typed is lost.
- **Limit:** Restore brings back every client in the backup, so each loses any work done since. The coach can't choose among them, and the question names nobody.

## The code

It's all in site/src. Most claims about the plan are in [guarantees.stet](site/src/guarantees.stet), and the others are on the functions that they describe.

| Part | Files, ending in .stet |
|-|-|
| What's planned | days, papers, requirements, links, bundles |
| The planner | chains, conflicts, lapses, plans, outlooks, guarantees |
| Reading forms | entries, lengths, moves, overwrites, requirement_forms |
| The coach's words | verdicts, advice, reasons, captions |
| The client's words | handouts, numbers |
| Words for both | phrases |
| The timeline's layout | timelines |
| Data and state | caseloads, examples, desk, modal |
| Views | app, client_file, summary, chart, board, substitutes, sheet, backups |
| Views of forms | forms, client_dialog, dates_dialog, move_dialog, requirement_dialog, length_fields |

A file's own tests and styles are beside it, under the same name. These tests cut across the files.

| Subject | Files, ending in .tests |
|-|-|
| The board with links, and with weekdays | linked_board, weekday_board |
| The reasons shown for a paper that runs out | reasons_shown |
| Two tabs | two_tabs, two_tabs_moves, two_tabs_lengths |
| The planner against trying every timing | slow_model |
| The example above | readme |
| What the tests share | helpers (papers and bundles), visits (steps on the page), paper_fields (one paper's fields), editors (every form) |

The slow model and the spec functions may look like copies of the code that they check. Keep them apart from it, or one slip would change both.

The page uses Stet's look, icons, sortable board, undo, uploads, drafts, notices, dialogs, menus, tabs, toasts, tooltips and shortcuts. It leaves out extra/data_table, since the printed plan is a checklist in one fixed order and there's no table. It leaves out the combobox and its MultiSelect too, since a substitute is entered with its own wait, cost and lifespan, and "Needs first" is a set of boxes to tick.
