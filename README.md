# Back to a Profession

A job coach's board of certificates and checks. It times each application so that the papers will all be valid on the same day, and prints a dated plan in simple English for the client to take home.

It's a web page with no server, written in Stet. Stet's pages are experimental, and this one has only been tried in Chromium.

    stet run --watch    # serves the page, and needs Node 22.15 or later
    stet test           # runs the tests
    stet prove          # proves the claims
    stet release        # writes the site to site/dist

## Using it

The first visit shows three made-up clients: one with a plan, one whose dates conflict, and one with a paper that can't be had.

1. Choose **New client**, and then **Add a requirement** for each thing that's asked for, with its wait, cost, lifespan and acceptable substitutes.
2. The verdict and the timeline show the shared window, what to apply for now, and what to delay. The button above them sets a submission date, a deadline and the days to spare.
3. Move each card through Needed, Applied for, Held and Submitted, by its button, its menu or dragging. Its menu can also mark it unobtainable.
4. Open **Plan to print** for the client's sheet.

Clients are kept in this browser alone, unencrypted, so anyone who uses the browser can read them. **Back up** writes them to a file, and **Restore** reads one. Undo lasts until the page is reloaded or another tab saves.

## Open questions about the brief

- **Does a paper that's sent ahead still have to be valid when the last one goes?** The page says yes, which is the safer reading of "its submission date". If a body only checks each paper as it arrives, the page may ask for a renewal that isn't needed.
- **When will a late paper come?** The page plans as if it came today, and says to chase it. The coach can enter a new promised date.
- **Can one paper depend on another?** Not here. "Can't apply before" holds an application back to a date that the coach enters.

## The rules

- A bundle is called ready only if every requirement is met on its submission date. A forecast never counts, and nor does a substitute that hasn't been chosen.
- Marking a paper unobtainable offers only the substitutes that the coach has entered. There's no plan until one is chosen or the mark is removed. Moving its card to another column removes the mark, unless that column is Needed. Correcting its dates or editing the requirement doesn't.
- If there's no shared window, the page names the papers, or the coach's own dates, that conflict.

The plan is worked out like this:

- The submission date is the one that the coach has set, or else the first on which every paper can be valid. Once all the cards are submitted, it's the day that the last one went.
- Each paper is applied for as early as it can be while still lasting the days to spare (30 at first) beyond that date. One that's too short-lived for that is timed to come on the day itself.
- A paper is expected to be issued on the day that its wait ends. That day is the first of its lifespan, so six months from 8 January end on 7 July. A promised date or a printed last day wins over the usual wait or lifespan.
- Days are calendar days, so a step may fall on a weekend or a holiday. The printed plan gives each weekday.
- The costs shown are those of the papers on the board, and a paper counts as paid for once it's applied for.

## What's proved

These hold for every bundle and every date, whenever the planner returns an answer. Most are stated in [guarantees.stet](site/src/guarantees.stet).

- **Ready means ready.** Every requirement's paper is in hand, isn't marked unobtainable, and is valid on the submission date. That date isn't in the past or after the deadline, and is the coach's if one was set. An empty bundle is never ready.
- **Every open bundle gets a plan or its conflicts,** unless it's empty or relies on an unobtainable paper.
- **Following the plan works.** If each paper is applied for on its planned day and takes its stated wait, they're all valid on every day of the window, which includes the submission date. No application is planned for the past, or for before it can be made.
- **No chance is missed.** "No window" is never said if some timing would have worked, and no earlier submission date was possible within the coach's dates.
- **No delay is needless.** An application is put off only if an earlier one would run out before the submission date and its days to spare are over.
- **Conflicts are real.** With no window, at least one pair is found, and no day suits both members of any pair that's found.
- **The offers are just the substitutes** of that requirement that aren't unobtainable. Choosing one loses no paper and makes none up.
- **The move form accepts** no application, issue or submission that's dated in the future, and no submission on a day outside the paper's validity.

## What's only tested

- Turning weeks into days, and finding the last day of a lifespan. The proofs above rely on both.
- That the planner always returns an answer, and that it does leave the days to spare.
- The "no later than" dates, the costs, and all the wording, including the names in a conflict.
- Everything that's drawn or printed, the other forms, dragging, saving, two tabs at once, Undo and backups.

## The code

It's all in site/src, with each file's tests and styles beside it.

| Part | Files |
|-|-|
| Rules | days, papers, requirements, bundles, conflicts, plans, outlooks, guarantees |
| Reading forms | entries, moves, requirement_forms |
| Words and layout | verdicts, captions, handouts, timelines |
| Data and state | caseloads, examples, desk, modal |
| Views | app, client_file, summary, chart, board, substitutes, sheet, backups, forms and the dialogs |

The page uses Stet's look, icons, sortable board, undo, uploads, dialogs, menus, tabs, toasts, tooltips and shortcuts. It leaves out extra/data_table, since the printed plan is a checklist in one fixed order and there's no table. It leaves out the combobox and its MultiSelect too, since a substitute is entered with its own wait, cost and lifespan, and isn't picked from a list.
