# Smelling Panel Orders

A web page for planning a smelling study. It balances who smells what first, which samples are
smelled by the same person, and what follows what. Then it prints coded serving sheets for the
panel, and a separate key for the researcher. There's no server, so a study stays in the browser.

It's written in Stet, whose pages are experimental. This one has been tried only in Chromium.

    stet run --watch    # serves the page, and prints its address
    stet test           # runs the tests, many of which need Chromium
    stet prove          # proves the claims
    stet release        # writes the site to site/dist

## Using it

The page opens on an example. Choose **New** to start your own, and **Save to file** to keep several.

1. **Study.** List the samples and the panel, mark the heavy scents, and note exclusions. There can
   be 26 samples, 60 panelists, and 6 sessions of 8 positions.
2. **Orders.** Click a position to see what fits best there, or type samples' letters, or drag one
   serving onto another to swap them. The arrows move, Delete clears, and Ctrl+Z undoes. Point at a
   count to see the servings behind it, or at a suggested swap to see what it would change.
   **Fill the gaps** chooses for the empty positions. **Even out** may change any serving that isn't
   pinned, so pin a session from its heading once it's been served.
3. **Sheets.** Print a page for each panelist and session, in English or French.
4. **Key.** Print the codes to write on each sample's blotters and the tray to lay out for each
   panelist, or download them as CSV. A session's sheets and key carry the same edition number. If
   the numbers differ, the orders were changed between the two printings.

The *imbalance* adds up how far the counts are from even. In each group of counts that ought to be
equal, a count costs nothing at the group's mean, rounded down, or at one more. Each step further
away costs more: 1, 3, 6 and so on. Exclusions can put 0 out of reach, and the search isn't sure to
find the lowest figure there is.

## Where the brief is silent

- **Does a pause break a succession?** Here it doesn't, but an empty position does. The sheet tells
  the panelist to rest for that turn.
- **Is each session balanced by itself?** No, the tables add all sessions together. A pair counts
  once for each person who smells both samples, even in different sessions.
- **May a person smell a sample twice?** Yes, but not in one session. Suggestions and Even out never
  raise the Repeats figure.
- **What if a sample is excluded after it's been placed?** Those servings are taken out, even pinned
  ones, and the page says how many.
- **Doesn't a pause give a heavy scent away?** It may, so the sheets can have one after every serving.
- **Whose sheet is it?** Sheets have a number such as P03, and neither the panelist's name nor the
  study's title, since either might name a scent. The key says who has which number.
- **How are codes made?** They're random three-digit numbers, and count up from 1000 once all 900 are
  taken. No one change, even Even out, passes a code from one sample to another. But a code that's
  no longer in use may be drawn again by a later change.

## The rules, and how they're checked

**Proved,** for every plan:

- No two servings share a code, nobody is served a sample that they exclude, and nobody smells a
  sample twice in one session. A saved study is checked for these as it's read. (plan.stet)
- A swap moves two servings with their codes, and no others. Placing, swapping and clearing leave
  pinned servings alone. A change to the setup keeps every serving that it still allows. (plan.stet)
- The counts of positions, pairs and successions are exact. A succession is counted only between
  neighboring positions of one panelist in one session. (counts.stet)
- Neither a suggested move nor a position's list of choices brings anyone a sample that they
  exclude. (suggestions.stet)
- A group of counts scores 0 only if no two of them are more than one apart. (balance.stet)
- A sheet has its panelist's codes in order, with a pause after every heavy scent. Plans with the
  same codes and pauses have the same sheets, whatever their samples are called. (sheets.stet)
- The key lists each serving's code under its own sample and session, and under no other.
  (answer_key.stet)

**Checked on every call:** a suggestion is offered only if counting the whole plan again, with the
move made, gives a lower imbalance.

**Only tested:**

- Everything that's drawn or printed, including that no scent's name appears on a printed sheet.
  Page tests read back the board, the tables, the suggestions, the sheets and the key.
- Each sample's total, adding up the imbalance, the tables' colors, and that counts within one of
  each other always score 0.
- That an allowed swap is never refused, and that the first suggestion is the best single move.
  Past about 140 unpinned servings, only a sample of the moves is tried.
- That Fill the gaps leaves servings alone, and that Even out keeps pins and never makes things worse.
- The key's trays, the CSV, the edition number, saving, files, undo, and working in two tabs.

That each sheet prints on one A4 page was checked by hand, and isn't tested.

## The code

It's all in site/src. The rules have no vars or views: setup, plan, counts, balance, cells,
suggestions, sheets and answer_key. The fast, unproved sketch and search only propose moves, which
the plan then has to accept. The open study is in study.stet, and app.stet draws the four screens.

Every table is an extra/data_table, and the menus, tabs, dialog, toasts, tooltips, shortcuts,
exclusion picker, file button, icons and undo are Stet's too. One part that might fit was left.
The lists of extra/sortable insert a row and shift the rest, while here two servings trade places in
a table of fixed slots, so the board uses only its `dragging` helper.
