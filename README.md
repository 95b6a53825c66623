# Smelling Panel Orders

One scent colors the next, so a researcher has to vary the order in which her panel smells its samples.
This web page helps her balance who smells what first, which samples are smelled by the same person,
and what follows what. Then it prints coded sheets for the panel, and a separate key for her. There's
no server, so a study stays in the browser.

- A **serving** is one sample, on one blotter, for one panelist to smell.
- An **order** is what one panelist smells in one session. Each of its positions has a serving or is a gap.
- A **code** is the number that's written on a serving's blotter and on the sheet, in place of a name.
- An **edition** is a number that's printed on a session's sheets and on its key. If the two differ,
  the orders or the pauses were changed between the printings.
- A session is **served** once it has been marked so, which freezes it.

## Try it

The page is written in Stet, whose pages are experimental, and it has been tried only in Chromium.
Run `stet run --watch` in this folder, and open the address that it prints.

1. A first visit opens on an example, in which 12 people smell 8 samples in 2 sessions of 3 positions.
   To get it back later, choose **New** and then **The example**.
2. Go to **Study**, which has the samples, the panel and the heavy scents that need a pause afterward.
   In Amélie's **Must not smell** field, type `Oud` and press Enter. The page says "1 serving was taken
   out of the orders."
3. Go to **Orders**, and click the **+** in Amélie's row. Its menu puts the best fit first, so pick
   Iris pallida. The imbalance, which says how uneven the tables are, is now 23.
4. Press **Replace** on the first of the **Suggested swaps**, which gives Inès Lavande in place of
   Bergamote. The imbalance falls to 17.
5. Go to **Sheets**, and press **Print 24 sheets**. The first is P01's for session 1, with the codes
   859, 267 and 818, and edition 687618.
6. Go to **Key**, and press **Print the key**. It has the codes to write on each sample's blotters, and
   the tray to lay out for each panelist. Under the same edition, P01 is Amélie, whose tray has
   859 Néroli, 267 Bergamote and 818 Vétiver.

For a study of your own, choose **New** and then **Blank study**. **Fill the gaps** chooses samples for
the empty positions, and **Even out** rearranges the servings. Even out may change any that isn't pinned,
so mark a session as served once it has been. To keep several studies, use **Save to file** and **Open**.

## The rules, and how each is checked

A rule that's **proved** holds for every study, within three limits:

- The proofs are about the code that changes a study and works out its counts, sheets and key. That a
  click or a typed name reaches that code, and that the screen and the paper show its answer, is only
  tested. Nor is it proved that this code never stops with an error.
- A rule about what a change leaves alone covers edits and searches. It doesn't cover Undo, Redo, New
  or Open, which bring in another version or another study whole.
- A sample is known by its letter, and a panelist by their number. So renaming one changes the names in
  the key, even for a served session, but not its codes or edition. Print the key again after that.

A rule that's **checked on every call** is one that the page tests as it runs. One that's **only tested**
has been tried on examples or on generated studies.

### The promises in SPEC.md

These are all proved:

- **All counts are exact.** That covers every total, position, pair and succession, for all sessions or
  for any one, leaving out those who were absent.
- **A succession never crosses from one session or panelist to another.** It's counted only between
  neighboring positions, so a gap breaks it and a pause doesn't.
- **An excluded sample is never suggested for that panelist,** either in a swap or in a position's menu.
- **No two servings share a code.**
- **Sheets never reveal scent names.** Changing the title or any name changes no sheet and no edition,
  and only a sheet's pauses and its edition depend on which samples are behind its codes.

The compiler also checks that the view that draws a sheet is given no text, and can't read the open study
or the browser's storage. That doesn't cover the screen around it, so it's only tested that the printed
text is the same once everything is renamed, and that no open dialog or menu changes the paper.

Two things can still give a hint. A pause may give away a heavy scent, so the sheets can have one after
every serving. And an edition can give away the letters of a very small session to someone who tries
every order, though it gives no names.

### Samples, panelists and exclusions

Proved:

- No name is blank, no two samples or two panelists have the same name, and only the study's own
  samples are excluded. The page also checks this on every change to the samples, the panel or the settings.
- Nobody has a serving of a sample that they exclude, except in a served session.
- A change to the samples, the panel or the study's size takes out just the servings that it no longer
  allows, even pinned ones, and never those of a served session.
- An exclusion or a heavy mark changes only when it's set, or when its sample or panelist is removed.
- Typed text names a sample exactly when it isn't blank and is the same name as a sample's, and a
  sample's own name never names another.

Only tested:

- Adding, renaming and removing do what they're asked, up to 26 samples, 60 panelists, and 6 sessions of
  8 positions. The page says how many servings a change took out.
- Two names are the same if they differ only in case, in how an accent was typed, in the kind or number
  of spaces at one place, or in invisible characters. A name of only spaces or invisible characters is
  blank. Invisible characters and the spaces within a name are overlooked only as it's typed, so a saved
  study that has such names still opens. A name is kept as it was typed.
- What's typed on the Study screen outlasts a reload.
- Under **Must not smell**, picking a sample excludes that one alone. Enter picks the first that's listed,
  unless you move to another. A sample whose whole name is typed is listed first, and picking it changes
  nothing if it's excluded already. Backspace in an empty field removes the last exclusion.
- Once that field is left, it shows just what's excluded. A whole name excludes its sample. Any other text
  is cleared, and unless it was blank, the page says that it excluded nothing.

### The board

Proved:

- Nobody smells a sample twice in one session, though they may in another.
- Placing or swapping is refused only if it would bring someone an excluded sample, or one sample twice
  in a session, or if it would move a pin, or touch a served session or the order of someone who's away.
- A swap moves two servings with their codes, and no others.
- Pinning changes only the pin, and a pinned serving can't be replaced, swapped or cleared. A gap can't be
  pinned, so Fill the gaps may still add to a session that's all pinned.
- A position's menu offers just the other samples that are allowed there and would move no pin. It
  offers none in a served session, or for someone who's away.

Only tested:

- You can type samples' letters on the board, or drag one serving onto another to swap them. Its menu can
  swap too, by keyboard. The arrows move, Delete clears, and Ctrl+Z undoes.
- A refusal says why, and names who is away from which session, or the first served session in the way.
- In a position's menu, a letter only highlights its sample, for Enter to place, and never runs a command.
  If that sample isn't on offer, nothing is highlighted, and the page gives any refusal that it would on
  the board. Typing out a sample's name highlights nothing. The arrows and the mouse reach every choice.
- The menu's samples scroll by themselves, so that its other choices stay in view beside 26 of them in a
  window of 1280 by 800. In a very low window, the whole menu scrolls.
- "N of M positions filled" leaves the servings of those who were absent out of N, and says so. It leaves
  the positions of those who are away out of M.

### Codes

It's proved that a code that one sample has had is never given to another. One that leaves the board may
be on paper already, so it's retired and never drawn again, and Undo and Redo forget none. A sample that
replaces another gets a code that wasn't in use.

It's only tested that Undo and Redo bring each code back with its own sample, and that codes are random
three-digit numbers, which get another digit once all 900 have been used.

Opening an older file forgets the codes that were drawn since it was saved. Undoing Open retires the
other study's codes, so a small study may then draw only longer ones.

### The tables and the imbalance

A pair counts once for each person who smells both samples. In the imbalance and in the tables for all
sessions, that may be in different sessions.

The *imbalance* adds up how far the counts are from even. In each group of counts that ought to be equal,
a count costs nothing at the group's mean, rounded down, or at one more. Each step further away costs
more: 1, 3, 6 and so on. Exclusions and served sessions can put 0 out of reach.

Proved:

- The sessions' counts add up to the whole study's, except for pairs.
- A group scores 0 exactly when no two of its counts are more than one apart.
- Switching **Balance each session** is never refused, and changes no serving, code, pause or edition.
  The *Sessions* figure is 0 while it's off, and in a study of one session.

Only tested:

- The figures and their sum match a plain model. So it isn't proved that the imbalance scores the right
  groups, or that an imbalance of 0 means even tables.
- *Repeats* says how unevenly each person gets the samples that they may still smell. It doesn't look at
  which session a repeat comes in.
- Balance each session is on in a blank study, and off in the example and in studies that were saved
  without it. It adds Sessions as a sixth figure, and suggestions, a position's choices and both searches
  go by the new sum. Sessions is the cost of these groups in every session, served or not: the samples'
  totals, and their counts at each position.
- Pointing at a count lights the servings behind it. Pointing at a suggestion previews its changes, and
  lights all the servings that it would move, in whichever session. Tab reaches both, and every tooltip,
  and the arrows move within a table.
- **Tables show** has the three tables count all sessions or any one, and each says which. Their pairs,
  colors, "even at" ranges, lit servings and previewed changes then follow that session alone, while the
  imbalance and the suggestions stay the whole study's. The choice isn't saved or undone, and it goes back
  to all sessions if that session goes, and after New or Open.

### Suggestions and searches

Proved:

- A suggested move can always be made, and the counts and figures that it promises for the whole study
  are those that it gives.
- No suggestion or search touches a pin, a served session or the order of someone who's away.
- Fill the gaps leaves every serving alone, and Even out leaves every gap alone.

Checked on every call:

- A suggestion is offered only if counting the whole plan again, with the move made, gives a lower
  imbalance and no higher Repeats.
- Each serving that a search chooses is placed as one by hand would be. If the plan refused it, the
  search would stop with an error and change nothing.

Only tested:

- A suggestion is found when there is one, the first is the best single move, and the figures beside a
  position's choices are right. Past about 140 unpinned servings, only a sample of the moves is tried.
- Fill the gaps fills all that it can. Even out empties no position, reuses the codes that it can, and
  never raises the imbalance or Repeats.
- Both searches make the orders more even, but they're random, and aren't sure to find the lowest
  imbalance there is. For one seed, filling 12 samples, 24 people and 3 sessions of 4 leaves each
  session nearly even.

### Served sessions

A session's heading offers **Mark as served**, and then **Reopen**. Clicking one of a panelist's positions
in a served session lets you mark them **absent**, or unmark them.

Proved:

- Only a session that has a serving can be served, and only someone with a serving in it can be absent.
- From when it's marked until it's reopened, a session keeps its servings, codes, pins, pauses and edition,
  whatever happens to the exclusions, heavy marks, pause settings or absences. So the same people get the
  same sheets. Its servings still count in the tables.
- A change to the study is refused exactly when it would remove a served session, or a sample or a
  panelist that has a serving in one, or change the number of positions while there is one.
- An absence changes only when it's set, or when its session is reopened.
- A serving counts as excluded exactly when its panelist excludes its sample. The sessions that are found
  for a new exclusion are just the served ones in which that person has that sample.
- Reopening drops the session's absences, gives it today's pauses, and takes out just its excluded
  servings, as many as were counted beforehand. Other sessions stay served.

Only tested:

- A served session's gaps aren't reported as empty, and reopening asks first if any servings would go.
- The board and the key show a served session's own pauses, while the CSV's `heavy` column has each
  sample's mark today.
- The figures and suggestions treat an absent panelist's order as empty. The board, the key and the CSV's
  last column flag it.
- After a new exclusion, the page says who still has which sample in which served sessions. While the
  exclusion lasts, the board and the key's tray flag each such serving as **excluded**, in a way that
  prints in black and white. The flag changes no count and isn't in the CSV.

### Away marks and stand-ins

In a session that isn't served, clicking one of a panelist's positions lets you mark them **away** from
it, or from every session that isn't served, or unmark them there. If the order has a serving, any of its
positions also offers **Hand this order to a stand-in**, which keeps the codes that marking would retire.

Proved:

- Nobody has a serving in a session that they're away from. Marking takes out just their servings there,
  even pinned ones, and unmarking adds none. Their positions there aren't counted as gaps.
- Marking and unmarking can't change a served session. Apart from those, a mark changes only in a handover,
  or goes when its panelist or its session is removed. Every mark names one of the study's panelists and
  sessions, so a new one starts with none.
- The stand-ins for a session are just those who have no serving in it, in the order of their numbers.
  That includes those who are away from it, so reserves can be kept marked away.
- An order is handed over whole or not at all. Each serving keeps its position, sample, code and pin, and
  a gap stays a gap. The first panelist is then away from that session, and the stand-in isn't.
- A handover changes nobody else's order or marks, and no other session's servings, marks, sheets or edition.
- A handover is refused exactly when the session is served, the order has no serving, or the person
  picked isn't a stand-in or excludes one of its samples. So pins, the imbalance and Repeats don't stop it.

Only tested:

- "Every session that isn't served" reaches each of them, and marking says how many servings it took out.
- The board flags the order of someone who's away, the session's key lists them, and the CSV has no row
  for that order.
- Having been away from a served session doesn't keep someone on the panel. If they're removed, its key
  stops listing them.
- The list of stand-ins works by keyboard, and says so if nobody is free. If the one who's picked excludes
  some of the samples, the page names the first, and the list stays open.
- After a handover, the page says who took whose order, and that the session's sheets and key need
  printing again.

A handover doesn't pin the tray, so pin it if its blotters are labeled, or Even out may change it.

### The sheets and the key

Proved:

- Everyone with a serving in a session gets exactly one sheet for it, and nobody else does.
- A sheet has its panelist's codes in order. It has a pause after each heavy scent, or after each serving
  if that was asked for, and nowhere else.
- The key's "Blotters to label" has each serving's code once, under its own sample and session, and has
  no other codes. So a code on a sheet leads to the sample that was planned there.

Only tested:

- You can print all sessions or one, and a session with no servings has no key.
- Sheets come in English or French, and tell the panelist to rest at a gap. Each has a number such as P03,
  and neither the panelist's name nor the study's title, since either might name a scent.
- The key's trays say who has which number and what to lay out, and the servings can be downloaded as CSV.
- Every name on the key is whole and uncovered, and a long one wraps. A script measures that at the widths
  of A4 and Letter, and in windows 320 to 1280 wide.
- An edition changes when one of its session's servings or pauses does. Two different sessions have one
  chance in a million of sharing one.

It was checked only by hand that each sheet prints on one A4 page, and where the key's pages break. Only
the first page of a session's key has its edition.

### Saving and undo

It's checked on every call that a saved study is read only if its names, exclusions, servings, codes, served
sessions, absences and away marks keep the proved rules above. So a file that was edited to have a blank
name, say, or a serving for someone who's away, is turned away.

Only tested:

- Each edit, mark, reopening, handover and search is one step to undo, and is saved with the study. An
  edit is still there after Chromium is killed, and two tabs build on each other's changes.
- If the browser holds a study that can't be read, the page says so. A tab that opens on it shows the
  example, while one that's already open keeps its study. The warning says "this is the example" only
  while that's true.
- The exact text of each such study is offered as a download, through any edits and reloads, until it's
  discarded, which asks first and can't be undone.

## Working on it

    stet test --scripts  # runs the tests, many of which need Chromium
    stet prove           # proves the claims
    stet release         # writes the site to site/dist

The built page has to be hosted as plain files, on any web server. It doesn't run when it's opened from
a folder.

The code is in site/src, and app.stet draws the four screens.

- The rules and their claims have no vars or views. They're in setup.stet and its part names, in plan.stet
  and its parts away, codes, handover, rearranging and served_sessions, and in counts, balance, cells,
  suggestions, search, sheets and answer_key.
- The fast, unproved sketch and the search's rounds only propose moves, which the plan then has to accept.
- study.stet holds the open study and knows where it's stored. Every edit by hand reaches it through
  plan_edits.stet, which setup_edits.stet uses too, and wording.stet words their refusals.
- Tests are filed by subject, beside their module or under the subject's name, as in away_marks.tests.
  They share helpers.tests and page_helpers.tests. The scripts in test/ drive the built page in Chromium.

Every table is an extra/data_table, and the menus, tabs, dialog, toasts, tooltips, shortcuts,
exclusion picker, file button, icons and undo are Stet's too. Three parts that might fit were left.
The lists of extra/sortable insert a row and shift the rest, while here two servings trade places in
a table of fixed slots, so the board uses only its `dragging` helper. And data_table's grid is for
selecting and editing cells, while a count is a button, so the tables use only its rules for the keys.
The combobox is for picking by typing, while few people are usually free to stand in, so they're
buttons in a dialog. A position's menu handles letters itself, since Stet's would match commands too.
