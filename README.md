# Smelling Panel Orders

A web page for planning a smelling study. It balances who smells what first, which samples are
smelled by the same person, and what follows what. Then it prints coded serving sheets for the
panel, and a separate key for the researcher. There's no server, so a study stays in the browser.

It's written in Stet, whose pages are experimental. This one has been tried only in Chromium.

    stet run --watch     # serves the page, and prints its address
    stet test --scripts  # runs the tests, many of which need Chromium
    stet prove           # proves the claims
    stet release         # writes the site to site/dist

The built page has to be hosted as plain files, on any web server. It doesn't run when it's opened from
a folder.

## Using it

The page opens on an example. Choose **New** to start your own, and **Save to file** to keep several.

1. **Study.** List the samples and the panel, mark the heavy scents, and note exclusions. There can
   be 26 samples, 60 panelists, and 6 sessions of 8 positions.
2. **Orders.** Click a position to see what fits best there, or type samples' letters, or drag one
   serving onto another to swap them, which its menu can do too. The arrows move, Delete clears, and
   Ctrl+Z undoes. Point at a count to see the servings behind it, or at a suggested swap to see what
   it would change. Tab reaches those too, and the arrows move within a table.
   In a position's menu the samples scroll by themselves, so that its other choices stay in view. A
   letter there only highlights that sample, for Enter to place. If it isn't on offer, nothing is
   highlighted, and the page gives any refusal that it would on the board. Nor is anything highlighted
   by typing out a sample's name. The arrows and the mouse reach every choice.
   **Fill the gaps** chooses for the empty positions. **Even out** may change any serving that isn't
   pinned, so mark a session as served once it has been.
3. **Sheets.** Print a page for each panelist and session, in English or French.
4. **Key.** Print the codes to write on each sample's blotters and the tray to lay out for each
   panelist, or download them as CSV. A session's sheets and key carry the same edition number. If
   the numbers differ, the orders or the pauses were changed between the two printings. Renaming doesn't
   change the number, so print the key again after that. Only the first page of a session's key has its
   edition. Every name on the key is whole, and a long one wraps.

The *imbalance* adds up how far the counts are from even. In each group of counts that ought to be
equal, a count costs nothing at the group's mean, rounded down, or at one more. Each step further
away costs more: 1, 3, 6 and so on. Exclusions and served sessions can put 0 out of reach, and the
search isn't sure to find the lowest figure there is.

## Exclusions

Under **Must not smell**, pick a sample from the list, or type its whole name and leave the field.
Picking excludes only what was picked. Once a field is left, it shows just what's excluded. Any other
text is cleared, and unless it was blank, the page says that it excluded nothing. Backspace in an empty
field removes the last exclusion.

A sample whose whole name is typed comes first in the list. Unless you move to another, Enter excludes
that one alone, and changes nothing if it's excluded already. With part of a name, Enter picks the first
that's listed.

## Each session as its own day

**Balance each session** is a switch on the Study screen. It's on in a blank study, and off in the
example and in studies saved before it existed. Switching changes no serving or edition. While it's
on, the imbalance has a sixth figure, *Sessions*, and suggestions, a position's choices and both
searches go by the new sum. In each session, the samples' totals are one group of counts, and their
counts at each position are one group each. Sessions is the cost of all those groups. It includes
served sessions, without their absent panelists, and it's 0 in a study of one session.

Whether or not that's on, **Tables show** has the three tables count all sessions, or any one. Each
table says which. For one session, a pair counts the people who smell both in that session, and the
colors, the "even at" ranges, the servings that a count lights and the changes that a suggestion
previews all follow that session alone. The imbalance and the suggestions stay those of the whole
study. The choice isn't saved or undone. The tables show all sessions again if that session goes, and
after New or Open.

## Who is away

Click one of a panelist's positions to mark them **away** from that session, or from every session
that isn't served, or to unmark them there. Nobody ever has a serving in a session that they're away
from.

- Marking takes out their servings there, even pinned ones, says how many, and retires those codes.
  To keep the codes, hand the order to a stand-in instead. Unmarking leaves empty positions.
- Nothing can be typed, chosen, swapped or dragged into that order, and trying says who is away from
  which session. Suggestions and searches leave it alone. Its positions aren't reported as empty, or
  counted in the M of "N of M positions filled".
- They get no sheet for it. The board flags the order, and that session's key lists who is away. The
  CSV has no row for it. A session with no servings still has no key.
- The marks stay when a session is marked as served or reopened, and can't be changed while it's served.
- Removing a panelist or a session drops its marks, and a new one starts with none.
- A saved study is turned away if it gives someone a serving where they're away, or if a mark names a
  panelist or a session that it lacks.

The switch, and each marking or unmarking, are one step to undo, and are saved with the study.

## Stand-ins

In a session that isn't served, any position of an order that has a serving offers **Hand this order
to a stand-in**. It lists those who have no serving in that session, in the panel's order, or says
that nobody is free. That includes those who are away from it, so reserves can be kept marked away.

- The servings move to the same positions, with their codes and pins, so the labeled blotters stay
  right. A gap stays a gap. No other order or session changes.
- The first panelist is marked away from that session, and the stand-in no longer is.
- The page says who took whose order, and that the session's sheets and key need printing again.
- A handover doesn't pin the tray, so Even out may still change it. Pin it if its blotters are labeled.
- Pins don't stop it, and nor does a higher imbalance or Repeats.
- An order is handed over whole or not at all. Someone who excludes one of its samples is listed, but
  picking them changes nothing. The page names the first such sample, and the list stays open.
- It's one step to undo, and is saved with the study.

## Served sessions

A session's heading offers **Mark as served** once it has a serving. From then on, no edit or search
changes its servings, codes, pauses or edition.

- Nothing in it can be placed, swapped, cleared, pinned or unpinned. Suggestions and searches leave
  it alone, and its gaps aren't reported as empty. Its servings still count.
- A new exclusion leaves its servings in place, and the page says who has which sample in which served
  sessions. While it lasts, the board and the key's tray flag each such serving as **excluded**, in a
  way that prints in black and white. The counts, sheets, editions and CSV don't change. That sample is
  never suggested or newly placed for that person, and Repeats looks only at what they may still smell.
- Its samples and panelists can't be removed, nor can the session, and the number of positions can't
  change. The message names the first served session that's in the way.
- It keeps the pauses that it had, whatever happens to the heavy marks and the pause settings. The
  board and the key show those pauses, while the CSV's `heavy` column has each sample's mark today.
- Click one of a panelist's positions there to mark them **absent**, or to unmark them. Every count,
  figure and suggestion then treats that order as empty. Its sheet and the edition stay as they were.
  The board and the key flag it, and so does the CSV's last column. The number of positions filled
  leaves it out too, and says so.
- **Reopen** drops its absences, gives it today's pauses, and takes out the servings that are now
  excluded. If some would go, it asks first.

Marking, reopening and each absence are one step to undo, and are saved with the study.

## A study that can't be read

If the browser holds a study that can't be read, the page says so. A tab that opens on it shows the
example, while one that's already open keeps its study. The warning says "this is the example" only
while that's true. The page offers that exact text as a download, through any edits and reloads, until
it's discarded, which asks first and can't be undone. If there have been several, each is offered.

## Where the brief is silent

- **Does a pause break a succession?** Here it doesn't, but an empty position does. The sheet tells
  the panelist to rest for that turn.
- **Does a pair have to be smelled in one session?** Not in the imbalance, or in the tables for all
  sessions. There it counts once for each person who smells both samples, even on different days.
- **What does a suggestion light while the tables show one session?** All the servings that it would
  move, in whichever session. Only the changes in the tables are that session's.
- **Can someone who was away from a served session be removed?** Yes, unless they have a serving in
  a served session. Their marks go with them, so that session's key stops listing them.
- **May a person smell a sample twice?** Yes, but not in one session. Suggestions and Even out never
  raise the Repeats figure. That figure doesn't look at which session a repeat comes in.
- **What if a sample is excluded after it's been placed?** Those servings are taken out, even pinned
  ones, and the page says how many. Those in a served session stay, and are flagged.
- **Does pinning a session freeze it?** It pins the servings. An empty position can't be pinned, so
  Fill the gaps will still fill it. To freeze it, mark it as served.
- **Which saved studies are read?** Only those that keep the rules below. So a file that was edited
  to have a blank name, one name twice in a list, or an exclusion of a sample that it doesn't have is
  turned away.
- **When are two names the same?** When they differ only in case, in how an accent was typed, in the
  kind or number of spaces at one place, or in invisible characters. A name is kept as it was typed.
  The last two count only as a name is typed, so a saved study that has such names still opens.
- **Doesn't a pause give a heavy scent away?** It may, so the sheets can have one after every serving.
- **Whose sheet is it?** Sheets have a number such as P03, and neither the panelist's name nor the
  study's title, since either might name a scent. The key says who has which number.
- **How are codes made?** They're random three-digit numbers, and get another digit once all 900 have
  been used. A code that leaves the board may be on paper already, so it's retired: the study never
  draws it again, even after Undo. An older file doesn't know the codes drawn since it was saved.
  Undoing Open retires the other study's codes too, so a small study may then draw only longer ones.
- **Can an edition give anything away?** It's worked out from the letters behind the codes. So in a very
  small session, someone could find those letters by trying every order, though no names.

## The rules, and how they're checked

**Proved,** for every study, with three limits that all the rules below share:

- The proofs are about the code that changes a study and works out its counts, sheets and key. That a
  click or a typed name reaches that code, and that the screen and the paper show its answer, is only
  tested. Nor is it proved that this code never stops with an error.
- A rule about what a change leaves alone covers edits and searches. It doesn't cover Undo, Redo, New
  or Open, which bring in another version or another study whole.
- A sample is known by its letter, and a panelist by their number. So renaming one changes the names in
  the key, even for a served session, while the codes and the edition stay the same.

*Every study* (plan.stet, setup.stet)

- No two servings share a code, and nobody smells a sample twice in one session.
- Nobody has a serving of a sample that they exclude, except in a served session.
- Nobody has a serving in a session that they're away from. Every away mark names one of the study's
  panelists and sessions.
- A served session has at least one serving, and only someone with a serving in it can be absent.
- No name is blank, no two samples or two panelists have the same name, and only the study's own
  samples are excluded. What counts as blank, or as the same name, is only tested.

*Editing and searching* (plan.stet, setup.stet, search.stet)

- A code that one sample has had is never given to another. Undo and Redo forget no used code, but that
  they bring each back with its own sample is only tested. Opening an older file forgets the codes that
  were drawn since it was saved.
- Placing or swapping is refused only if it would break a rule above, move a pin, or touch a served
  session or the order of someone who's away.
- A swap moves two servings with their codes, and no others. A sample that replaces another gets a code
  that wasn't in use. Pinning changes only the pin, and clearing leaves pinned servings alone.
- Fill the gaps leaves every serving alone, and Even out leaves pinned servings and gaps alone. That
  either makes the orders more even is only tested.
- A change to the samples, the panel or the study's size keeps just the servings that it still allows,
  and those that were served.
- An exclusion or a heavy mark changes only when it's set, or when its sample or panelist is removed.
  That adding, renaming and removing do what they're asked is only tested.
- Typed text names a sample exactly when it isn't blank and is the same name as that of a sample, and a
  sample's own name never names another. What counts as blank, or as the same name, is only tested.
- Switching Balance each session is never refused, and changes no serving, code, pause or edition.

*Served sessions* (served_sessions.stet, plan.stet, answer_key.stet)

- A session keeps its servings, codes, pins, pauses and edition when it's marked as served, and until
  it's reopened. So the same people get sheets, with the same codes and pauses.
- An absence changes only when it's set, or when its session is reopened.
- A serving counts as excluded exactly when its panelist excludes its sample. The sessions that are found
  for a new exclusion are just the served ones in which that person has that sample. Drawing the flag,
  and saying so, are only tested.
- Served sessions block a change to the study exactly when it would remove one of them, remove a sample
  or a panelist that has a serving in one, or change the number of positions.
- Reopening takes out just that session's excluded servings, as many as it counted when it asked. Other
  sessions stay served, and keep their absences.

*Away marks and stand-ins* (away.stet, handover.stet, plan.stet)

- Marking someone away takes out just their servings in that session, and unmarking adds none. Neither
  changes a served session. Their positions there aren't counted as gaps.
- Otherwise an away mark changes only in a handover, or when its panelist or its session is removed.
- An order is handed over whole or not at all. Each serving keeps its position, sample, code and pin.
  The first panelist is then away from that session, and the stand-in isn't.
- A handover changes nobody else's order or away marks, and no other session's servings, away marks,
  sheets or edition.
- The stand-ins for a session are just those who have no serving in it, in the order of their numbers.
- A handover is refused exactly when the session is served, the order has no serving, or the person
  picked isn't a stand-in or excludes one of the order's samples.

*Counts and suggestions* (counts.stet, cells.stet, balance.stet, suggestions.stet)

- Every total, position, pair and succession count is exact, for all sessions or for any one, leaving
  out those who were absent. The sessions' counts add up to the whole study's, except for pairs.
- A succession is counted only between neighboring positions of one panelist in one session.
- A group of counts scores 0 exactly when no two of them are more than one apart. That the imbalance
  scores the right groups is only tested, so it isn't proved that an imbalance of 0 means even tables.
- The Sessions figure is 0 while Balance each session is off, and in a study of one session.
- A suggested move can always be made. It brings nobody a sample that they exclude, and touches no pin,
  no served session and no order of someone who's away. The counts and figures that it promises for the
  whole study are those that the move gives.
- A position's menu offers just the other samples that are allowed there and would move no pin. It
  offers none in a served session, or for someone who's away.

*Sheets and the key* (sheets.stet, answer_key.stet)

- Everyone with a serving in a session gets exactly one sheet for it, and nobody else does.
- A sheet has its panelist's codes in order. It has a pause after each heavy scent, or after each serving
  if that was asked for, and nowhere else. A served session keeps the pauses that it had when it was marked.
- Changing the title or any name changes no sheet and no edition. Only a sheet's pauses and its edition
  depend on which samples are behind its codes. That the edition changes when a serving or a pause does
  is only tested.
- The key's "Blotters to label" has each serving's code once, under its own sample and session, and has
  no other codes. So a code on a sheet leads to the sample that was planned there. The key's trays and
  the CSV are only tested.

**Checked by the compiler:** the view that draws a sheet is given no text, and can't read the open
study or the browser's storage, even through another view. That doesn't cover the screen around it.

**Checked on every call:**

- A saved study is read only if it keeps the rules under *Every study*. The last of those is also
  checked whenever the samples, the panel or the settings change.
- A suggestion is offered only if counting the whole plan again, with the move made, gives a lower
  imbalance and no higher Repeats.
- Each serving that a search chooses is placed as one by hand would be. If the plan refused it, the
  search would stop with an error and change nothing.

**Only tested:**

- Everything that's drawn or printed. Page tests read back the board, the tables, the suggestions,
  the sheets and the key, and check that the printed sheets' text is the same once everything has
  been renamed. A script prints the sheets and the key to PDF, and checks that no dialog, menu or
  other element changes the pages.
- That the key shows every name whole and uncovered, and never lays out an excluded sample unflagged. A
  script measures each line of its text at the widths of A4 and Letter, and in windows 320 to 1280 wide.
  Where the pages break was checked by hand.
- That a "Must not smell" field shows exactly what's excluded once it's left, and that a whole name there
  never acts on another sample.
- That a letter in a position's menu never acts on another sample or runs a command. With Enter, it's
  compared with the same letter typed on the board.
- The imbalance's figures, Sessions among them, and their sum, against a plain model. The tables'
  colors, the servings that a count lights, which session they show, and a preview of one session.
- That a suggestion is found when there is one, that the first is the best single move, and the
  figures beside a position's choices. Past about 140 unpinned servings, only a sample of the moves
  is tried.
- That Fill the gaps fills all that it can, and that Even out empties no position, reuses the codes
  that it can, and never raises the imbalance or Repeats. That filling 12 samples, 24 people and 3
  sessions of 4 leaves each session nearly even is tested for one seed. The search is random.
- That codes are random, and that an edition changes when its session does. Two different sessions
  have one chance in a million of sharing an edition.
- Which sessions are printed, the key's trays, the CSV, saving, files, undo, and working in two tabs.
  A script kills Chromium after an edit, and checks that the edit is still there.
- Which session a refusal names, that reopening asks first, that a served session's gaps aren't
  reported, and the download of an unreadable study and what its warning says.
- That "every session that isn't served" reaches each of them, how many servings a marking says it
  took, which refusal is given, the M of "N of M", and the key's list of who is away.
- Which positions offer a handover, what the page says of one, and that it's one step to undo and works
  by keyboard. That a position's other choices stay in view beside 26 samples is tested in a window of
  1280 by 800. In a very low window, the whole menu scrolls.
- That what's typed on the Study screen outlasts a reload, and that the keyboard can swap servings and
  reach each count and tooltip.

That each sheet prints on one A4 page was checked by hand, and isn't tested.

## The code

It's all in site/src. The rules have no vars or views: setup, plan and its parts away, handover,
rearranging and served_sessions, counts, balance, cells, suggestions, sheets and answer_key. The fast,
unproved sketch and the search's rounds only propose moves, which the plan then has to accept. The
open study is in study.stet, those that can't be read are in unread.stet, and app.stet draws the four
screens.

Every table is an extra/data_table, and the menus, tabs, dialog, toasts, tooltips, shortcuts,
exclusion picker, file button, icons and undo are Stet's too. Three parts that might fit were left.
The lists of extra/sortable insert a row and shift the rest, while here two servings trade places in
a table of fixed slots, so the board uses only its `dragging` helper. And data_table's grid is for
selecting and editing cells, while a count is a button, so the tables use only its rules for the keys.
The combobox is for picking by typing, while few people are usually free to stand in, so they're
buttons in a dialog. A position's menu handles letters itself, since Stet's would match commands too.
