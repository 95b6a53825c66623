# Reviews

## 2027-01-08, of d8aad62

One bug. I found no wrong count, no saved exclusion that was suggested, no shared code, and no name on
a sheet.

### Bug: an exclusion that's typed but not picked stays on screen, and isn't kept

**Input.** On the example, go to Study. In Inès's "Must not smell" field, type `Lavande` and press Tab.
In Amélie's, type `Oud` and click elsewhere. Go to Orders, and then to Key.

**What it did.** The table goes on reading "Inès, must not smell: Lavande" and "Amélie, must not smell:
Oud", in the same type as the saved names beside them. There's no warning. The only sign is that a
picked exclusion is a gray chip, and a new study has none to compare with. Nothing is excluded: the
first suggestion is "Replace Bergamote (Inès, session 2, 3rd) with Lavande", and Amélie's tray for
session 2 still has 786 Oud. After a change of screen or a reload, both fields say "No exclusions".

**The right answer.** Either the sample is excluded, or the page makes plain that it isn't. SPEC.md says
that an excluded sample is never suggested, and README.md that what's typed on the Study screen outlasts
a reload. The title and the names are saved by leaving their fields in just this way. As it is, someone
can be served a scent that the page showed they must not smell.

### For the owner to decide

I saw each of these. They're deliberate, or could fairly be wanted, but could hurt.

1. **Should renaming change the edition, or be refused in a served session?** In "Two days", mark session
   1 as served and rename Rose to Jasmine. Its key now says that 101 was Jasmine, still under edition
   520937. So two keys can disagree and both match the sheets. Renaming a panelist does the same.
2. **Should Reopen ask before it drops absences and pauses?** It asks only if servings would go. Serve a
   session with a heavy scent and an absence, unmark the scent as heavy, then reopen and mark it again.
   Without a word, the absent person is counted, the pauses are gone and the edition has changed.
3. **Should a handover pin the tray?** On the example, I handed Amélie's session 1 to a reserve, and
   pressed Even out. Their labeled B 859, A 267, F 818 became A 979, H 573, E 695.
4. **Should Backspace remove an exclusion without a word?** In Éloïse's field, type two letters and
   press Backspace three times. Oud is no longer excluded.
5. **Should opening an older file keep the codes drawn since?** I opened one file four times, and filled
   its 36 gaps each time. From one fill to the next, 1 to 3 codes went to a different sample.
6. **Should undoing Open retire the other study's codes?** Open a study of 2,880 servings over "Two
   days", and undo. That study of 16 servings now draws only four-digit codes.
7. **May the edition give away letters?** From the only sheet of a session, I worked out its three
   letters by trying every order against the edition. That gives no names.

### What I tried

All on the built page in Chromium, mostly by real mouse and key events.

- About 3,100 random steps: menus, typing, dragging, handovers, away and absent marks, serving, reopening,
  setup edits, both searches, undo and reloads. After each, I compared what was on screen (the board,
  tables, figures, sheets, key or editions) with a separate model. They always agreed.
- 26 samples, 60 panelists and 6 sessions of 8. Each search took about 3 s, and an edit under 1 s. It
  printed 360 sheets and a 30-page key. A sheet fits one A4 or Letter page at 1 to 8 positions, in both
  languages, with every pause.
- A position's menu with 26 samples and long names, in windows of 1280 by 800, 1366 by 650 and 390 by 800.
- Two tabs, with one frozen, one gone back to, and one with the stand-ins open during the other's
  handover. Double clicks, and an edit or a change of screen during a search.
- Full storage, a saved study cut short, and files that were cut, doubled or broke a rule. Odd names and
  titles, such as `(+)-Carvone` beside `(-)-Carvone`, markup, tabs and slashes.
