# Reviews

## 2027-01-08, of d8aad62

One bug. I found no wrong count, no saved exclusion that was suggested, no shared code, and no name on
a sheet.

### Bug: an exclusion that's typed but not picked stays on screen, and isn't kept

**Input.** On the example, go to Study. In Inès's "Must not smell" field, type `Lavande` and press Tab.
In Amélie's, type `Oud` and click elsewhere. Go to Orders, and then to Key.

**What it did.** The table goes on reading "Inès, must not smell: Lavande" and "Amélie, must not smell:
Oud", in the same type as the saved names beside them. There's no warning. The only sign is that a
picked exclusion is a gray chip, and a new study has none to compare with. Nothing is excluded: the
first suggestion is "Replace Bergamote (Inès, session 2, 3rd) with Lavande", and Amélie's tray for
session 2 still has 786 Oud. After a change of screen or a reload, both fields say "No exclusions".

**The right answer.** Either the sample is excluded, or the page makes plain that it isn't. SPEC.md says
that an excluded sample is never suggested, and README.md that what's typed on the Study screen outlasts
a reload. The title and the names are saved by leaving their fields in just this way. As it is, someone
can be served a scent that the page showed they must not smell.

### For the owner to decide

I saw each of these. They're deliberate, or could fairly be wanted, but could hurt.

1. **Should renaming change the edition, or be refused in a served session?** In "Two days", mark session
   1 as served and rename Rose to Jasmine. Its key now says that 101 was Jasmine, still under edition
   520937. So two keys can disagree and both match the sheets. Renaming a panelist does the same.
2. **Should Reopen ask before it drops absences and pauses?** It asks only if servings would go. Serve a
   session with a heavy scent and an absence, unmark the scent as heavy, then reopen and mark it again.
   Without a word, the absent person is counted, the pauses are gone and the edition has changed.
3. **Should a handover pin the tray?** On the example, I handed Amélie's session 1 to a reserve, and
   pressed Even out. Their labeled B 859, A 267, F 818 became A 979, H 573, E 695.
4. **Should Backspace remove an exclusion without a word?** In Éloïse's field, type two letters and
   press Backspace three times. Oud is no longer excluded.
5. **Should opening an older file keep the codes drawn since?** I opened one file four times, and filled
   its 36 gaps each time. From one fill to the next, 1 to 3 codes went to a different sample.
6. **Should undoing Open retire the other study's codes?** Open a study of 2,880 servings over "Two
   days", and undo. That study of 16 servings now draws only four-digit codes.
7. **May the edition give away letters?** From the only sheet of a session, I worked out its three
   letters by trying every order against the edition. That gives no names.

### What I tried

All on the built page in Chromium, mostly by real mouse and key events.

- About 3,100 random steps: menus, typing, dragging, handovers, away and absent marks, serving, reopening,
  setup edits, both searches, undo and reloads. After each, I compared what was on screen (the board,
  tables, figures, sheets, key or editions) with a separate model. They always agreed.
- 26 samples, 60 panelists and 6 sessions of 8. Each search took about 3 s, and an edit under 1 s. It
  printed 360 sheets and a 30-page key. A sheet fits one A4 or Letter page at 1 to 8 positions, in both
  languages, with every pause.
- A position's menu with 26 samples and long names, in windows of 1280 by 800, 1366 by 650 and 390 by 800.
- Two tabs, with one frozen, one gone back to, and one with the stand-ins open during the other's
  handover. Double clicks, and an edit or a change of screen during a search.
- Full storage, a saved study cut short, and files that were cut, doubled or broke a rule. Odd names and
  titles, such as `(+)-Carvone` beside `(-)-Carvone`, markup, tabs and slashes.

## 2027-01-08, of 65b120c

One new bug. The code hasn't changed since the review above, so its bug and its questions stand.

### Bug: the key cuts off long names, so two samples can be printed under the same one

**Input.** On the example, rename sample C to `HYDROXYCITRONELLAL_DPG_100`, and F to
`HYDROXYCITRONELLAL_DPG_10`. Go to Key, and print it on A4.

**What it did.** Under "Blotters to label", both read `HYDROXYCITRONELLAL_DPG_10`, cut at the right
margin with no ellipsis. So session 1's codes 103, 148, 339, 557 and 938, which are for the pure
material, stand under the name of its dilution. Only the letters differ, and the trays below have the
whole names. It takes about 25 capitals with no space or hyphen.

In the other columns, a longer name disappears behind its neighbor's letter, on screen too. With B, C
and F named `HYDROXYCITRONELLAL_LOT27_DPG_10`, `…_50` and `…_01`, none of the three endings was printed,
on A4 or on Letter.

**The right answer.** Each sample's whole name. This list says which bottle each blotter is dipped in,
and README.md says that a code leads to the sample that was planned there. The page accepts these names
as different, and a lot or a dilution usually comes at the end of one.

### For the owner to decide

I saw each of these too. They're numbered on from those above.

8. **Should a sample's exact name come first in "Must not smell"?** Add `Rose` to the example. In
   Camille's field, type `Rose` and press Enter. That excludes Rose de mai, which the list had
   highlighted, and the first suggestion then gives Camille Rose.
9. **Should the page warn when a served session holds a newly excluded sample?** README.md says to
   freeze a session by marking it as served, so it may still be to come. Mark the example's session 2,
   and exclude Oud for Amélie. Nothing is said, and the key still lays out 786 Oud for her, unflagged.
10. **Should every page of the key carry its session and edition?** With 30 panelists and 5 positions,
    each session takes two pages. The second has trays, but no session, edition or "Not for panelists",
    so it can be taken for another session's or an older printing's. The CSV has no edition either.
11. **Should a letter typed in a position's menu only ever mean a sample?** A click opens the menu, where
    a letter highlights that sample and Enter places it. If the sample isn't on offer, the letter goes
    to a command. C and Enter on a position that has C cleared it, without a word. M and Enter, for
    someone who excludes M, marked them away and took out their order.
12. **Does "with no server" mean that the page should open from a folder?** Opened from disk, the built
    index.html says only "This page doesn't run from a file. Put it on a web server." README.md doesn't
    say that it has to be hosted.

### What I tried

All on the built page in Chromium, mostly by real mouse, touch and key events. Nothing else failed.

- The key as it looks in a PDF, with long, numeric and Arabic names, and from dark mode. Its CSV.
- 40 random studies with served sessions, absences, away marks, pins, gaps and later exclusions, against
  a separate model. It agreed on the best single move in each, on 157 figures beside a position's
  choices, and on the servings that 80 counts light. 35 previews matched what their moves then did.
- Fill the gaps and Even out on 12 sizes, from one sample or one panelist up to known balanced designs.
  Ten reached 0. An 8 by 8 square, where 0 is possible, stopped at 8, and 6 samples for 30 people in 2
  sessions of 3 stopped at 3. README.md allows that.
- Swiping, dragging and a canceled touch on a tablet, and turning the wheel during a drag. Ctrl+Z on an
  AZERTY keyboard and in fields, refused renames and resizes, double clicks on Remove, a name left half
  typed for Undo or New, and pasting more names than fit.
- Storage that's blocked, and Chromium killed 0.1 to 2 s after a handover. Files without the newer
  fields, with a byte-order mark or with huge codes, and JSON that isn't a study.
- The largest study with 19,900 codes retired. It filled in 6 s with no code twice, and reloaded in 1 s.
