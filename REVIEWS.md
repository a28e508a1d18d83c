# Reviews

The five bugs below have since been fixed, and the owner has settled the questions. README.md says what
holds today.

## 2027-01-08, after the closing call (15b80df)

Two small bugs. Neither is in the spec's four rules, the commissions or the calls.

### Bugs

1. **The first press on a button can be lost after typing a number of eggs.**
   - Input: in the first game, in 1803, type 210 in the Orchard's egg field. Without pressing Enter,
     click **Add a cycle**. The window was 1,400 px wide.
   - Right answer: two cycles of 105, as there are if Enter is pressed first. A press on an enabled
     button should do what the button says.
   - It did: no cycle was added, and **Add spare eggs** was now under the pointer. A second click in
     the same place changed the 210 to 400.
   - **Bury** does it too, by touch at 390 px. After typing 210, taps 5, 10 and 15 px below its
     middle buried nothing. Higher taps worked, and so did all of them if nothing had been typed.
2. **A hand-edited plan with a vast number of eggs breaks the page.** A player is unlikely to meet it.
   - Input: in the first game, in 1803, set `draft` in local storage to this, and reload.

         {"choices":{"peak_year":1814,"generations":[]},"clutches":[
          {"wood":"orchard","term":17,"eggs":9223372036854775807},{"wood":"creek","term":17,"eggs":1},
          {"wood":"ridge","term":17,"eggs":0},{"wood":"forest","term":17,"eggs":0}]}

   - Right answer: habit's plan. README.md says that in a save that was edited by hand, "a plan that
     doesn't fit gives way to habit".
   - It did: panicked with "overflow", and showed "Something went wrong", with no woods to plan in
     and no Bury button. A reload did the same. New game cleared it.

### For the owner to decide

- **Should a miss be heard when nothing emerged in its wood?** Bury 400/17, 1,428/17 and then habit's
  plan: 1850 reports "missed with 0 of 300" in silence. Habit alone misses eight commissions, and
  just one of them has a falling call. So a player who has scrolled away hears nothing of most misses.
  This is README.md's first open question.
- **Should an egg field say when it can't read a number?** In 1820, after 400/17, type "1 000" or
  "1.000" and click Bury. It buries the earlier 1,428, as the button says, with no word about the
  typing. Take back undoes it.
- **Should the call be heard if the sound is turned back on before it?** Press Sound twice as the
  summer of 1820 begins. The rest of that year is silent, call and all, though Sound shows as on.

A double click on Take back still undoes two burials, and a save that's cut short still gives a new
game without a word. The owner has settled both as built.

### What was tried

All of it was on the built page in Chromium. The sound was measured, and not judged by ear.

- **The rules, proved ones included.** 1,700 random clicks and keys, with 298 burials, reloads and
  Take back, from random points in the game that meets all ten. After each, the year, the ledger, the
  forecasts and the ten standings agreed with a separate model that used README.md's figures.
- **The calls.** 150 and 149 survivors, a brood of one that's eaten, the ticket's case 5 in Hear it
  all, a whole ride, and 2024 with the processor slowed sixfold. Each had the right tune and side, and
  played to its end.
- **A crowded game,** of 75 generations, 180 summers and 458 broods. Moves took up to 0.16 s. Its
  82 MB chorus was saved in 17 s, and peaked at 0.76. The ledger sorted and paged correctly.
- **Tabs and storage.** Two tabs burying at once, Take back during another tab's ride, New game
  while another tab buries, a double click on Bury, and storage that's blocked.
- **Odd typing.** Blank, negative, vast and full-width numbers, and removing cycles out of order.

## 2027-01-08, a second look (5c79432)

Three more bugs, all in the planner's controls and charts. None is in the spec's four rules, the
commissions or the sound. The code hasn't changed since the review above, so its two bugs are still open.

### Bugs

1. **Scrolling on a phone can move eggs to another wood.**
   - Input: in the first game, in 1803, by touch at 390 px. Put a finger on the middle of the Old
     Forest's slider, and swipe straight up or down to scroll the page.
   - Right answer: the page scrolls, and the plan is still 400 eggs in the Orchard. The player only
     scrolled, as they must to get from the lower woods to Bury.
   - It did: scrolled, and moved 200 eggs from the Orchard to the Old Forest, where all are eaten. The
     plan's return fell from 1,428 to 588. The change was saved, and Take back doesn't undo an edit.
     The button still said "Bury 400 eggs", and pressing it missed 1820 with 140 of 150.
   - Willow Creek's slider did the same. So does a bare slider in Chromium. The touch was emulated.
2. **A column's tip covers the slider and the egg field, and takes the press that's meant for them.**
   - Input: in the first game, in 1803, at 1,400 px. Rest the pointer on the Orchard's 13-year column
     until its tip shows. Move straight down to the egg field, and click.
   - Right answer: the field takes the focus, as it does if no tip has shown. Reading the chart and
     then setting the eggs is how the game is played.
   - It did: the tip stayed over the field while the pointer was there, and the click only closed it.
     A second click worked. After resting on the 11-year column, a drag of the slider's thumb left
     400 eggs, where the same drag without the tip left 196.
   - It doesn't happen if the column was clicked, since that closes the tip.
3. **In high-contrast mode, the charts are blank or hide the birds.**
   - Input: open the page with forced colors on, as Windows' contrast themes set them. This was
     Chromium's emulation.
   - Right answer: each chart shows what the birds will eat and what survives, as README.md says, and
     as the page's own "Gold above the birds survives" does.
   - It did: in the dark theme, all four charts had no bars at all. In the light theme, the Orchard's
     bars in 1803 were all one height and one gray, so the wrens' rhythm couldn't be seen, and the
     chosen column was blank. In both, the key had no colors. The written forecasts were readable.

### For the owner to decide

- **Should the years play on if the network stalls?** The script that records summers is fetched at
  the first summer. With that request left unanswered, Bury 400/17 stayed at 1819 for the 70 s that it
  was watched, with no word why, and Save the chorus gave no file in 15 s. Skip still worked. When the
  request failed outright, the summer played and the chorus was saved.

### What was tried

All of it was on the built page in Chromium, and all but the above held. Nothing was judged by ear.

- **Other games than the first, proved rules included.** 51 generated games, with 5,979 broods, of
  which 815 were hybrids. Every ledger row and every commission's result agreed with a separate model.
- **Rides.** One in each of those games, on a faster clock. Each ended in the model's year. Twelve
  stopped for a commission, and named the right one.
- **The controls.** After each of 769 random clicks and keys, the chosen columns, sliders and fields
  agreed with the saved plan, and Take back restored what was buried. Also a turn by keyboard, a held
  Enter, the ledger's last page through Take back and New game, and widths from 280 to 2,560 px.
- **Leaving and coming back.** The browser's Back, with and without its page cache, in the middle of a
  ride, and after another tab had played on.
- **Two things at once.** Hear it all and New game while the chorus was being saved, and 25 quick
  rounds of Bury, Skip and Take back. With one core, a replay's first summer waits for the save.
- **Things that fail.** Going offline, no Web Audio, storage that fills and is then freed, and nine
  hand-edited journals with vast, negative, repeated or too many clutches, or odd years.
