# Reviews

## 2027-01-08, after the closing call (15b80df)

Two small bugs. Neither is in the spec's four rules, the commissions or the calls.

### Bugs

1. **The first press on a button can be lost after typing a number of eggs.**
   - Input: in the first game, in 1803, type 210 in the Orchard's egg field. Without pressing Enter,
     click **Add a cycle**. The window was 1,400 px wide.
   - Right answer: two cycles of 105, as there are if Enter is pressed first. A press on an enabled
     button should do what the button says.
   - It did: no cycle was added, and **Add spare eggs** was now under the pointer. A second click in
     the same place changed the 210 to 400.
   - **Bury** does it too, by touch at 390 px. After typing 210, taps 5, 10 and 15 px below its
     middle buried nothing. Higher taps worked, and so did all of them if nothing had been typed.
2. **A hand-edited plan with a vast number of eggs breaks the page.** A player is unlikely to meet it.
   - Input: in the first game, in 1803, set `draft` in local storage to this, and reload.

         {"choices":{"peak_year":1814,"generations":[]},"clutches":[
          {"wood":"orchard","term":17,"eggs":9223372036854775807},{"wood":"creek","term":17,"eggs":1},
          {"wood":"ridge","term":17,"eggs":0},{"wood":"forest","term":17,"eggs":0}]}

   - Right answer: habit's plan. README.md says that in a save that was edited by hand, "a plan that
     doesn't fit gives way to habit".
   - It did: panicked with "overflow", and showed "Something went wrong", with no woods to plan in
     and no Bury button. A reload did the same. New game cleared it.

### For the owner to decide

- **Should a miss be heard when nothing emerged in its wood?** Bury 400/17, 1,428/17 and then habit's
  plan: 1850 reports "missed with 0 of 300" in silence. Habit alone misses eight commissions, and
  just one of them has a falling call. So a player who has scrolled away hears nothing of most misses.
  This is README.md's first open question.
- **Should an egg field say when it can't read a number?** In 1820, after 400/17, type "1 000" or
  "1.000" and click Bury. It buries the earlier 1,428, as the button says, with no word about the
  typing. Take back undoes it.
- **Should the call be heard if the sound is turned back on before it?** Press Sound twice as the
  summer of 1820 begins. The rest of that year is silent, call and all, though Sound shows as on.

A double click on Take back still undoes two burials, and a save that's cut short still gives a new
game without a word. The owner has settled both as built.

### What was tried

All of it was on the built page in Chromium. The sound was measured, and not judged by ear.

- **The rules, proved ones included.** 1,700 random clicks and keys, with 298 burials, reloads and
  Take back, from random points in the game that meets all ten. After each, the year, the ledger, the
  forecasts and the ten standings agreed with a separate model that used README.md's figures.
- **The calls.** 150 and 149 survivors, a brood of one that's eaten, the ticket's case 5 in Hear it
  all, a whole ride, and 2024 with the processor slowed sixfold. Each had the right tune and side, and
  played to its end.
- **A crowded game,** of 75 generations, 180 summers and 458 broods. Moves took up to 0.16 s. Its
  82 MB chorus was saved in 17 s, and peaked at 0.76. The ledger sorted and paged correctly.
- **Tabs and storage.** Two tabs burying at once, Take back during another tab's ride, New game
  while another tab buries, a double click on Bury, and storage that's blocked.
- **Odd typing.** Blank, negative, vast and full-width numbers, and removing cycles out of order.
