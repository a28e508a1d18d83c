# The Seventeen Year Investment

A game that you can hear. It's 1803, you have 400 cicada eggs, and you have until 2024 to raise a
summer that a million of them survive. The page synthesizes all of its own sound, so a growing
fortune plays as long silences broken by enormous summers.

    stet run --watch

It's written in Stet, whose pages are experimental. It has been tried only in Chromium.

## Open questions

- **Should hybrids be buried for a year after 2024?** They are, and never emerge. If only they are
  left, the verdict is still "Still singing in 2024". The game could end at the last summer instead.
- **Should Take back have a redo?** It keeps the plan of the last burial that it undid, so pressing
  it twice loses the later one.
- **Should a save that can't be read be announced?** A new game starts without a word, and the old
  text is kept in the browser under `journal.unread`.
- **Should a game outlast a browser's crash?** A browser that's killed can lose a minute of saves.
  Stet's `:unsent` storage would keep them, but the saves that people have would need moving.

## Playing

Divide each generation's eggs among four woods. In each wood's chart, pick a term of 1 to 17 years.
The blue and red bars are what the birds will eat, the gold above them survives, and a longer wait
lays more eggs. Then press **Bury**, and listen.

- **Add a cycle** splits a wood's eggs among up to three terms.
- **Let it ride** plays on by habit: each generation repeats the term of its largest parent brood,
  which is the one with the most survivors, and fills the woods from the smallest.
- **Take back** undoes a burial.
- **Hear it all** plays your centuries again, and **Save the chorus** downloads them as a WAV file.
- **New game** shifts the birds' rhythms. The game in progress is saved in your browser, and all
  its tabs share it. A summer falls silent if another tab takes it back or turns the sound off, and
  a ride ends if another tab changes the game. A move in a tab that's out of date isn't made, and
  that tab shows the newer game instead.
- Each tab has its own half-made plan. The one that you changed last is saved, and is there when you
  open the page again.

## The rules that it keeps

These are proved, for every call that returns. Each says where its proof stops.

- **A brood emerges exactly its chosen number of years after laying.** Buried eggs become a brood in
  the chosen wood, on the chosen term. Each year, just the broods that are due come up, once each,
  and the others sleep on unchanged.
- **Birds eat no more than their appetite, shared among broods by size.** In each wood they eat their
  fill or else everything, and each brood's loss is less than one cicada from its exact share. The
  resident birds want 40% to 160% of what's usual, and there's no boom without a huge summer in the
  twelve years before. Three years after one, the boom is at least 40% of its excess over twice the
  usual appetite, rounded down. The exact rhythm, and how large a boom gets, are only tested.
- **Survivors plus losses equal the number that emerged,** for each brood and in a summer's totals,
  and neither is negative. A summer has each brood that emerged in its year, hybrids too, just once,
  and the list of summers misses none. Showing them in the report and the ledger is only tested.
- **Only broods above ground are heard,** in three parts.
  - A recording mixes in each of its summer's broods once, and with none it's pure silence. That a
    brood makes a sound, and which, is only tested.
  - The page starts a sound only while sound is on, and only the one that it got back when it asked
    to record the summer on show. It tells the speaker to stop at the year's end and on Skip. No
    other code can tell it to play. The worker that records, cutting a summer short in any other
    way, and that the speaker really starts and stops, are only tested. These proofs rely on Stet's
    experimental model of a page.
  - The saved chorus records each year once, in order, from that year's summer. Writing those
    recordings as bytes is only tested.
- **A game is what you chose.** Replaying the saved choices takes the generations in order, and
  buries all of each one that has the eggs, room and years for it. There's no other brood but
  hybrids, and no summer's eggs are passed over. Saving the choices is only tested.
- **A plan always fits.** However it's edited, it has the eggs, room and years to be buried in full,
  in the generation that it was made for. It can be restored exactly from its clutches, though
  storing those is only tested.
- **Only broods of different terms interbreed,** and at least half of a brood's survivors breed true.
  Each of the others leaves one egg, on up to three neighboring terms. Which terms is only tested.
- **Longer terms lay more.** You get the eggs of all that breed true, in every wood: one each after a
  year underground, and a fifth more for each further year, rounded down for each brood. The game
  goes on until 2024, for as long as there's one egg or nymph.
- The year of a win is the first summer that a million survive.
- A burial can't spend eggs that you don't have, and a wood never holds more than it has room for.
- Habit takes the term of the brood with the most survivors, cut to the years that are left. How it
  fills the woods is only tested.

The rest is only tested too: that forecasts come true, that Take back restores a plan, that each of
the 252 different games can be won, how tabs share a game, and all that the page shows.
site/src/model.tests compares generated games with a plain model of the rules, year by year.
test/listen.mjs listens to the built page in Chromium. The sound's levels were measured, but nobody
has yet judged it by ear.

Three things are checked at run time. A save that can't be read gives a new game. In one that was
edited by hand, a clutch that doesn't fit isn't buried, and a plan that doesn't fit gives way to
habit.

    stet prove --thorough
    stet test --thorough --scripts

## Where the brief was silent

- **Blurred timing and exact timing.** The brief asks for both. So a brood that you bury never
  slips. When broods of different terms survive the same summer in the same wood, some interbreed,
  and bury hybrid broods of their own on up to three neighboring terms. Those then emerge exactly on
  time too, but they're small and scattered, which makes them easy prey.
- **Each wood has limited room,** and a bigger wood has hungrier birds. That's the reason to divide a
  generation. Eggs that aren't buried are lost.
- **Nothing is left to chance.** A forecast holds unless you later bury more in that wood.
- **The game ends in 2024,** or when the last brood is eaten. You can't choose a term that runs past
  the end.
- **The birds make no sound,** since only broods above ground are heard.

## The code

It's all in site/src/.

| | |
|-|-|
| The rules | `woods`, `broods`, `birds`, `feast`, `breeding`, `colony`, `dynasty`, `journal`, `summers` |
| Planning | `plans`, `forecast` |
| Sound | `score`, `synth`, `wav`, `speaker` |
| The page's state | `game`, `playback` |
| Shapes to draw | `scenery`, `flight` |
| Views | the rest, starting from `app` |

The page uses Stet's look, icons, dialog, tooltips and data_table. It leaves out extra/undo, because
the saved journal is already the game's history, and lets you take a burial back after a reload. It
leaves out toasts, because a summer's report and the news of a win should stay on the screen.
