# The Seventeen Year Investment

This is a game that you can hear. It's 1803, you have 400 cicada eggs, and you have until 2024 to
raise a summer that a million cicadas survive. The page synthesizes all of its own sound, so a
growing fortune plays as long silences broken by enormous summers.

## Your first turn

Run this in the project's folder, and open the address that it prints.

    stet run --watch

Each turn, you divide your eggs among four woods, and choose a *term* of 1 to 17 years underground.
A wood's chart has a column for each term. Its blue and red bars are what the birds will eat, and the
gold above them survives.

1. The page opens with all 400 eggs in the Orchard, for 17 years. The forecast there says "1820: 60
   eaten, 340 survive. They lay 4.2 each: 1,428 eggs."
2. Pick column 3 in the Orchard. The birds are hungrier in that year, so it says "1806: 240 eaten,
   160 survive. They lay 1.4 each: 224 eggs."
3. Pick column 17 again, and press **Bury 400 eggs**. Sixteen years pass in silence, and then your
   brood sings. The report begins "A whisper: 400 emerged, 60 eaten, 340 survived."
4. The page says "You have 1,428 eggs to invest", and it's your turn again.

## The rules

Each section says which of its rules are proved, and which are only tested.
[What the proofs leave out](#what-the-proofs-leave-out) applies to all of them.

### Broods and birds

| Wood | Starting room | Each commission adds | Birds | Usual appetite | They peak every |
|-|-:|-:|-|-:|-:|
| Orchard | 2,500 | 1,250 | Wrens | 150 | 4 years |
| Willow Creek | 15,000 | 7,500 | Jays | 5,000 | 6 years |
| Hickory Ridge | 100,000 | 50,000 | Cuckoos | 40,000 | 9 years |
| Old Forest | 1,200,000 | 600,000 | Crows | 400,000 | 14 years |

Nothing is left to chance. Fractions are rounded down, except that the birds' percentage is rounded
up. These rules are **proved**:

- A brood emerges exactly its chosen number of years after laying, once, in the chosen wood. Until
  then it sleeps unchanged.
- In each wood, the birds eat their fill or else everything. They share the meal among broods by
  size, and each brood's loss is less than one cicada from its exact share.
- Survivors plus losses equal the number that emerged, for each brood and each summer, and neither is
  negative. No brood or summer is left out or counted twice.
- The birds want 40% to 160% of their usual appetite, plus any *boom*. When more than twice the usual
  appetite emerge, the excess is a *glut*. There's no boom without a glut in the twelve years before,
  and three years after a glut, the boom is at least 40% of it.
- Only broods of different terms interbreed. If a brood has *own* survivors, and other terms have
  *others* in that wood and summer, then *own* × *others* ÷ (2 × (*own* + *others*)) of it do, which
  is at most half. Each leaves one hybrid egg, and those are buried on up to three neighboring terms.
- Every other survivor lays you 1 egg after one year underground, and 0.2 more for each further year,
  which makes 4.2 after seventeen.

These are **only tested**:

- Appetite falls in even steps from 160% at a peak to 40% halfway to the next, and rises again. The
  cuckoos' trough lasts two years. In the first game, all four kinds peak in 1814.
- In the twelve years after a glut, 20%, 60%, 100%, 90%, 80%, 70%, 60%, 50%, 40%, 30%, 20% and 10% of
  it come back as appetite. Booms add up, and are scaled by that year's 40% to 160% too.
- Half of the hybrids take their parents' average term, which is kept between 2 and 16. A quarter
  take a year less, and a quarter a year more.

The brief asks for both exact timing and blurred timing. So a brood that you bury never slips, and
the hybrids are the blur.

### Plans and endings

These rules are **proved**:

- A game is your burials, replayed in order, and each one that fits is buried in full. There's no
  other brood but hybrids, and you get a turn in every summer that leaves eggs, until the game ends.
- A burial can't spend eggs that you don't have, and a wood never holds more than its room.
- However you edit a plan, it has the eggs, room and years to be buried in full, in the generation
  that it was made for. It can be rebuilt exactly from its woods, terms and eggs. Any that don't make
  a plan are refused, and checking them can't crash.
- A plan by *habit* takes the term of that summer's brood with the most survivors, hybrid or not, cut
  to the years that are left.
- The game goes on until 2024, for as long as there's one egg or nymph. It's won in the first summer
  that a million survive. Without a win, the verdict is "Still singing" if any survived the summer of
  2024, "Asleep underground" if none did but some are still buried, and otherwise that the woods fell
  silent.

These are **only tested**:

- Each generation's plan starts as habit's, which fills the woods from the smallest. Eggs that you
  don't bury are lost.
- You can't choose a term that runs past 2024, though hybrids may be due after it.
- A brood's forecast holds, unless you later bury more in that wood.
- Each of the 252 different games can be won, and all ten commissions can be met in the first.

### Commissions

Every game has the same ten.

| Year | Wood | Survivors wanted | Bury in |
|-|-|-:|-|
| 1820 | Orchard | 150 | 1803 to 1810 |
| 1850 | Orchard | 300 | 1833 to 1840 |
| 1854 | Orchard | 600 | 1837 to 1844 |
| 1891 | Willow Creek | 1,000 | 1874 to 1881 |
| 1900 | Willow Creek | 3,000 | 1883 to 1890 |
| 1945 | Willow Creek | 10,000 | 1928 to 1935 |
| 1952 | Hickory Ridge | 25,000 | 1935 to 1942 |
| 1993 | Hickory Ridge | 60,000 | 1976 to 1983 |
| 2001 | Old Forest | 100,000 | 1984 to 1991 |
| 2024 | Old Forest | 500,000 | 2007 to 2014 |

These rules are **proved**:

- A commission is *met* exactly when that many survive in its wood and year, from broods that you
  buried for 10 years or more. Those that interbreed count. Hybrids and shorter terms don't, though
  they share the birds' meal. Otherwise it's *missed*, when its year comes or the game ends.
- Meeting one adds half the wood's starting room, once and for good, in time for that summer's eggs.
  A miss takes no room away.
- One that's *on course* is met, with the count that was forecast, if you bury this plan and nothing
  more in its wood. Any other that's still to come is *open*.
- A plan is said to *spoil* one just when that's on course without the plan, and not with it.

These are **only tested**:

- New trees show the new room, and the birds get no hungrier.
- The next two commissions stay in sight while you plan. Within 17 years of one, the page shows how
  many would count.
- While years play, the commissions and their trees stand as they did in the year on show. A
  commission's year stays for at least two seconds, so that its report can be read, but the saved
  chorus has no such pause.

### Sound

These rules are **proved**:

- Only broods above ground are heard. A year's recording has each brood that emerged in it, once, and
  with none it's pure silence. The saved chorus records each year once, in order.
- A commission's year ends with one *closing call*, from the largest brood in its wood that has a
  survivor. Without such a brood there's no call, so a miss may have none. No other year has one.
- The call's tune is three rising notes if the commission is met, and two falling notes if it's
  missed.
- The page starts a sound only while sound is on, and only the recording that it asked for of the
  summer on show. It tells the speaker to stop before the next year, and on **Skip**.

These are **only tested**:

- A summer is heard after Bury, on a ride and in Hear it all. Opening the page plays nothing.
- The birds make no sound, and a brood that's all eaten falls silent.
- The call comes after the chorus has faded, in its brood's voice and from its wood's side, and is as
  strong after any summer. It adds 1.3 seconds to the year, even with the sound off.
- A summer is cut short, call and all, by **Sound**, by a new game, or by another tab that takes it
  back or turns the sound off.

### The controls

All of these are **only tested**:

- **Add a cycle** splits a wood's eggs among up to three terms. While the woods' terms are linked, a
  wood whose other cycle has the chosen term stays behind, and says why.
- **Let it ride** buries your plan, and then habit's in each generation. It stops, and names the
  commission, before habit's plan would spoil one.
- **Take back** undoes a burial and all that followed from it, and restores its plan. It has no redo.
- **Hear it all** plays your centuries again, and **Save the chorus** downloads them as a WAV file.
- **New game** shifts the birds' rhythms.
- An egg field shows commas, and ignores any that you type. The plan follows your number as you type
  it, and is saved when you press Enter or leave the field. Working a slider leaves a field, and
  scrolling doesn't.
- A field that you've left shows the eggs that its cycle will bury. Text that it can't read gets a
  notice, unless it's blank, and that goes when the field's number next changes.
- One press on an enabled control does what it says, whatever you typed or pointed at before. A press
  goes through a tip to whatever it covers.
- Scrolling never changes a plan. A finger works a slider only by a tap or a sideways drag, and a tap
  that stops the page from gliding doesn't count.
- In high-contrast mode, the charts, their key, the waveform and the woods keep their own colors, and
  the chosen column has a frame.

### Saving

All of these are **only tested**:

- The game is saved in your browser, and all its tabs share it. A ride ends if another tab changes
  the game. A move in a tab that's out of date isn't made, and that tab shows the newer game instead.
- Each tab has its own half-made plan. The one that you changed last is there when you open the page
  again.
- A save is checked whenever it's read, and one that can't be read gives a new game. In one that was
  edited by hand, a brood that doesn't fit isn't buried, and a plan that doesn't fit gives way to
  habit.

### Three limits

- Text that an egg field can't read changes nothing.
- Sound that's turned on during a summer starts with the next one.
- A stalled network can hold up a summer, until Skip is pressed.

## What the proofs leave out

- They take the 400 eggs, each wood's room and usual appetite, and the ten commissions from the code.
  That those match the tables above is only tested.
- They don't cover what the page shows or what its buttons do. Those about starting and stopping a
  sound rely on Stet's experimental model of a page.
- They cover which broods and which tune go into a recording. Making the samples, and passing them to
  the speaker or the WAV file, are only tested.
- Except in the check of a saved plan, they don't rule out a crash or a hang.

The page has been tried only in Chromium, where touch and high contrast were emulated. The sound's
levels were measured, but nobody has yet judged it by ear.

## The code

These two commands prove the claims and run the tests, in about ten minutes.

    stet prove --thorough
    stet test --thorough --scripts

The game is written in Stet, and is all in site/src/.

| Part | Files |
|-|-|
| One wood's rules | `woods`, `broods`, `birds`, `feast`, `breeding`, `commissions`, `colony` |
| A whole game's rules | `dynasty`, `burial`, `generation`, `journal`, `summers`, `endings` |
| Plans and forecasts | `plans`, `forecast`, `standings` |
| Sound | `closing`, `score`, `synth`, `wav`, `speaker` |
| The page's state | `game`, `draft`, `typing`, `linking`, `riding`, `playback`, `new_game` |
| Shapes to draw | `scenery`, `flight` |
| Views | the rest, starting from `app` |

To follow a turn, start at draft.stet, whose `plan` is the plan on show. game.stet adds that to the
saved journal, journal.stet replays the journal under the rules, and playback.stet shows the years.

Tests are filed by subject in the .tests files. Their helpers are in site/src/support/, where
games.tests explains how a test writes a game, as in `"O 400/17"`. model.tests compares generated
games with a plain model that shares no code with the rules. In Chromium, test/listen.mjs listens to
the built page, test/glide.mjs flicks it, and test/contrast.mjs reads its pixels in high contrast.

The page uses Stet's look, icons, dialog, tooltips and data_table. It leaves out extra/undo, because
the saved journal is already the game's history, and lets you take a burial back after a reload. It
leaves out toasts, because a summer's report, the news of a win and why a ride stopped should stay on
the screen. It leaves out range_slider, which has two thumbs.
