# The Seventeen Year Investment

A game that you can hear. It's 1803, you have 400 cicada eggs, and you have until 2024 to raise a
summer that a million of them survive. The page synthesizes all of its own sound, so a growing
fortune plays as long silences broken by enormous summers.

    stet run --watch

It's written in Stet, whose pages are experimental. It has been tried only in Chromium.

## Playing

Divide each generation's eggs among four woods. In each wood's chart, pick a term of 1 to 17 years.
The blue and red bars are what the birds will eat, the gold above them survives, and a longer wait
lays more eggs. Then press **Bury**, and listen.

- **Add a cycle** splits a wood's eggs among up to three terms. While the woods' terms are linked, a
  wood whose other cycle has the chosen term stays behind, and says why.
- **Scrolling never changes a plan.** A finger works a slider only by a tap or a sideways drag, and a
  tap that stops the page from gliding doesn't count.
- **One press on an enabled control does what it says,** whatever you typed or pointed at before. A
  press goes through a tip to whatever it covers.
- An egg field shows commas, and ignores any that you type. The plan follows your number as you type
  it, and is saved when you press Enter or leave the field.
- **An egg field that you aren't typing in shows the eggs that its cycle will bury,** however you left
  it. Text that it can't read gets a notice, unless it's blank, and that goes when the field's number
  next changes. Working a slider leaves a field, and scrolling doesn't.
- In high-contrast mode, the charts, their key, the waveform and the woods keep their own colors, and
  the chosen column has a frame.
- **Let it ride** plays on by habit: each generation repeats the term of its largest parent brood,
  which is the one with the most survivors, hybrid or not, and fills the woods from the smallest.
- **Take back** undoes a burial, with any commission and room that followed from it. It has no redo.
- **Hear it all** plays your centuries again, and **Save the chorus** downloads them as a WAV file.
- **New game** shifts the birds' rhythms. The game in progress is saved in your browser, and all
  its tabs share it. A summer falls silent if another tab takes it back or turns the sound off, and
  a ride ends if another tab changes the game. A move in a tab that's out of date isn't made, and
  that tab shows the newer game instead.
- Each tab has its own half-made plan. The one that you changed last is saved, and is there when you
  open the page again.

### Three limits

- Text that an egg field can't read changes nothing.
- Sound that's turned on during a summer starts with the next one.
- A stalled network can hold up a summer, until Skip is pressed.

## Commissions

Every game has the same ten.

| Year | Wood | Survivors wanted | Bury in |
|-|-|-:|-|
| 1820 | Orchard | 150 | 1803 to 1810 |
| 1850 | Orchard | 300 | 1833 to 1840 |
| 1854 | Orchard | 600 | 1837 to 1844 |
| 1891 | Willow Creek | 1,000 | 1874 to 1881 |
| 1900 | Willow Creek | 3,000 | 1883 to 1890 |
| 1945 | Willow Creek | 10,000 | 1928 to 1935 |
| 1952 | Hickory Ridge | 25,000 | 1935 to 1942 |
| 1993 | Hickory Ridge | 60,000 | 1976 to 1983 |
| 2001 | Old Forest | 100,000 | 1984 to 1991 |
| 2024 | Old Forest | 500,000 | 2007 to 2014 |

- **One is met** if that many survive in its wood and year, from broods that you buried for 10 years
  or more. Those that interbreed count. Hybrids and shorter terms don't, though they share the birds'
  meal. Otherwise it's **missed**, which costs nothing. A game that ends early misses the rest.
- **The reward** is new trees. The wood's room grows for good by half its starting room, in time for
  that summer's eggs. Its birds get no hungrier.
- One that's still to come is **on course** if it will be met should the present plan be the last
  thing buried, and otherwise it's **open**. Within 17 years of it, the page shows how many would
  count. The next two stay in sight while you plan.
- **A ride stops,** and names the commission, when habit's plan would spoil one that burying nothing
  would meet. Its first plan is always buried.
- **While years play,** results and trees follow the year on show, and "on course" goes by the broods
  that are underground in that year. A commission's year stays on show for at least two seconds, so
  that its report can be read even if nothing emerged. The saved chorus has no such pause.
- A game that was saved before there were commissions keeps its history, and gets those that it met.
  Only if it was edited by hand, to ask for more room than there was, may that clutch now be buried.

### The closing call

The cicadas close a commission's year with three rising notes if the report says that it's met, and
two falling notes if it's missed.

- Of the broods in the commission's wood that have a survivor, the one that emerged largest makes it,
  in its own voice, from where that wood is drawn. **If none emerged there, or all were eaten, there's
  no call,** even if other woods are singing.
- It comes once, after the birds have eaten and the chorus has faded, and is as strong after any
  summer. It adds 1.3 seconds to the year, which stays on show until it's done, even with the sound
  off.
- It's part of the summer's sound. So it's there after Bury, on a ride, in Hear it all and in the
  saved chorus, and Skip and the Sound button silence it. Opening the page plays nothing.
- A year that has no call sounds just as it did before there were any.

## The figures

| Wood | Starting room | Each commission adds | Birds | Usual appetite | They peak every |
|-|-:|-:|-|-:|-:|
| Orchard | 2,500 | 1,250 | Wrens | 150 | 4 years |
| Willow Creek | 15,000 | 7,500 | Jays | 5,000 | 6 years |
| Hickory Ridge | 100,000 | 50,000 | Cuckoos | 40,000 | 9 years |
| Old Forest | 1,200,000 | 600,000 | Crows | 400,000 | 14 years |

- **Appetites.** The birds eat 160% of what's usual at a peak. That falls in even steps to 40%
  halfway to the next, and rises again. The cuckoos' trough lasts two years. In the first game, all
  four kinds peak in 1814.
- **Booms.** When more than twice the usual appetite emerge in a wood, the excess is a glut. In the
  twelve years after, 20%, 60%, 100%, 90%, 80%, 70%, 60%, 50%, 40%, 30%, 20% and 10% of it come back
  as appetite. Booms add up, and are scaled by that year's 40% to 160% too.
- **Laying.** A survivor lays 1 egg after one year underground, and 0.2 more for each further year,
  which makes 4.2 after seventeen.
- **Interbreeding.** If a brood has *own* survivors, and broods of other terms have *others* in that
  wood and summer, then *own* × *others* ÷ (2 × (*own* + *others*)) of it interbreed. Each leaves one
  hybrid egg. A quarter of those take a year less than their parents' average term, a quarter a year
  more, and the rest that average, which is kept between 2 and 16.

Fractions are rounded down, except that the birds' percentage is rounded up.

## The rules that it keeps

These rules are proved, except where one says otherwise. The proofs share four gaps:

- **The figures.** They take the 400 eggs, each wood's room and usual appetite, and the ten
  commissions from the code. That those match the tables above is only tested.
- **The page.** What it shows, what its buttons do, and saving in the browser are only tested.
- **The sound.** They cover which broods and which tune go into a recording. Making the samples,
  passing them to the speaker or the WAV file, and how long they play, are only tested.
- **Crashes.** They say what an answer is. Except in the check of a saved plan, they don't rule out a
  crash or a hang on the way to it.

### Broods and birds

- **A brood emerges exactly its chosen number of years after laying,** once, in the chosen wood.
  Until then it sleeps unchanged.
- **Birds eat no more than their appetite, shared among broods by size.** In each wood they eat their
  fill or else everything, and each brood's loss is less than one cicada from its exact share.
- **Birds want 40% to 160% of what's usual, plus any boom.** There's no boom without a glut in the
  twelve years before, and three years after a glut, the boom is at least 40% of it. The exact
  rhythm, and how large a boom gets, are only tested.
- **Survivors plus losses equal the number that emerged,** for each brood and each summer, and
  neither is negative. No brood or summer is left out or counted twice.
- **Only broods of different terms interbreed,** and at least half of a brood's survivors breed true.
  Each of the others leaves one egg, on up to three neighboring terms. Which terms is only tested.
- **Longer terms lay more.** You get the eggs of all that breed true, in every wood: one each after a
  year underground, and a fifth more for each further year, rounded down for each brood.

### Your game

- **A game is what you chose.** Your burials are replayed in order, and each one that fits is buried
  in full. There's no other brood but hybrids, and you get a turn in every summer that leaves eggs,
  until the game ends.
- **A plan always fits.** However you edit it, it has the eggs, room and years to be buried in full,
  in the generation that it was made for. It can be rebuilt exactly from its woods, terms and eggs.
  Any that don't make a plan are refused, and checking them can't crash, however large their numbers.
- **A wood never holds more than its starting room plus what it has earned so far,** and a burial
  can't spend eggs that you don't have.
- **Habit takes the term of the brood with the most survivors,** cut to the years that are left. How
  it fills the woods is only tested.
- **The game goes on until 2024,** for as long as there's one egg or nymph. The year of a win is the
  first summer that a million survive.
- **The verdict is true.** Without a win, it's "Still singing" if any survived the summer of 2024.
  If none did, it's "Asleep underground" while some are still buried, and otherwise the woods fell
  silent.

### Meeting commissions

- **A commission is met exactly when enough survivors count in its wood and year, and pays once.**
  Its wood gains half its starting room in that summer, and at no other time. One that isn't met is
  missed when its year comes, or when the game ends.
- **A commission that's on course is met, if you bury this plan and nothing more in that wood.** Its
  count is then the one that was forecast, and the game can't die out before its year.
- **A plan is said to spoil a commission** just when that's on course without the plan, and not with
  it. That a ride then stops is only tested.

### What you hear

- **Only broods above ground are heard.** A year's recording has each brood that emerged in it, once,
  and with none it's pure silence. The saved chorus records each year once, in order.
- **The page starts a sound only while sound is on,** and only the recording that it asked for of the
  summer on show. It tells the speaker to stop before the next year, and on Skip. These proofs rely on
  Stet's experimental model of a page. That a sound starts at all, and that the Sound button, a new
  game or another tab cuts one short, are only tested.
- **The rising tune is chosen only for a commission that's met, and the falling tune only for one
  that's missed.** The first has three notes that go up, and the second two that go down. That you
  then hear those notes, in the wood's voice and from its side, is only tested.
- **Only a brood with a survivor makes a call.** A commission's year gets one call if its wood has
  such a brood, from the largest of them, and otherwise none. Every commission that's met has a call,
  but a miss may have none. That an eaten brood's chorus falls silent is only tested.
- **A year that has no commission sounds as it did before there were calls.** That it gets no call is
  proved. The rest is tested sample for sample, on four years that were recorded before.

### The other checks

These are only tested too: that the other forecasts come true, that Take back restores a plan, that
each of the 252 different games can be won, that all ten commissions can be met in the first, how
tabs share a game, that scrolling never changes a plan, that no press is lost, and that a field that
you've left shows its eggs.

site/src/model.tests compares generated games with a plain model of the rules, year by year.
In Chromium, test/listen.mjs listens to the built page, test/glide.mjs flicks it, and
test/contrast.mjs reads its pixels in high contrast. The sound's levels were measured, but nobody has
yet judged it by ear. Touch and high contrast were emulated, and not tried on a device.

Three things are checked at run time. A save that can't be read gives a new game. In one that was
edited by hand, a clutch that doesn't fit isn't buried, and a plan that doesn't fit gives way to
habit.

    stet prove --thorough
    stet test --thorough --scripts

## Where the brief was silent

- **Blurred timing and exact timing.** The brief asks for both. So a brood that you bury never
  slips. When broods of different terms survive the same summer in the same wood, some interbreed,
  and bury hybrid broods of their own on up to three neighboring terms. Those then emerge exactly on
  time too, but they're small and scattered, which makes them easy prey.
- **Each wood has limited room,** and a bigger wood has hungrier birds. That and the commissions are
  the reasons to divide a generation. Eggs that aren't buried are lost.
- **Nothing is left to chance.** A forecast holds unless you later bury more in that wood.
- **The game ends in 2024,** or when the last brood is eaten. You can't choose a term that runs past
  the end, though hybrids may be due after it.
- **The birds make no sound,** since only broods above ground are heard.

## The code

It's all in site/src/.

| | |
|-|-|
| The rules | `woods`, `broods`, `birds`, `feast`, `breeding`, `commissions`, `colony`, `dynasty`, `journal`, `summers`, `endings` |
| Planning | `plans`, `forecast`, `standings`, `numerals` |
| Sound | `closing`, `score`, `synth`, `wav`, `speaker` |
| The page's state | `game`, `playback` |
| Shapes to draw | `scenery`, `flight` |
| Views | the rest, starting from `app` |

The page uses Stet's look, icons, dialog, tooltips and data_table. It leaves out extra/undo, because
the saved journal is already the game's history, and lets you take a burial back after a reload. It
leaves out toasts, because a summer's report, the news of a win and why a ride stopped should stay on
the screen. It leaves out range_slider, which has two thumbs.
