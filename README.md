# Answering While They're Awake

You lead a support desk in Lisbon that answers written questions from nine cities. Most take a few
exchanges, so an answer that misses a customer's evening can add a whole day. This page simulates a
week of that in the browser, with no server. You choose which tickets are answered first, and it shows
how many promises you break, beside the real days that customers wait.

## Try it

The page is written in Stet, whose pages are experimental, and it needs Node 22.15 or later. Run this
in the project's folder, and open http://127.0.0.1:8080.

    stet run --watch

1. On a first visit, it's Monday at 11:00 in sample week 47, and the priorities are **Awake first**.
   "Where your week is heading" reads **15** promises broken and **0.59** days to resolve.
2. Press **Promises first**. The queue reorders, and the results become **12** and **0.68**. You keep
   three more promises, but customers wait longer.
3. Press **Play** to watch the week, or **Skip to the end**. It ends with those same results.

The sliders set priorities of your own, and the time bar, which marks each midnight, drags either way.
Open a ticket to read its *sheet*, which shows what its clock counted and why it stands where it does.
There you can pin it, put it off or hand it to an agent. **Compare** plays the same customers under each
preset, and shows where timing mattered most. **Shifts** plans when the agents start, **All tickets**
lists those opened so far, and **New week** brings other customers.

## The rules

### The week

- The week is in January, with no clock changes or holidays. Tickets arrive from Monday to Friday, and
  you take over on Monday at 11:00. Messages are shown in English.
- A customer replies once they've been awake for as long as that reply takes them, even at the weekend.
  A ticket is resolved when they've had every answer and said thanks. *Days to resolve* run from the
  first message to those thanks, by the calendar.
- The results are a forecast of the whole week. It's exact, since it's the same simulation played on.

### Promises

- A ticket's *promise* is 4, 8 or 16 of its customer's working hours, for the whole conversation.
- Its *clock* counts just those working minutes in which the hub owes an answer, even while the hub is
  closed. Its sheet says how much was counted then. Nothing resets a clock, not even a handover.
- The *deadline* is the last moment at which an answer keeps the promise. Using the last minute keeps it.

### The team

- A *rota* starts each agent on a whole hour that ends their shift by midnight. A shift's length, its days
  and the agent's language never change. A day's shifts must overlap or meet, with no *gap* between them.
- The hub is open just when somebody is on shift, which on the standard rota is from 06:00 to 23:00 every
  day. It doesn't close at a midnight when one shift ends and another begins.
- An agent writes one answer at a time, and only on shift. An answer that's been begun is a *draft*.
- Translation takes twice as long. While a fluent agent is on shift, a ticket waits for them, however
  urgent it is.
- A free agent takes the first ticket in the queue that they may answer. If several are free, it goes to
  the one whose own language comes up latest in the queue, then to one who can finish it before going
  home, and then by the order of the team.

### The queue

The queue has every waiting ticket, in five bands:

1. Tickets that are about to break go first, by deadline, whatever you do and even if it can't be met.
2. Pinned tickets come next.
3. Tickets whose promise is already broken follow, so that a customer whom we've failed isn't also last.
4. The rest go by their *score*, which adds up four factors, each times the weight that you give it.
5. Tickets that you've put off go last, even if their promise is broken.

Within a band, and between equal deadlines, the score decides, and then the longest wait.

**The warning.** A ticket's *work left* is the time to write the answer that's owed and all later ones.
The one that's owed is taken to begin now, and if everyone who may start it goes home first, a colleague
carries on at once, by translation if need be. Later answers count at a fluent agent's pace. A ticket is
*about to break* when its promise isn't broken, and the hub's open time before its deadline, less its
work left, is within the *warning*, which you set from 30 minutes to 4 hours. So a promise that runs out
overnight is urgent the evening before.

That open time includes the customer's hours off, so a ticket can go by its score though its clock has
fewer minutes left than its work. Its sheet then gives both figures, and says that the promise may break.
Otherwise the sheet says that it has time to spare.

**Another exchange today** is the factor for a reply that comes before the customer's bedtime and before
the hub next closes. The ranking knows a customer's usual pace and a topic's length, but not how long a
reply will really take. A customer who's asleep has no chance until they wake, however soon that is. A
chance is rounded up, but only reads 100% when it's certain. Your other weights may outvote it.

### Your moves

A *move* changes the priorities, or pins, puts off, brings back or hands over a ticket. It counts from
when it's made, and one that's refused changes nothing. After you go back in time, your later moves are
played again, unless you make a new one, which replaces them. Priorities that are set on Monday at 11:00,
whether chosen or carried over, are those that the week starts with, and never count as a move.

**A pin** lasts through any handover, until the next answer is sent, or you unpin the ticket or put it off.

**Putting off** is for a ticket that's waiting for an agent while its customer is asleep. It ends on the
minute that they wake, when an agent starts on it, or when you bring it back or pin it. It doesn't return
with the next night, or when a draft is set down. An agent with nothing else to answer still takes the
ticket, and you can still hand it over. While it's about to break it stays put off, with both marks on its
row, so it goes to the back if a shorter warning means that it can wait.

**A handover** happens when a draft's writer goes home, or at once when you give a ticket to an agent,
whose own draft then goes back to the queue. A draft keeps each whole minute of its progress, and the next
agent spends up to four minutes reading in, or eight by translation. Your handover is refused only for
these reasons, of which the last is given only if no other applies:

- No answer is owed, or the agent has the ticket already or may not answer it.
- The agent's own draft is about to break.
- A waiting ticket that the agent may answer is about to break, and this isn't such a ticket too.
- It's a draft that's about to break, and the agent wouldn't finish it by its deadline and within their
  shift, counting reading in and translation. The last minute of either is in time. This holds even if
  its present writer will be late too. The button says "Would miss the deadline" if they would, and
  otherwise "Goes home before it’s done".

### Planning shifts

- A *plan* changes nothing, and isn't saved, until you use it. One with a gap can't be used, and has no
  results. Otherwise its results, and the standard rota's beside them, are for this week's customers,
  with your present priorities and no other moves.
- *Night hours* are the team's hours in a week between 22:00 and 07:00. A broken promise is charted in the
  Lisbon hour of its missed deadline, on whichever day.
- A city's usual working day is drawn as at work from 09:00 to 17:00, and awake from 07:30 to 22:00. Each
  customer's own hours differ by up to an hour.
- Using a plan runs the week again from Monday at 00:00, and you take over with your present priorities.
  All your moves are lost, and Shifts says beforehand how many that is.
- The rota stays through a rewind, a redo, a new week and a reload. Everything goes by it, including
  Compare and the results "with Oldest first", except the customers and their hours.

### Sliders and tabs

- Scrolling changes nothing. On any slider, a finger that sets off more up or down than sideways only
  scrolls. One that goes sideways drags, and a tap counts once it's lifted.
- A shift's bar moves by the distance that it's dragged, to the nearest hour, wherever it's held, and stops
  at the ends of the day. Pressing the bar leaves it, and pressing its row elsewhere brings its middle
  there. The other sliders' thumbs do the same.
- The browser saves your *place*, which is the week, your moves and the time. Each tab keeps its own
  through a reload. A new tab starts where the one that was used last has got to, even if it has played on.
- A tab is *used* when you press, type or change something in it. Opening, reloading or scrolling it
  doesn't count, and nor does time passing.
- A place that was saved with no rota opens on the standard one. One that can't be read, or has a value
  out of range or an impossible rota, gives sample week 47 afresh.

## What is proved

The proofs cover the functions in site/src/rules/, on every usable rota, for calls that return.

- **The rota.** The rules for gaps and open hours hold, and the hub's next opening, next closing and open
  time are exact. Each agent works as many hours a day as on the standard rota, somebody may answer every
  language while the hub is open, and no move changes the rota.
- **The clock.** Clocks and deadlines are exact, and a minute that's been counted never changes. Every
  message is delivered on the minute that it's due, and no ticket is resolved before its last answer.
- **The order.** The queue has each waiting ticket once, and no other, in the order above.
- **The time to write.** The estimate is exact if someone who may start the answer can finish it in their
  shift. Otherwise it's only tested, and so is its part in the next two items.
- **The warning.** A ticket is about to break just when the rule says, and later answers only ever bring
  that forward. If it's neither broken nor about to break, its present deadline leaves time for the warning
  and its work left. A sheet is given "time to spare", or the right two figures, just when the rule says.
- **Another exchange today.** For a customer who's awake, the chance is the share of their possible reply
  times that come soon enough, to within a percent. It's never 100% if someone who may start the answer
  would have to hand it over. If an agent starts now, you leave them to it and the customer keeps to their
  pace, then a reply at 100% comes today, and one that's "too late" doesn't.
- **Its weight.** Where scores decide and that factor has any weight, an answer that may get a reply today
  goes ahead of one that can't, unless the other weights favor that one. With Awake first it goes ahead
  even then, if the reply is certain and the customer's day ends within nine hours. At the same chance, an
  earlier bedtime never counts for less.
- **Pins and putting off.** Only you do either, and each begins and ends just as the rules say. No ticket
  is ever put off while it's pinned or its customer is awake.
- **The team.** The rules for shifts and translation hold. A free agent takes the first ticket that they
  may answer, and never idles while there's one. Nobody starts on a ticket that can wait while a waiting
  one that they may answer is about to break, even if you hand it to them.
- **Handovers.** They're refused just when the rules say, and disturb no draft but the ticket's and the
  agent's. Nothing else sets a draft down, and one that you hand over keeps its progress. If it's about to
  break, and you then leave it and its new writer alone, that answer is sent by its deadline.
- **The results.** The counts of tickets and broken promises, and the total time to resolve, are exact, in
  all and in each city. The forecast has every ticket resolved. Each missed deadline is right, and the
  counts by the hour add up to the broken promises.

Where it isn't proved, the page checks as it runs that no number overflows, that no ticket opens before
the week does, that writing and replying take at least a minute, and that a saved place is valid.

## What is only tested

The proofs share these definitions with the code, so only tests can catch a slip in them:

- They take as given which minutes are in a customer's hours or an agent's shift, who speaks what, how
  long each promise is, and one-line helpers such as `Hub.is_open_to`.
- They don't say how strongly the other three factors speak for a ticket, or how much an earlier bedtime adds.

These have tests, and no proof:

- The hub as a whole agrees with a plain model that goes a minute at a time, under generated moves and
  rotas. That also checks the stretches that a sheet draws as counted, and the part counted while closed.
- Agents who are free at once share out the queue as well as they could.
- A draft keeps its progress when it's set down at a shift's end, or to make way for another ticket.
- Your moves are made again after a rewind or a reload, and in the forecast.
- The customers who are drawn keep their city's time and their own pace, and every week ends.
- The average days, the comparisons, night hours, the hour in which a broken promise is charted and the
  count of moves to lose are right.
- The sliders, the tabs and the saved places follow their rules, and the page draws and words what it should.

## Known limits

- The page has only been tried in Chromium, and touch only as Chromium emulates it. The sliders haven't
  been tried with a screen reader's explore-by-touch.
- No priority can save a promise that starts and runs out while the hub is closed. On the standard rota,
  about eleven promises in a busy week run out in closed hours.
- Awake first doesn't always beat Oldest first. On the standard rota it's quicker in each of busy weeks 1
  to 1,000, but breaks more promises in 13 of them.
- A handover that's allowed can break a promise that would have been kept, and its button doesn't warn
  you. It may use up time that later answers need, or give a waiting ticket to someone who's about to leave.
- Once in a long while, a promise that can't be met takes the agent who could have kept another.
- Near closing time, a last answer can read "too late for a reply", though the reply is only the thanks,
  which needs nobody in the hub. Pinning it may save the customer a night.
- Moves that are replaced can't be got back. "Redo the week with these" drops them all without saying so,
  and after a rewind, even pressing the preset that's already chosen drops the later ones.
- Changes at different minutes are separate moves, so one drag of a slider during Play counts as many.
- The Console may not keep up with 4 h/s in a swamped week.

## The code

    stet test       # runs the tests, a few of them in Chromium
    stet prove      # proves the claims
    stet release    # writes the site to site/dist

site/src/rules/ has the rules, with no vars or views. Read hours, shifts, rota, promise, ticket, writing,
warning, ranking and hub in that order. model.tests there is the plain model, which must never share code
with them.

In site/src/, session.stet holds the week, playback.stet plays it, and places.stet remembers it.
site/src/views/ draws it, and its controls act through lead.stet. Every slider is a `Slider`, since a bare
range input takes a scroll for a choice. The page's tests reach a moment through moments.tests, find a
ticket through screens.tests, and drag through hands.tests.

The page uses Stet's look, data_table, dialog, tabs, toasts, tooltips, shortcuts, avatar and icons. It
leaves these parts:

- It leaves extra/data_table for the queue, since sorting by a column would hide its order, and for the
  shifts and the promises by the hour, which are drawings on one time scale.
- It leaves extra/sortable, since dragging a ticket anywhere could break the queue's first rule. The
  priorities are weights and the shifts move in time, so neither is an order.
- It leaves widgets/menus and widgets/range_slider, since plain selects and sliders with one thumb are
  enough. A shift's length is fixed, so it's one wide thumb and not two.
- It leaves extra/gestures, which takes every finger, since here those that go up or down must scroll.
