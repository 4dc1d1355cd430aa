# Answering While They're Awake

You lead a support desk in Lisbon that answers written questions from nine cities. Most take a few
exchanges, so an answer that misses a customer's evening can add a whole day. This page simulates a
week of that in the browser, with no server. It's written in Stet, whose pages are experimental.

    stet run --watch    # serves it at http://127.0.0.1:8080, with Node 22.15 or later
    stet test           # runs the tests, a few of them in Chromium
    stet prove          # proves the claims
    stet release        # writes the site to site/dist

## Using it

- **Set your priorities** with a preset or the sliders. The queue reorders at once, and the week's
  broken promises and real days to resolution are worked out again.
- **Play** the week, or drag the time bar either way. The bar marks each midnight. A move that you make
  after going back replaces your later ones.
- **Open a ticket** to read it, see which minutes its clock counted and why it stands where it does,
  and pin it, hand it to an agent, or put it off until its customer wakes.
- **Compare** plays the same customers under each preset, and shows the tickets and cities where
  timing mattered most. **All tickets** lists those opened so far.
- **Shifts** lets you plan when each agent starts, and shows what the plan would do to this week, what
  it costs in night hours and in which hours promises would break. Nothing else changes until you use it.
- **New week** brings another sample week's customers. The browser remembers your place. Each tab
  keeps its own through a reload, and a new tab starts from the one that was used last.

## The rules that it keeps

A *rota* says when each agent's shift starts, and a *draft* is an answer that's been begun. A ticket is
*about to break* when the time to spare before its deadline is within the *warning* that the lead sets.
"How the details are settled", below, has the exact terms. The proofs hold for every usable rota.

**Proved of the rota:**

- The hub is open in exactly the minutes when somebody is on shift, and never closes between two shifts
  of one day. Its next opening, its next closing and its open time before a deadline are exact, across
  midnights and weekends too.
- On every day, each agent works as many hours as on the standard rota.
- A plan of shifts is refused just when it has a gap, which is a time between a day's shifts when nobody
  is in.
- A week keeps its rota from start to end, whatever moves are made.

**Proved of the clock:**

- A ticket's clock reads exactly the number of its customer's working minutes in which the hub owed an
  answer. That's from each question in its conversation to the answer.
- Every message is delivered on the very minute that it's due: the first when the ticket opens, an
  answer when it's written, and a reply once the customer has been awake for as long as they take. No
  ticket is resolved until it has had every answer.
- A clock never jumps or resets, whether at a handover, another move of the lead's, a message or a change
  of shift. As time passes, the minutes that it has counted stay as they were.
- A deadline is the last moment at which an answer keeps the promise.

**Proved of the queue:**

- It has every waiting ticket once, and no other, in the order that's given below. Those that are
  about to break come before all the rest, soonest deadline first, whatever the weights and pins, and
  even if they're put off. Any other ticket that's put off is behind all those that aren't.
- The estimate of how long an answer takes is exact, translation included, if someone who may start on it
  can finish it in their shift. Otherwise the estimate is only tested, and so is its part in the next
  four rules.
- A ticket is about to break just when the definition below says so. One that's short of time for the
  answer that's owed always counts, whatever its later answers.
- A ticket that isn't broken or about to break has a deadline far enough off to wait out the warning, and
  then write all its answers back to back. Its promise may still break, since its clock may have no room
  left for the later answers. See "The warning has a limit".
- A ticket that goes by its score is said to have time to spare just when its clock has at least as many
  minutes left as the answer that's owed and all later ones take. Otherwise the two figures that are
  given are those. The sheet's wording is only tested.
- For a customer who's awake, the chance of another exchange today is the share of their possible reply
  times that come soon enough, to within a percent. It's never 100% if someone who may start the answer
  would have to hand it over. A reply at 100% does come today, and one that's "too late" doesn't, so long
  as an agent starts now, the lead leaves them to it and the customer keeps to their pace.
- Where the weights decide, and Another exchange today has any, an answer that may get a reply today
  goes ahead of one that can't, unless the other weights favor that one. With Awake first, it goes ahead
  even then, if the reply is certain and the customer's day ends within nine hours. At the same chance,
  an earlier bedtime never counts for less.
- Only the lead pins a ticket. A pin lasts through any handover, until the next answer is sent, or the
  lead unpins the ticket or puts it off.
- Only the lead puts a ticket off, and can do so just when it's waiting for an agent and its customer is
  asleep. Trying at any other time changes nothing. None is ever put off while its customer is awake, or
  while it's pinned. It lasts until the minute that they wake, unless an agent starts on it first, or
  the lead brings it back or pins it.

**Proved of the team:**

- A free agent takes the first ticket in the queue that they may answer, and never sits idle while
  there's one. While a waiting ticket that they may answer is about to break, they never start on one that
  isn't, even if the lead hands it to them.
- Nobody writes outside their shift, writes two answers at once, or starts translating while someone
  fluent is on shift. Whenever the hub is open, someone may answer each language.
- Translation takes twice as long.
- A draft is only set down when its writer's shift ends, or when the lead hands it over or gives its
  writer another ticket. A handover disturbs no other draft.
- A draft keeps each whole minute of its progress, less the time to read in. That's proved for the draft
  that the lead hands over. For one that's set down at a shift's end, or to make way for another ticket,
  it's only tested.
- A handover takes effect at once, or is refused and changes nothing. It's refused only if no answer is
  owed, the agent has it already or may not answer it, they're needed for a ticket that's about to break,
  or it's a draft that's about to break and they wouldn't finish it in time.
- When the lead hands over a draft that's about to break, and then leaves it and its new writer alone,
  that answer is sent by its deadline. The promise may still break on a later answer.
- An agent can't be given another ticket while their draft is about to break.

**Proved of the results:**

- The count of broken promises is the number of tickets whose clocks have passed their promise, open or
  resolved, in all and in each city. The counts of tickets and their total time to resolve are exact too.
- The forecast is of a week with every ticket resolved.
- The deadline that a broken promise missed is the first minute on its clock that it didn't allow. The
  counts by the hour add up to the broken promises. Which hour each one goes in is only tested.

**Where the proofs stop.** They cover the functions in site/src/rules/, for calls that return. They say
what a move does once the hub is given it. That the lead's moves are made again after a rewind or a
reload, and in the forecast, is only tested.

The proofs share these definitions with the code and can't catch a slip in them, so they're only tested:

- Which minutes are in a customer's hours or an agent's shift, given the time zone, the week and the
  hour that the shift starts.
- Who speaks what, how long each kind of promise is, and one-line helpers such as `Hub.is_open_to`.
- How strongly Promise running down, Longest wait and Closest to done speak for a ticket, and just how
  much an earlier bedtime adds.

**Checked as it runs,** wherever it isn't proved: that no number overflows, that no ticket opens before
the week does, that writing and replying take at least a minute, and that a saved place has values in
range and a possible rota. A saved place that fails gives the first week.

**Only tested:**

- That the hub as a whole agrees with a plain model that goes a minute at a time, under generated
  orders and rotas. That also checks the stretches that a ticket's sheet draws as counted, and how much
  of them was while the hub was closed.
- That weeks on the standard rota play out as they did before shifts could be planned. The tests keep
  checksums of twelve, and 3,600 were compared once.
- That a week in which nothing is put off plays out as it did before a ticket could be. The tests keep
  checksums of two more, with pins and handovers, and 1,000 such weeks on two rotas were compared once.
- Night hours, the moves that using a plan would lose, and that the page keeps the rota through a redo,
  a new week and a reload.
- That scrolling changes nothing, and that a shift follows a drag. Touch is only tried as Chromium
  emulates it.
- That agents who are free at once share out the queue as well as they could: a ticket is only left
  waiting if they can't cover it along with those ahead of it.
- That an answer begun too late in a shift takes as long as was estimated, when nothing else is waiting.
- That the customers who are drawn keep their city's time and their own pace, and that every week ends.
- The division that gives the average days, the comparisons, each tab's saved place, and all that the
  page draws. Many page tests read figures from sample week 47, but no rule above rests on those alone.
- Awake first beats Oldest first in the weeks that the tests play, which isn't a guarantee. On the
  standard rota, it breaks more promises in 13 of busy weeks 1 to 1,000, though it's quicker in all.

## How the details are settled

- **A promise** is 4, 8 or 16 working hours for the whole conversation, not for each answer. Using its
  last minute keeps it. On the standard rota, about eleven in a busy week run out in hours when the hub
  is closed. A ticket's sheet says how much of its clock was counted in such hours.
- **A rota** starts each agent on a whole hour that ends their shift by midnight. A shift's length, its
  days and the agent's language never change. A day's shifts must overlap or meet, so a plan with a gap
  can't be used, and has no results. The standard rota opens the hub from 06:00 to 23:00 every day.
- **The hub is open** just when somebody is on shift, so weekdays and the weekend may differ. Where one
  day's last shift ends at midnight and the next day's first begins then, it doesn't close, and drafts
  are handed over as at any shift's end. All that follows goes by the rota in use, and so do the presets
  in Compare and the results' "with Oldest first". Customers and their clocks' hours don't depend on it.
- **Scrolling changes nothing.** On a shift, a priority or the time bar, a finger that sets off more up or
  down than sideways only scrolls. One that goes sideways drags, and a tap counts once it's lifted.
- **A shift's bar** moves by the distance that it's dragged, to the nearest whole hour, wherever it's held.
  It stops at the ends of the day. Pressing the bar leaves it, and pressing its row elsewhere brings its
  middle there. The other sliders' thumbs do the same.
- **A tab is used** when the lead presses, types or changes something in it. Opening, reloading or
  scrolling it doesn't count, and nor does time passing. A new tab starts where the one that was used last
  has got to, even if it has played on since.
- **A city's usual hours** are drawn as working 09:00–17:00 and awake 07:30–22:00, on a working day. Each
  customer's own differ by up to an hour.
- **A plan's results** are for this week's customers, under the present priorities and no other moves,
  and so are the standard rota's beside them. Night hours are the team's hours in a week between 22:00
  and 07:00. A broken promise counts in the Lisbon hour of the deadline that was missed, on whichever day.
- **Using a plan** runs the week again from Monday 00:00. You take over at 11:00 with the present
  priorities and no other moves, and the tab says beforehand how many moves would be lost. That's all of
  them. Priorities that are set at Monday 11:00, whether carried over or chosen, are those that the week
  starts with, and never count. The rota stays through a rewind, a redo, a new week and a reload, but a
  plan that hasn't been used isn't saved. A place that was saved before there were rotas opens on the
  standard one, and one whose rota is impossible gives the first week.
- **About to break** means that a promise isn't broken, and that the hub's open time before its deadline,
  less the time to write the answer that's owed and all of the topic's later answers, is within the
  warning. The lead sets that from 30 minutes to 4 hours. So a promise that runs out overnight is urgent
  the evening before. Later answers count at a fluent agent's pace, whatever the language.
- **The warning has a limit.** It counts all of the hub's open time before the deadline, even what falls
  in the customer's hours off. So a ticket with a few minutes left on its clock, due tomorrow, may go by
  its score, though the clock has no room for its later answers. If its clock has fewer minutes left than
  its answers take, counted as for the warning, its sheet gives both figures and says that the promise may
  break. Otherwise the sheet says that it has time to spare.
- **The time to write** an answer assumes that it's begun now. If everyone who may start on it goes home
  first, it assumes that a colleague carries on at once, by translation if need be.
- **The order** is about to break (soonest deadline first), pinned, already broken, the rest, and then
  put off. Within the last four bands, and between equal deadlines, the lead's weights decide, and then
  the longest wait. The lead's other weights may outvote a likely exchange today, since setting them is
  the lead's job.
- **A promise that can no longer be met** still goes first, and a broken one keeps its band. A customer
  whom we've failed shouldn't also go to the back, unless the lead puts their ticket off.
- **Putting off** is for a ticket that's waiting for an agent while its customer is asleep, and only the
  lead does it. It takes off a pin, and sends the ticket to the back even if its promise is broken. A
  free agent with nothing else to answer still takes it, and it can be handed over like any other. It
  ends on the minute that the customer wakes, when an agent starts on it, or when the lead brings it
  back or pins it, and doesn't return with the next night or a draft that's set down. Putting off and
  bringing back are moves, like a pin. One that's refused changes nothing, not even a pin.
- **A ticket that's put off and about to break** still goes first, by its deadline, since no move of the
  lead's outranks a promise that's about to break. It stays put off, and its row has both marks, so it
  goes to the back if a shorter warning means that it can wait.
- **When several agents are free,** the first ticket that any of them may answer goes to whoever's own
  language comes up latest in the queue, and then to one who can finish it before going home. Ties go
  by the order of the team.
- **Another exchange today** is a reply that comes before the customer's bedtime and before the hub
  next closes. The ranking knows a customer's usual pace and a topic's length, but not how long a
  reply will really take. Customers reply whenever they're awake, weekends included. One who's asleep
  has no chance until they wake, however soon that is. A chance is rounded up, but only reads 100% when
  it's certain.
- **Translation** takes twice as long. While a fluent agent is on shift, a ticket waits for them, even
  if it's about to break and others are free.
- **A handover** happens when a shift ends or the lead asks. The draft keeps its progress, and the next
  agent spends up to four minutes reading in, or eight by translation. The lead can't take an agent off
  a ticket that's about to break by handing them another.
- **A draft that's about to break** may only be handed to an agent who would finish it by its deadline
  and within their shift, counting reading in and translation. The very last minute of either is in
  time. That holds even if its present writer will be late too. Any other agent's button says "Would
  miss the deadline" if they'd finish after it, and otherwise "Goes home before it’s done". The other
  reasons for refusing come first. The rule looks only at the answer that's being written, so a handover
  may still use up time that later answers need. It doesn't apply to a waiting ticket, to a draft that's
  broken or isn't about to break, or to the end of a shift.
- **Days to resolution** run from the first message to the final thanks, by the calendar. The forecast
  is exact, since it's the same simulation played on.
- **The week** is in January, with no clock changes or holidays. Tickets arrive from Monday to Friday,
  and you take over on Monday at 11:00. Messages are shown in English.

## The code

site/src/rules/ has the rules, with no vars or views. Read hours, shifts, rota, promise, ticket, ranking
and hub in that order. model.tests there is the plain model, which must never share code with them.
site/src/session.stet has the page's state, and site/src/views/ draws it. Every slider is a
`Slider` from there, since a bare range input takes a scroll for a choice.

The page uses Stet's look, data_table, dialog, tabs, toasts, tooltips, shortcuts, avatar and icons. It
leaves these parts:

- extra/data_table for the queue, which is a ranked list. Sorting it by a column would hide its order.
- extra/sortable, since dragging a ticket to any place could break the first rule of the queue, and
  the priorities are weights and not an order. Shifts move in time, and not in an order either.
- widgets/menus and widgets/range_slider, since plain selects and sliders with one thumb are enough. A
  shift's length is fixed, so it's one wide thumb and not two.
- extra/gestures for the sliders, since it takes every finger, and here those that go up or down must scroll.
- extra/data_table for the shifts and the promises by the hour, which are drawings on one time scale.
