# Answering While They're Awake

You lead a support desk in Lisbon that answers written questions from nine cities. Most take a few
exchanges, so an answer that misses a customer's evening can add a whole day. This page simulates a
week of that in the browser, with no server. It's written in Stet, whose pages are experimental.

    stet run --watch    # serves it at http://127.0.0.1:8080, with Node 22.15 or later
    stet test           # runs the tests, a few of them in Chromium
    stet prove          # proves the claims
    stet release        # writes the site to site/dist

## Using it

- **Set your priorities** with a preset or the sliders. The queue reorders at once, and the week's
  broken promises and real days to resolution are worked out again.
- **Play** the week, or drag the time bar either way. A move that you make after going back replaces
  your later ones.
- **Open a ticket** to read it, see which minutes its clock counted and why it stands where it does,
  and pin it or hand it to an agent.
- **Compare** plays the same customers under each preset, and shows the tickets and cities where
  timing mattered most. **All tickets** lists those opened so far.
- **New week** brings other customers. The browser remembers your place. Tabs don't follow each
  other, and a reload picks up from the one that was used last.

## The rules that it keeps

**Proved,** for every call that returns:

- A ticket's clock reads exactly the number of its customer's working minutes in which the hub owed an
  answer. It can only run while the ticket is queued or being answered.
- Nothing that the lead does changes a clock, and no handover, message or change of shift makes one
  jump.
- A deadline is the last moment at which an answer keeps the promise.
- The queue has every waiting ticket and no other. Those that are about to break their promise come
  before all the rest, whatever the weights and pins.
- No agent starts on a ticket that can wait while one that they may answer is about to break, even if
  the lead hands it to them.
- A waiting ticket whose promise would break within the warning time counts as about to break.
- Nobody starts an answer outside their shift, or starts translating while someone fluent is on shift.
  Whenever the hub is open, someone may answer each language.

**Only tested:**

- Which minutes are a customer's working ones, given their time zone and week. The clock's proof and
  its code share that definition.
- The exact moment at which a ticket becomes about to break, and the order of the rest of the queue.
- The chance of another exchange today, which is compared with trying every possible reply time.
- That free agents pick up work, that nobody writes two answers at once, and that every week ends.
- That a replayed week is the one that you saw, the results and the comparisons, and all that the page
  draws. Awake first beats Oldest first in the weeks that were tested, which isn't a guarantee.

## What the brief left open

- **A promise** is 4, 8 or 16 working hours for the whole conversation, not for each answer. Using its
  last minute keeps it. A few can't be kept, as they start and run out while the hub is closed.
- **About to break** means that the hub's open time before the deadline, less the time to write the
  answer, is within the warning. The lead sets that from 30 minutes to 4 hours. So a promise that runs
  out overnight is urgent the evening before.
- **The order** is about to break (soonest deadline first), pinned, already broken, and then the rest.
  Within the last three, the lead's weights decide.
- **Another exchange today** is a reply that comes before the customer's bedtime and before the hub
  closes at 23:00. The ranking knows a customer's usual pace and a topic's length, but not how long a
  reply will really take. Customers reply whenever they're awake, weekends included.
- **Translation** takes twice as long. While a fluent agent is on shift, a ticket waits for them, even
  if it's about to break and others are free.
- **A handover** happens when a shift ends or the lead asks. The draft keeps its progress, and the next
  agent spends up to four minutes reading in, or eight by translation. The lead can't take an agent off
  a ticket that's about to break by handing them another.
- **Days to resolution** run from the first message to the final thanks, by the calendar. The forecast
  is exact, since it's the same simulation played on.
- **The week** is in January, with no clock changes or holidays. Tickets arrive from Monday to Friday,
  and you take over on Monday at 11:00. Messages are shown in English.

## The code

site/src/rules/ has the rules, with no vars or views. Read hours, promise, ticket, ranking and hub in
that order. site/src/session.stet has the page's state, and site/src/views/ draws it.

The page uses Stet's look, data_table, dialog, tabs, toasts, tooltips, shortcuts, avatar and icons. It
leaves these parts:

- extra/data_table for the queue, which is a ranked list. Sorting it by a column would hide its order.
- extra/sortable, since dragging a ticket to any place could break the first rule of the queue, and
  the priorities are weights and not an order.
- widgets/menus and widgets/range_slider, since plain selects and sliders with one thumb are enough.
