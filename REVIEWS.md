# Reviews

## 2027-01-09, at 352ec29

One small bug, and nothing wrong in the clocks, the queue or the results. Unless it says otherwise,
each case starts afresh: Busy, on the standard rota, with Awake first.

### Bug

**1. The Shifts tab counts a move that the lead never made.** It's minor, since only the warning is wrong.

- Input: in sample week 47, press "+1 hour", "Redo the week with these", "+1 hour" and "Oldest first",
  and open Shifts.
- Right answer: "Using it loses 1 move of yours." The lead has made one move, and never chose Awake
  first. Without the redo, the very same week (Mon 12:00, 24 broken, 0.88 days) says 1.
- What it did: "Using it loses 2 moves of yours." It does the same after "New week" or "Use this plan".

### For the owner to decide

README.md names the first three as deliberate, but each can cost the lead a promise or surprise them.

1. **A sheet says "time to spare" when the clock has no room left.** In week 50 on Thu at 07:15, Takumi
   Ono's ticket has 16 minutes left on its clock, and 84 minutes of later answers. It's 5th, with no
   mark, and its sheet says "Its promise has time to spare, counting this answer and all later answers".
   It ends broken, at 11h 26m of 4h. Pinned at 07:15, it's kept. In weeks 1 to 59, 94 tickets that looked
   safe in this way went on to break, and a pin would have saved 19.
2. **A handover that's allowed can break a promise that would have been kept,** with no warning on its
   button.
   - A draft: in week 47 on Tue at 20:15, hand Inês's draft for Nora Nguyen to Mateo. It ends at 4h 4m of
     4h, and left alone at 3h 53m.
   - A waiting ticket: in week 55 on Thu at 21:45, hand Felix Vogel's to Inês, who goes home at 22:00. It
     ends at 4h 3m of 4h, and left alone at 3h 45m.
3. **A ticket that's put off stays first while it's about to break.** TICKET.md says that it goes to the
   back, and SPEC.md that a promise about to break comes first. See Agus Santoso in week 47 on Wed at
   23:00. His sheet says why.
4. **Moves that are replaced can't be got back.** "Redo the week with these" drops them all at one press,
   and unlike New week and Shifts, it doesn't say so. After a rewind, even pressing the preset that's
   already chosen drops the later ones, though a notice does say that a new move will.

### Tried, and sound

- 60 whole weeks on random rotas and demands, with 25,623 random moves of every kind. After each move,
  the queue, the clocks and what's put off matched the plain model, and nothing was put off while awake
  or pinned. Each week's replay and forecast matched it as it was played. The longest took 10 days.
- The built page in Chromium: 600 random presses and jumps in time, with reloads; double clicks; keys in
  selects and sheets; two tabs; full storage, which it reports; odd week numbers; a smaller week started
  from each screen; sorting and searching; dragging past the time bar's ends; and a dark phone.
- A swamped week with everyone starting at once. A change or a rewind took about 0.3 s at most.
- Waiting for a fluent agent while others are free. In 400 quiet weeks, no promise broke in such a wait
  that a free agent had time to translate.
- README.md's figures for busy weeks 1 to 1,000. Awake first breaks more promises in 13 and is quicker
  in all, as it says. 11.7 promises a week run out while the hub is closed, where it says about eleven.

## 2027-01-09, second review, at 040e425

Three bugs, all in how the page is handled, and none in its figures. They were seen in the released page
in Chromium, the only browser tried. Unless it says otherwise, each case starts afresh: sample week 47,
Busy, on the standard rota, with Awake first. The first review's bug hasn't been worked on since.

### Bugs

**1. On a phone, scrolling the page changes the plan.** This was with emulated touch, at 390 by 800.

- Input: open Shifts. Put a finger on the empty part of Haruka's row, at about 19:00, and swipe straight
  up to scroll towards "Use this plan".
- Right answer: the page scrolls, and the plan stays. The lead touched no shift and dragged nothing
  sideways. The rows span the screen's width, on the way down to that button.
- What it did: it scrolled, and also moved Haruka from 06–14 to 15–23. "Use this plan" then gave 33 broken
  promises and 0.92 days, in place of 15 and 0.59.
- The other sliders do so too, as a bare one does in Chromium, and there it can lose moves. Press
  "+1 hour", pin the last ticket, go back an hour, open Fine-tune, and scroll from the left end of Another
  exchange today. Its weight went from 10 to 1, and the pin was gone for good. A scroll that began on the
  time bar jumped from Mon 11:00 to Fri 22:15.

**2. A shift that's dragged by either end goes the wrong way.**

- Input: in Shifts, press the mouse on Jonas's bar (08–16) at 09:00, and drag it one hour to the right.
- Right answer: 09–17. The tab says "Drag a shift", and it was dragged an hour later.
- What it did: 06–14, two hours earlier. Dragged from 15:00 one hour to the left, it went to 10–18. A click
  at 09:00 that slipped two pixels gave 05–13. By touch, a drag from 09:00 to 11:00 gave 07–15. Held at
  its middle, it does follow the pointer.

**3. A hidden tab that was left playing overwrites the week that was used last.**

- Input: press Play, and open the page in a second tab. There, start sample week 48 and pin the last
  ticket. Wait three seconds, close that tab, and open a new one.
- Right answer: week 48 with its pin. README.md says that "a new tab starts from the one that was used
  last", and the first tab hasn't been seen or touched since the second opened. It does give that if the
  first tab isn't playing.
- What it did: it opened week 47 at Mon 12:45, with no sign of week 48 or its moves.

### For the owner to decide

1. **A last answer is "too late for a reply" near closing time, though its reply needs nobody in the
   hub.** That follows README.md's "Another exchange today", but the reply is only the thanks that ends
   the ticket. On Wed at 22:15, Ethan Chen's one-answer ticket is 4th, and reads "Not today", at 14:15 in
   San Francisco. It's answered while he sleeps, and takes 20h 49m. Pinned, it takes 3h 21m, though the
   week then breaks one more promise. In busy weeks 1 to 59, 411 last answers read so when they could
   have been sent before closing and thanked before bedtime. A pin would have saved 127 of them six hours
   or more.
2. **One drag of a slider during Play counts as many moves.** Drag Longest wait from 0 to 10, and Shifts
   says "loses 10 moves". Paused, the same drag counts as 1.

### Tried, and sound

- The sheets of 1,639 tickets, in seven weeks on six rotas, two of them stopped midway. From the printed
  conversations and hours alone, a separate script worked out each clock, deadline, time while closed and
  time to resolve. They all matched, as did the drawn stretches, All tickets, the results, the lead's own
  figures in Compare, the promises by the hour and the night hours.
- Filters and pages of All tickets while time jumps either way, and searches with accents, curly
  apostrophes and markup.
- The time bar by keyboard, at both ends and between its steps. Shortcuts with Ctrl, Alt or Meta held,
  and after the focused button has gone.
- Every screen at 11 widths from 320 to 2,560 pixels, in an 11-day week. None scrolls sideways.
- Playing a swamped week at 4 h/s on each screen. The Console was the slowest, at about 3 h/s.
- A promise that can't be met going first, which the owner has settled. In 200 busy weeks, it took an
  agent ahead of a last answer that could have been in time, and then wasn't, just twice (weeks 78 and 153).
