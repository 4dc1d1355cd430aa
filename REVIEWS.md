# Reviews

## 2027-01-09, at 352ec29

One small bug, and nothing wrong in the clocks, the queue or the results. Unless it says otherwise,
each case starts afresh: Busy, on the standard rota, with Awake first.

### Bug

**1. The Shifts tab counts a move that the lead never made.** It's minor, since only the warning is wrong.

- Input: in sample week 47, press "+1 hour", "Redo the week with these", "+1 hour" and "Oldest first",
  and open Shifts.
- Right answer: "Using it loses 1 move of yours." The lead has made one move, and never chose Awake
  first. Without the redo, the very same week (Mon 12:00, 24 broken, 0.88 days) says 1.
- What it did: "Using it loses 2 moves of yours." It does the same after "New week" or "Use this plan".

### For the owner to decide

README.md names the first three as deliberate, but each can cost the lead a promise or surprise them.

1. **A sheet says "time to spare" when the clock has no room left.** In week 50 on Thu at 07:15, Takumi
   Ono's ticket has 16 minutes left on its clock, and 84 minutes of later answers. It's 5th, with no
   mark, and its sheet says "Its promise has time to spare, counting this answer and all later answers".
   It ends broken, at 11h 26m of 4h. Pinned at 07:15, it's kept. In weeks 1 to 59, 94 tickets that looked
   safe in this way went on to break, and a pin would have saved 19.
2. **A handover that's allowed can break a promise that would have been kept,** with no warning on its
   button.
   - A draft: in week 47 on Tue at 20:15, hand Inês's draft for Nora Nguyen to Mateo. It ends at 4h 4m of
     4h, and left alone at 3h 53m.
   - A waiting ticket: in week 55 on Thu at 21:45, hand Felix Vogel's to Inês, who goes home at 22:00. It
     ends at 4h 3m of 4h, and left alone at 3h 45m.
3. **A ticket that's put off stays first while it's about to break.** TICKET.md says that it goes to the
   back, and SPEC.md that a promise about to break comes first. See Agus Santoso in week 47 on Wed at
   23:00. His sheet says why.
4. **Moves that are replaced can't be got back.** "Redo the week with these" drops them all at one press,
   and unlike New week and Shifts, it doesn't say so. After a rewind, even pressing the preset that's
   already chosen drops the later ones, though a notice does say that a new move will.

### Tried, and sound

- 60 whole weeks on random rotas and demands, with 25,623 random moves of every kind. After each move,
  the queue, the clocks and what's put off matched the plain model, and nothing was put off while awake
  or pinned. Each week's replay and forecast matched it as it was played. The longest took 10 days.
- The built page in Chromium: 600 random presses and jumps in time, with reloads; double clicks; keys in
  selects and sheets; two tabs; full storage, which it reports; odd week numbers; a smaller week started
  from each screen; sorting and searching; dragging past the time bar's ends; and a dark phone.
- A swamped week with everyone starting at once. A change or a rewind took about 0.3 s at most.
- Waiting for a fluent agent while others are free. In 400 quiet weeks, no promise broke in such a wait
  that a free agent had time to translate.
- README.md's figures for busy weeks 1 to 1,000. Awake first breaks more promises in 13 and is quicker
  in all, as it says. 11.7 promises a week run out while the hub is closed, where it says about eleven.
