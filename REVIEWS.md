# Reviews

## 8 January 2027, after "Start over without losing her farm figures"

One small bug was found. No option was wrongly struck or left open, no total was wrong, and nothing that was saved was lost.

### Bug: a refused move of a paddock is announced as made

- **Input.** From the example, pick 26 cows, which strikes "Spring Bank 7th in the round". Focus the handle "Move Spring Bank", and press Space, Down four times, and Space.
- **Right answer.** Spring Bank stays 3rd, and a screen reader is told that the move is blocked. SPEC.md says that selecting a struck option explains it. Pressing that option's own button does: the focus goes to the explanation, and Escape closes it.
- **What it did.** Spring Bank stays 3rd, but the text for screen readers says "Dropped Spring Bank, 7 of 8 in Paddocks, in grazing order." The explanation is drawn, but the focus stays on the handle, and Escape doesn't close it. So someone who can't see the grid is told an order that her plan doesn't have. Dragging with a mouse gives the same announcement. This was read from the page's live region, and not heard in a screen reader.

### For the owner to decide

README.md names or implies each of these gaps. Each was tried, and could cost her something.

1. **Should "Start over" still give her a plan when none is found from the example's?** It's refused on more ordinary farms than README.md's 15 kg suggests.
   - Pick, in this order, 16 days of rest, 6 days in Top Moor, 5 in Mill Close, 8 in River Flat, and 4 strips and 8 days in Home Field. Give Long Meadow, Oak Piece, Far Ley and Mill Close water until 14 Sep. Her 22 cows and 12 heifers work, but "Use the example plan" is disabled.
   - If she enters those water dates first, she can't keep them: "No working plan was found for these figures, even with one cow."
   - Starting over was refused on 310 of 325 generated farms that had a working plan, just two paddocks with water all season, and the others dry by mid-September. It was refused on none of 909 more varied ones.
2. **Should a fresh start be able to shrink her herd so far?** Pick 7 cows and 1 heifer, and enter 250 in "On 1 May". Her plan works, but starting over offers only "Carry 1 cow instead of 22", beside the example's 12 heifers. It does say that the farm may carry more. You accepted this for new figures, before "Start over" used the same list.
3. **Should "Fill in the made-up figures" ask before it replaces unsaved typing?** It's beside Cancel, and Ctrl+Z doesn't bring the typing back. If she then uses those figures and reloads, her own are gone for good, since the diary's download has none of them.

### What was tried

All of it was on the built page, in Chromium.

- **The rules, including the proved ones,** against a separate day-by-day model, on 397 generated farms and plans. That compared every option, the six totals and the diary's feedings. For 1,588 struck options it also compared the fault's date and paddock, and whether a fix exists, and each first offer was accepted and undone.
- **Starting over,** and undoing it, on each of those farms. Also twice running, with a save cut short, with storage full, and while another tab changed the figures.
- **Doing things twice.** A double click on a dialog's or an offer's button doesn't reach the grid beneath it. Nor does a double tap on "Use the example plan", though two taps 0.4 seconds apart count as two.
- **The sheet,** with blank, mistyped and oddly spelled figures, such as "5,5", "1,400" and "1e3", the made-up figures over them, and Ctrl+Z behind a dialog.
- **The rest:** dragging rows, sorting and downloading the diary, a stranded herd, and the largest farm and herd. The slowest step that was timed took about 0.2 seconds.
