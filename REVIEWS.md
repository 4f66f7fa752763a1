# Reviews

## 8 January 2027, after "Start over without losing her farm figures"

One small bug was found. No option was wrongly struck or left open, no total was wrong, and nothing that was saved was lost.

### Bug: a refused move of a paddock is announced as made

- **Input.** From the example, pick 26 cows, which strikes "Spring Bank 7th in the round". Focus the handle "Move Spring Bank", and press Space, Down four times, and Space.
- **Right answer.** Spring Bank stays 3rd, and a screen reader is told that the move is blocked. SPEC.md says that selecting a struck option explains it. Pressing that option's own button does: the focus goes to the explanation, and Escape closes it.
- **What it did.** Spring Bank stays 3rd, but the text for screen readers says "Dropped Spring Bank, 7 of 8 in Paddocks, in grazing order." The explanation is drawn, but the focus stays on the handle, and Escape doesn't close it. So someone who can't see the grid is told an order that her plan doesn't have. Dragging with a mouse gives the same announcement. This was read from the page's live region, and not heard in a screen reader.

### For the owner to decide

README.md names or implies each of these gaps. Each was tried, and could cost her something.

1. **Should "Start over" still give her a plan when none is found from the example's?** It's refused on more ordinary farms than README.md's 15 kg suggests.
   - Pick, in this order, 16 days of rest, 6 days in Top Moor, 5 in Mill Close, 8 in River Flat, and 4 strips and 8 days in Home Field. Give Long Meadow, Oak Piece, Far Ley and Mill Close water until 14 Sep. Her 22 cows and 12 heifers work, but "Use the example plan" is disabled.
   - If she enters those water dates first, she can't keep them: "No working plan was found for these figures, even with one cow."
   - Starting over was refused on 310 of 325 generated farms that had a working plan, just two paddocks with water all season, and the others dry by mid-September. It was refused on none of 909 more varied ones.
2. **Should a fresh start be able to shrink her herd so far?** Pick 7 cows and 1 heifer, and enter 250 in "On 1 May". Her plan works, but starting over offers only "Carry 1 cow instead of 22", beside the example's 12 heifers. It does say that the farm may carry more. You accepted this for new figures, before "Start over" used the same list.
3. **Should "Fill in the made-up figures" ask before it replaces unsaved typing?** It's beside Cancel, and Ctrl+Z doesn't bring the typing back. If she then uses those figures and reloads, her own are gone for good, since the diary's download has none of them.

### What was tried

All of it was on the built page, in Chromium.

- **The rules, including the proved ones,** against a separate day-by-day model, on 397 generated farms and plans. That compared every option, the six totals and the diary's feedings. For 1,588 struck options it also compared the fault's date and paddock, and whether a fix exists, and each first offer was accepted and undone.
- **Starting over,** and undoing it, on each of those farms. Also twice running, with a save cut short, with storage full, and while another tab changed the figures.
- **Doing things twice.** A double click on a dialog's or an offer's button doesn't reach the grid beneath it. Nor does a double tap on "Use the example plan", though two taps 0.4 seconds apart count as two.
- **The sheet,** with blank, mistyped and oddly spelled figures, such as "5,5", "1,400" and "1e3", the made-up figures over them, and Ctrl+Z behind a dialog.
- **The rest:** dragging rows, sorting and downloading the diary, a stranded herd, and the largest farm and herd. The slowest step that was timed took about 0.2 seconds.

## 8 January 2027, a second look at the same code

Two bugs were found that change something she didn't mean to change, and one small one. All three are in how the page takes a touch, a click or a key. Nothing was worked out wrongly. The bug and the questions above are still open.

### Bug 1: scrolling Farm figures on a phone changes a water date

- **Input.** On a touch screen of 390 by 844, open Farm figures from the example, and set "Cow and calf" to 14. Scroll until Top Moor is in the middle. Scroll on by a swipe of 400 pixels straight up, which starts on Top Moor's water slider, 230 pixels from the left of the screen. Press "Use these figures".
- **Right answer.** Only the appetite changes, and Top Moor has water until 10 Jul. SPEC.md says that nothing she has chosen changes without her accepting it, and that the herd has a watered place on every day.
- **What it did.** The swipe set Top Moor to "Until 10 Sep", and scrolled that row out of sight. The sheet said "Your plan works with these figures", and saved the date. The plan then sends the herd to Top Moor on 18 Jul and 20 Aug, when it's really dry. The same swipe on Home Field's slider, at the middle of the screen, took its water from all season to 17 Aug, and she was asked to shorten her rest.

She has to scroll past eight of these sliders, and each is about two thirds of the screen's width. This was seen with Chromium's emulated touch, and not on a real phone.

### Bug 2: "Make both changes" moves under a pointer that's on "Suggest another"

- **Input.** In a window of 1366 by 768, select 28 cows from the example. Click the middle of "Suggest another" twice. The link jumps up, so follow it, and click twice more without moving the mouse.
- **Right answer.** She sees offer 5 of 6, and her plan is unchanged. She has only been looking through the offers, and SPEC.md says that nothing changes without her accepting it.
- **What it did.** The third click moved the link down by 21 pixels, and left "Make both changes" under the pointer. The fourth saved 28 cows and 3 strips in Mill Close, and closed the explanation. It did so with 1 second between clicks, and with 3. Undo takes it back, if she notices.

Of the example's 58 struck options with several offers, one of the two buttons takes the link's place for 12 at that size, 15 at 1280 by 720, 6 at 1024 by 768 and 2 at 820 by 1180. It didn't at 1920 by 1080, or at 390 by 844.

### Bug 3, a small one: Escape doesn't close an explanation that's asked for twice

- **Input.** From the example, click 28 cows, click it again half a second later, and press Escape.
- **Right answer.** The explanation closes, as it does after one click.
- **What it did.** It stayed open, with the focus on "28 cows".

### For the owner to decide

1. **Should a list of changes go no further than it must?** README.md says that how far each change goes is only tested, and it can cost her cattle. From the example, give Long Meadow and Mill Close water until 31 Aug, and Oak Piece until 14 Sep. She's asked for 75% hay, 10 heifers, 16 days of rest and 8 days in Home Field. But 6 days there works too, and then she can keep all 12 heifers. A change went too far in 11 of 3,373 lists of several changes near the example, and in 3 of 90 on generated farms.
2. **Should the page print its whole diary?** In Chromium's print layout the example's diary stops at 25 May, after 11 of its 71 jobs, and nothing says that there are more. README.md promises only the download.
3. **Should she be able to type a water date?** On a laptop the slider has fewer pixels than dates. At 1366 wide, dragging it can't reach 18 May, 12 Jun, 6 Jul, 31 Jul, 24 Aug or 18 Sep. The arrow keys can.

### What was tried

All of it was on the built page, in Chromium.

- **What's drawn and said,** against a separate model, on 251 generated farms and plans. That compared 17,350 stays on the calendar with their tips, each cut's bales, every day of the feed chart, and the map on 2,875 days. They all agreed.
- **Every offer, and not just the first,** for up to five struck options on each farm. Carrying out the words of each of those 5,889 offers gave a season that works, and no number in them went further than it had to.
- **New figures,** 502 times on those farms. What was saved was always just her figures and the listed changes, "may carry more" came exactly when the herd was lowered, and Undo restored both.
- **Typed figures in five locales,** with decimal commas, thousands marks and Arabic digits. Each was read rightly or refused, though "5.50" hectares is among those refused.
- **The rest:** swipes over the grid and the calendar, a double tap as an explanation opens beneath it, Escape repeated or held over unsaved typing, storage turned off, a sorted diary as the plan changes, a phone on its side, and the largest farm's totals from 320 to 1366 wide. Only at 320 was any of the summary cut short.
