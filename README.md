# Grazing Round Setup

This page helps a cattle farmer plan her summer's grazing before she moves any fence. Her herd, the order of her paddocks, her hay and the grass's rest all limit one another. Shut one paddock up for hay, and the herd comes back sooner to all the others.

She makes her choices in a grid, beside a calendar of the grass growing back. Any option that wouldn't get the herd from 1 May to 30 September is struck through, and the page can say why. It opens on a made-up farm of eight paddocks, with a plan that works.

## Start it

You need Stet, and Node 22.15 or later. Run this, and open the address that it prints:

    stet run --watch

The page has no server, and keeps your plan in the browser. Stet's pages are experimental, and this one has only been tried in Chromium.

## Plan a summer

The example has 22 cows and 12 heifers. Say that you'd like 27 cows.

1. In the row "Cows with calves", 27 is struck through. Select it anyway.
2. The page explains: "On 29 Sep the herd would reach strip 1 of Mill Close and find 973 kg to eat, when it needs 1,002 kg." It offers one change that would free the option, "Carry 11 heifers instead of 12".
3. You'd rather keep the heifers, so press "Suggest another". The offer is now "Allow 25% hay instead of 0%".
4. Press "Make both changes". You have 27 cows, and the totals show 1 bale fed and 54 left for winter.
5. Scroll down to "Diary of moves". Its last job, on 29 Sep, is "Feed 1 bale in Mill Close, strip 1 of 2". Press "Download" to keep a copy.

To plan your own farm, put its growth, appetites, areas and water dates into "Farm figures". If you get in a tangle, press Undo or "Start over".

## What is proved, and what is only tested

Stet's prover has shown that these hold for every farm and every plan.

- **The herd has exactly one watered place** on each of the 153 days, in any plan that you've accepted.
- **The round is the one that you planned.** The herd follows your order, days and strips, and passes a paddock by exactly when it would be dry or shut up. It has nowhere to go only when a turn is over and all eight would be passed by.
- **A season works exactly when it meets the [five conditions](#when-a-season-works) below.** Even in a preview, cattle are never in a standing crop or on unrested stubble.
- **An option is blocked exactly when the season fails with it.** That depends only on your present figures and plan. Two accepted choices for different settings give the same plan in either order, unless both move a paddock.
- **Grass is counted once.** The herd finds just what was last left on a strip and what has grown since, up to a limit, and it leaves what it doesn't need. It never grazes more from a strip than stood there on 1 May and has grown since.
- **No bale is fed twice, or before it's in the barn.** Each cut comes in once, and each stay gets the bales that the rules below give it. What's left is the bales carried over and made, less those fed.
- **The fault that's explained is real.** Unless it's a paddock with more strips than days, no stay goes wrong before it, and a stay's faults are taken in the order given below.
- **A struck option says what blocks it.** The choices named as in the way include the one that the offer would change, and never the one that you're changing.
- **Every offer frees the option that you wanted,** and there's an offer for every other setting that could free it.
- **A choice changes only its own setting.** A refused one changes nothing, and an accepted offer makes just its two changes. When a paddock moves, the rest keep their order.
- **New figures leave your plan alone if it still works,** and otherwise make just the listed changes. You're asked for one change whenever one would do, and of several, none can be left out.
- **Changes are always found** if your plan would work with one cow and no heifers, either with your own hay settings or with 100% hay and no winter weeks.
- **Starting over never changes a farm figure.** You get the example's plan if that works, and otherwise that plan with just the listed changes. Those are always found if one change would do, or if one cow, no heifers and 100% hay would.
- **Working all this out always finishes, and never crashes.** That covers a season, the blocked options, the offers, the changes for new figures and a fresh start.

The rest is only tested, and the proofs rest on the first two of these.

- **How many bales a cut gives** is tested, as is that grazed grass isn't counted again as hay. If that number were wrong, a plan that feeds hay or keeps it for winter could be wrongly passed or struck.
- **The page itself** is tested. That means reading what you type, striking options in the grid, the wording, the totals, the calendar, the map, the diary, scrolling, printing, announcements, saving and Undo.
- **The page acts only when you ask.** Tests check that it shows a whole list of changes above its button, saves what it listed, and doesn't save over another tab's change.
- **The advice** is tested: which other choices are named, that each reason is true, which offer comes first, and that an offer goes no further than it must. How far a listed change goes is tested on just a few farms, along with when you're told that the farm may carry more.

The proofs show that the page keeps to its grass model, and not that real grass does. Tests compare that model and its bales with figures worked by hand, and with a separate model that goes day by day. It hasn't been checked against a real farm.

The tests haven't met a real phone, screen reader or printer. They use Chromium's emulated touch, read the page's live regions, and don't split a printout into sheets. They pick a water date with real keys, but can't click or tap inside the browser's own list, so there they set it by name.

## The rules

### When a season works

Your plan is everything in the grid, and your figures are everything in "Farm figures". A paddock's turn is divided among its strips, and the herd's days on one strip are a stay. A season works when:

1. The herd has a watered place on every day.
2. No paddock has more strips than days, even one that's never grazed, since a strip needs a whole day.
3. Every strip gets its rest.
4. Every stay has enough to eat, with no more than your share of hay.
5. After 30 September, the barn holds the herd's daily appetite for your weeks of winter, rounded up once to whole bales.

With 0% hay and 0 weeks of winter, the barn plays no part.

### The grid

- You choose the herd, its rest period, the hay in its diet and its weeks of winter hay, and each paddock's place, strips, days and hay.
- The herd is any number of cows from 1 to 40, and of heifers from 0 to 39.
- "Hay in the diet" is your share of hay, which is up to 0, 25, 50, 75 or 100%. "Winter hay" is 0 to 24 weeks, in twos.
- An option is judged with your other choices as they stand. One that would work only after some other change is struck, and that change is what's offered.
- A paddock's place is just its order among the rest, and moving one renumbers those that it passes. So Top Moor 1st and then Far Ley 2nd leaves Far Ley 2nd, and the reverse leaves it 3rd.
- You can also move a row by its handle, by dragging or with Space and the arrow keys. A screen reader is told when a move is blocked, and the new order whenever it changes.

### The round and the grass

- A paddock that would be dry or shut up on any day of its turn is passed by. Only the end of the season cuts a turn short.
- Rest is counted for each strip, from the day that the herd leaves it or it's mown. A strip has the same part of the paddock as it has of the days.
- A hay paddock stays shut until its stubble has rested.
- A small change can add or drop a whole turn, and shift the rest onto worse dates. So even a shorter rest, or giving up a cut, can be struck. With July hay from Oak Piece, 18 days of rest is struck though 22 works.
- The grass model is a simple one, which the foot of the page spells out. Its trampling losses and hay dates are fixed.

### Hay and the barn

- The herd eats the grass first. If a stay's grass falls short, it's grazed bare and hay makes up the rest. The shortfall has to be at most your share of that stay's need, compared exactly.
- A shortfall is rounded up to whole bales, which all leave the barn on the stay's first day. What's left of a bale is lost.
- A bale is 250 kg of dry matter, and none is lost in mowing or storage.
- The barn starts with the bales carried over. A cut reaches it five days after mowing, on 15 June or 25 July, and can be fed that day.
- Hay changes no dates, and never excuses unrested grass or a lack of water.
- "Least grass to spare" counts only grass, so it's below zero in a plan that feeds hay.

### Previews

- Point at an option, or reach it with the arrow keys, to preview it on the calendar. Point at an offer's button, or Tab to it, to preview both changes.
- On the calendar, taller green is more grass, and it darkens once it has rested. A round bale marks a stay that gets hay, and every bad stay is marked too.
- In the preview of a plan that fails, a stay that your share or the barn can't cover gets no hay at all. Those bales are still there for later stays, and for the totals.

### Explanations and offers

- Selecting a struck option shows what would go wrong, which of your choices are in its way, and one change that would free it, if there is one. The explanation takes the focus, and Escape closes it.
- It's about the first thing that goes wrong, though an offer mends them all. More strips than days comes first, then the stays in order, and winter last. Within a stay it looks at rest, then your share, then the barn.
- A note about water may follow a sentence about rest or grass, but not one about the barn.
- No button moves from one offer to the next, so looking through them never changes your plan.
- In offers and in lists of changes, allowing more hay comes after selling one or two heifers, and before any other change. It's the least share that works.
- Each week less of winter hay counts like one cow fewer. When offers tie, two cows fewer comes just before two weeks less, and both come before six heifers fewer.

### Farm figures

- The sheet has the growth, appetites, areas and water dates, and from 0 to 999 bales carried over.
- Grass is counted above the stubble. Appetites are in whole kilograms, and the sheet says to round them up.
- A paddock's water is picked from a list of "Never", every last day of water, and "All season".
- While a figure is blank or mistyped, the sheet says what it needs and gives no verdict, and the calendar shows your earlier figures.
- New figures that break your plan stay a draft until you accept the listed changes with them. If no working plan is found, you can preview them but not keep them.
- "Fill in the made-up figures" fills every field as if you had typed it, even a blank or mistyped one. It doesn't ask first, and its figures are a draft like any other.

### Starting over

- "Start over" asks first, and then puts back the example's plan. It keeps all your figures, including the bales carried over.
- If the example's plan doesn't work with your figures, it says why, and lists the changes that would come with it. "Use the example plan" accepts those too.
- If no changes are found, it says so and disables that button, and you keep your plan. That can happen though your own plan works.
- One Undo brings back exactly the plan that you had, even if it was the example's already.

### The list of changes

New figures and "Start over" use the same search, and you get one list. It's a single change if one will do. Otherwise it's the gentlest of a few lists in which your share of hay, your herd and your winter weeks give way first. If it lowers your cows or heifers, and only then, the page says that other turns, strips or hay may carry more.

The search tries every single change, and goes down to one cow, no heifers, 100% hay and no winter weeks before it gives up. But it tries only some combinations, so it has three limits. Each case here starts from the example.

- **It may miss a plan,** even one that carries your whole herd. It finds none if Long Meadow, Oak Piece, Far Ley and Mill Close are dry from 15 Sep. Yet all 22 cows and 12 heifers fit, with 16 days of rest, 6 days in Top Moor, 5 in Mill Close, 8 in River Flat, and 4 strips and 8 days in Home Field.
- **It may leave you 1 cow.** With 250 kg on 1 May you're offered 1 cow beside your 12 heifers, though 7 cows and 1 heifer work too.
- **It may go further than it must.** If Long Meadow and Mill Close have water until 31 Aug, and Oak Piece until 14 Sep, its list has 10 heifers and 8 days in Home Field. With 6 days there, you could keep all 12.

### The map, the diary and printing

- The map plays the season through, and gives each day's rest, grass and bales under its slider.
- The diary lists every move, cut, stacking and feeding. A phone shows just its dates and jobs, and the download has the rest and spare grass too.
- Printing gives the plan that you have, with the whole diary in four columns, on as many pages as it takes. It leaves out any preview, explanation or dialog, including Farm figures.

### Scrolling and touch

- Scrolling, by the wheel or by a swipe, changes neither your plan nor your figures. A swipe on the map's slider may change the day that's shown.
- A finger on a row's handle doesn't scroll, but drags that row at once.

### Saving, Undo and other tabs

- The plan is kept in the browser alone, and the diary's download is your copy. Clearing the browser's data loses the plan, and a crash can lose the last minute's changes.
- A saved plan is checked each time that it's loaded. If it was saved without a share of hay, winter weeks or bales carried over, those are 0, as they are in the example.
- Each change can be undone until you reload, or until another tab changes the plan.
- A tab that has missed another's change catches up and says so, in place of saving.
- An open sheet takes up another tab's figures, apart from those that you've changed in it. The browser asks before a reload would lose those.

## The code

The code is in site/src. Check a change with `stet test`, and then `stet prove`.

| Part | Files |
|-|-|
| The rules, each of which builds on those before it | `dates`, `farm`, `choices`, `plan`, `round`, `grass`, `barn`, `season`, `setup`, `fixes` |
| The list of changes | `refit` has the promises, `search` the stages, `retreats` the guesses, and `changes` makes a list's changes |
| What the claims judge the rules by, which never runs | `hay`, `turns`, `ledger`, `once`, `stock` |
| What's said and drawn, as plain functions | `explain`, `words`, `entries`, `timeline`, `totals`, `diary`, `sketch` |
| The page's state | `planner` keeps the accepted farm and plan, `explanation` the struck option and its offers, `draft` the sheet's figures, `preview` the season on show, and `playhead` the map's day |
| The views | `app`, and the files that end in `_view` |

Only the last two rows have vars, and no state imports a view. The sheet's view holds its fields' entries and passes their figures to `draft`, since a field can only be tied to a var of its own file. A file's tests are beside it or at its foot, and the page's tests share `helpers.tests`.

The files that judge the rules give the hay dates, a bale's weight, the months and the trampling losses again on purpose. A change to the model has to be made there too, and in the slow models in the tests.

A saved plan has to work, so `stet check` treats an edit to its types, or to the code behind `works`, as a change to saved data. See `stet doc old-bytes`.

The page uses Stet's look, icons, sortable list, data table, dialogs, toasts, tooltips, shortcuts, list keys and undo. It leaves such parts out in three places.

- The grid isn't a data table, because its rows are dragged, and extra/sortable doesn't suit a `<table>`.
- An explanation isn't a dialog, a popover or a toast, because it has to stay open beside the grid and the calendar that it points at.
- A water date is the browser's own `<select>`. A combobox is for picking by typing, and would bring up a phone's keyboard.
