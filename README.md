# Grazing Round Setup

A page for planning a summer's grazing rotation, where herd size, paddock order, hay and rest limit one another. It opens on a made-up farm of eight paddocks, with a plan that works from 1 May to 30 September.

It's written in Stet, whose pages are experimental. It has no server, and has only been tried in Chromium.

    stet run --watch    # serves the page, and needs Node 22.15 or later
    stet test
    stet prove

## Using it

- **Choose** the herd, its rest period, the hay in its diet and its weeks of winter hay, and each paddock's place, strips, days and hay. The herd is any number of cows from 1 to 40, and of heifers from 0 to 39. A row can also be moved by its handle, by dragging or with Space and the arrow keys. A screen reader is told when a move is blocked, and the new order whenever it changes.
- **Point at an option,** or reach it with the arrow keys, to preview it on the calendar. There, taller green is more grass, and it darkens once it has rested. A round bale marks a stay that gets hay.
- **Select a struck option** to see what would go wrong, which of your choices are in its way, and one change that would free it. "Suggest another" stays where it is from one offer to the next. The explanation takes the focus, and Escape closes it. Point at the offer's button, or Tab to it, to preview both.
- **Farm figures** has the growth, appetites, areas, water dates and bales carried over, to replace with your own. Grass is counted above the stubble. Appetites are in whole kilograms, and the sheet says to round them up. A paddock's water is picked from a list of "Never", every last day of water, and "All season". While a figure is blank or mistyped, the sheet says what it needs and gives no verdict, and the calendar shows your earlier figures.
- **"Fill in the made-up figures",** in that sheet, fills every field as if you had typed them, blank or mistyped ones too. It doesn't ask first. They're a draft like any other, until you use them.
- **"Start over"** asks first, then puts back the example's plan and keeps your farm figures. The plan is everything in the grid, and the figures are everything in Farm figures, bales carried over included. It never changes a figure, and one Undo brings back exactly the plan that you had.
- **The map** plays the season through, and gives each day's rest, grass and bales under its slider. **The diary** lists every move, cut, stacking and feeding, to download. A phone shows just its dates and jobs, and the download has the rest and spare grass too.
- **Printing** gives the plan that you have, with the whole diary in four columns, on as many pages as it takes. It leaves out any preview, explanation or dialog, Farm figures included.

The plan is kept in the browser alone, and the diary's download is your copy. Clearing the browser's data loses the plan, and a crash can lose the last minute's changes. Each change, even "Start over", can be undone until you reload, or until another tab changes the plan. A tab that has missed such a change catches up and says so, in place of saving. An open sheet takes up another tab's figures, apart from those that you've changed in it, and the browser asks before a reload would lose those.

## Hay and the barn

- **Three settings** are 0 in the example, and in a plan that was saved without them. "Hay in the diet" is up to 0, 25, 50, 75 or 100%, and "Winter hay" is 0 to 24 weeks, in twos. "Bales carried over", in Farm figures, is 0 to 999.
- **The herd eats the grass first.** If a stay's grass falls short, it's grazed bare and hay makes up the rest, provided that the shortfall is at most her share of that stay's need, compared exactly. Hay changes no dates, and never excuses unrested grass or a lack of water.
- **A shortfall is rounded up to whole bales** of 250 kg, which all leave the barn on the stay's first day. What's left of a bale is lost.
- **The barn** starts with the bales carried over. A cut reaches it five days after mowing, on 15 June or 25 July, and can be fed that day. No bale is fed twice, or before it's in the barn.
- **After 30 September** the barn must hold the herd's daily appetite for her weeks of winter, rounded up once to whole bales.
- **Within a stay,** an explanation looks at rest, then her share, then the barn. Winter comes last of all.
- **In offers and lists,** allowing more hay, at the least share that works, comes after selling one or two heifers and before any other change. Each week less of winter hay counts like one cow fewer. Figures are never refused if her plan would work with one cow, no heifers, 100% hay and no winter weeks.
- **"Least grass to spare" counts only grass,** so it's below zero in a plan that feeds hay.

## Where the brief was open

- **An option is judged with her other choices as they stand.** One that would work only after some other change is struck, and that change is what's offered.
- **New figures may break her plan.** They then stay a draft until she accepts the listed changes with them.
- **She gets one list of changes.** It's a single change if one will do, and otherwise the gentlest of a few lists in which her share of hay, her herd and her winter weeks give way first. Whenever it lowers her cows or heifers, and only then, the sheet says that other turns, strips or hay may carry more.
- **Figures for which no working plan is found can be previewed, but not kept.** The search tries every single change, and goes down to one cow, no heifers, 100% hay and no winter weeks before it gives up.
- **The example's plan may not work with her figures.** "Start over?" then says why, and lists the changes that the example's plan would come with, which are found as they are for new figures. "Use the example plan" accepts them too. If none are found, it says so, that button is disabled, and she keeps her plan. That can happen though her own plan works, as in "Limits of the search for changes".
- **Starting over is always one step to undo,** even if she had the example's plan already. Otherwise Undo would take back the change before it, which could be her figures.
- **A paddock that would be dry or shut up on any day of its turn is passed by.** Only the end of the season cuts a turn short. A small change can therefore add or drop a whole turn, so that with July hay from Oak Piece, 18 days of rest is struck though 22 works.
- **Rest is counted for each strip,** from the day that the herd leaves it or it's mown. Its share of the paddock is its share of the days.
- **A strip needs at least a whole day.** More strips than days is struck, even in a paddock that's never grazed.
- **A hay paddock stays shut until its stubble has rested.** So even a shorter rest, or giving up a cut, can be struck, if it shifts the herd's turns onto worse dates.
- **A paddock's place is just its order among the rest.** Moving one renumbers those that it passes, but they keep their order. So Top Moor 1st and then Far Ley 2nd leaves Far Ley 2nd, and the reverse leaves it 3rd.
- **A finger on a row's handle drags that row at once,** and doesn't scroll. A swipe that starts anywhere else changes neither her plan nor her figures, though one on the map's slider may change the day that's shown.
- **An explanation is about the first thing that goes wrong.** The calendar marks every bad stay, and an offer mends them all.
- **In the preview of a plan that fails,** a stay that her share or the barn can't cover gets no hay at all, so those bales are still there for later stays and for the totals.
- **When offers tie,** two cows fewer comes just before two weeks less of winter hay, and both come before six heifers fewer.
- **The note about water** follows a sentence about rest or grass, and not one about the barn.

The grass model is a simple one, and the foot of the page spells it out. It hasn't been checked against a real farm. Its trampling losses and hay dates are fixed. A bale's 250 kg count as dry matter, and none is lost in mowing or storage.

## Limits of the search for changes

The search tries only some combinations. These limits hold for "Start over" as for new figures, and the owner has accepted them.

- **It may miss a plan,** even one that carries her whole herd. Her new figures are then turned away, or she can't start over. From the example, it finds none if Long Meadow, Oak Piece, Far Ley and Mill Close are dry from 15 Sep. Yet all 22 cows and 12 heifers fit, with 16 days of rest, 6 days in Top Moor, 5 in Mill Close, 8 in River Flat, and 4 strips and 8 days in Home Field.
- **It may leave her 1 cow.** With 250 kg on 1 May she's offered 1 cow beside her 12 heifers, though 7 cows and 1 heifer work too.
- **It may go further than it must.** If Long Meadow and Mill Close have water until 31 Aug, and Oak Piece until 14 Sep, its list has 10 heifers and 8 days in Home Field. With 6 days there, she could keep all 12.

## The rules, and how they're checked

Two things are only tested, and the rules below rest on them:

- **How many bales a cut gives.** The proofs take that number as it comes. If it were wrong, a plan that feeds hay or keeps it for winter could be wrongly passed or struck.
- **The page itself.** The proofs are about what's worked out. They don't cover reading the figures that she types, striking options in the grid, the wording, the totals, the calendar, the map, the diary, scrolling, printing, what's announced, saving or Undo.

| Rule | Proved | Also only tested |
|-|-|-|
| The herd has exactly one watered place each day | In any plan that she has accepted, the herd is on just one strip on each of the 153 days, and that paddock has water that day (`setup`, `season`, `round`) | |
| The round is the one that she planned | The herd follows her order, days and strips. It passes a paddock by exactly when that would be dry or shut on some day of its turn. It has nowhere to go only when a turn is over and all eight paddocks would be passed by (`round`, `turns`) | |
| An option is available exactly when the season works with it | An option is blocked exactly when the season fails with it. That depends only on her present figures and plan (`setup`). If two choices for different settings are both accepted, their order doesn't matter, unless both move a paddock (`plan`) | |
| Cattle never go onto unrested or insufficient grass | A season works exactly when the herd has a place every day, no paddock has more strips than days, every strip gets its rest, every stay has enough to eat with no more than her share of hay, and the hay that's left lasts her weeks of winter. With 0% hay and 0 weeks, the barn plays no part (`season`, `grass`). Even in a preview, cattle are never in a standing crop or on unrested stubble (`hay`) | |
| Grass is counted once | The herd finds just what was last left on a strip and what has grown since, up to the limit. It leaves the share that it doesn't need (`ledger`). Over the season, it never grazes more from a strip than stood there on 1 May and has grown since (`once`) | That grass which was grazed isn't counted again as hay |
| No bale is fed twice, or before it's in the barn | Each cut reaches the barn once, five days after mowing. A stay gets the fewest bales that make up its shortfall, or none if her share or the barn won't allow that. Only bales that are in the barn on its first day are fed. What's left after 30 September is the bales carried over and made, less those fed (`stock`, `barn`, `season`) | |
| A struck option says what blocks it | The fault that's explained is real. More strips than days comes first, and otherwise no stay goes wrong before that fault. Within a stay the order is rest, her share and then the barn, and winter comes last (`season`). The choices in the way include the one that the offer would change, and never the one that she's changing (`explain`) | Which other choices are named, and that the reason beside each is true |
| A single change is offered if there is one | Every offer makes the season work with the option that she wanted. There's an offer for every other setting that could free it (`fixes`) | Which offer comes first, and that it goes no further than it must |
| New figures come with the changes that her plan needs | She's asked for just one change whenever one would do. If she's asked for several, none can be left out. Changes are always found if her plan would work with one cow and no heifers, either with her own hay settings or with 100% hay and no winter weeks (`refit`) | How far each change goes, on a few farms, and when she's told that the farm may carry more |
| Nothing changes without her accepting it | A choice changes only its own setting, a refused one changes nothing, and an accepted offer makes just its two changes (`plan`, `setup`). New figures leave her plan alone if it still works, and otherwise make just the listed changes (`refit`). When a paddock moves, the rest keep their order | That the page acts only when she asks, shows the whole list above its button, and doesn't save over another tab's change |
| Starting over never changes a farm figure | The fresh start has exactly her figures. Its plan is the example's if that works with them, and otherwise differs from it by just the listed changes. One is always found if the example's plan would work after a single change, or with one cow, no heifers and 100% hay (`refit`) | That this fresh start is what the page lists and saves |
| One Undo after starting over brings back her plan | | All of it, including when she had the example's plan already |
| Scrolling, or looking through the offers, never changes her plan or her figures | | All of it: the wheel and a swipe from every figure and from the grid, the calendar, the map and the diary, and that no button moves between offers, in six sizes of window |
| What the page prints or announces is the plan that she has | | All of it: that nothing printed is cut off or is a preview, and what's announced for a move that's made, blocked or lost to another tab |

Touch is tested with Chromium's emulation, and announcements by reading the page's live regions, so neither has met a real phone or screen reader. The tests don't split a printout into sheets. They pick a water date with real keys, but can't click or tap inside the browser's own list, so there they set it by name.

It's also proved that working out a season, the blocked options, the offers, a fresh start or the changes for new figures always finishes, and never crashes. A saved plan is checked each time that it's loaded.

The proofs show that the page keeps to its grass model, and not that real grass does. Tests also compare that model, and its bales, with figures worked by hand, and with a separate one that goes day by day.

## The code

It's in site/src.

- **Rules,** with no vars or views: `dates`, `farm`, `choices`, `plan`, `round`, `grass`, `barn`, `season`, `setup`, `fixes` and `refit`, each of which builds on those before it.
- **What the claims judge those by:** `hay`, `turns`, `ledger`, `once` and `stock`, which never run. They give the hay dates, a bale's weight, the months and the trampling losses again on purpose, so a change to the model has to be made there too.
- **What's said and drawn about them,** also as plain functions: `explain`, `words`, `entries`, `timeline`, `totals`, `diary` and `sketch`.
- **State:** `planner`, `preview` and `playhead`.
- **Views:** `app`, and the files that end in `_view`.

A saved plan has to work, so `stet check` treats a change to the code behind `works` as a change to saved data (`stet doc old-bytes`).

It uses Stet's look, icons, sortable list, data table, dialogs, toasts, tooltips, shortcuts, list keys and undo. The grid of choices isn't a data table, because its rows are dragged, and extra/sortable doesn't suit a `<table>`. An explanation isn't a dialog, a popover or a toast, because it has to stay open beside the grid and the calendar that it points at. A water date is the browser's own `<select>`, and not a combobox, which is for picking by typing and would bring up a phone's keyboard.
