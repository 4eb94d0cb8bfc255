# Pallet Sheet Proofreader

This page is for a dispatcher who writes build sheets for mixed pallets. Paste a sheet, and it comes back as a corrected proof. Red notes mark crushed layers, overhang, excess height or weight, and buried deliveries. Blue pencil queries what can't be understood, and offers to swap two layers or move one to another pallet. The later pages follow the route stop by stop.

It runs in the browser with no server, and keeps your work there. It's written in Stet, whose pages are experimental, and has been tried only in Chromium.

To start it, you need Stet and Node 22.15 or later. Run this in the project's folder, and open http://127.0.0.1:8080.

    stet run --watch

## Checking a sheet

The page opens on one of five samples. For your own work, choose **Sheets and samples**, and then **My sheets**.

Under **Cartons**, give each carton's size, its weight and the most that one can have on top. Paste these to try it.

    flour 400x300x200 12kg holds 90kg
    pasta 400x300x220 6kg holds 30kg
    eggs: 40 × 30 × 24 cm, 7.5 kg, max 12 kg

Under **Sheet**, give the route, and then each pallet **from its bottom layer up**. A layer with no stop is for the same stop as the layer before it.

    Route: Corner Deli, Hill School

    Pallet A euro
    8 flour for Hill School
    8 eggs
    8 flour
    pasta x8 -> deli   # a remark

The pallet is stamped **To correct**, and the proof says under each layer how it was read.

1. The eggs on line 5 are underlined, with the note "Crushed: 144 kg on a layer that holds 96 kg". Click the note to see its arithmetic beside a side view.
2. The margin offers "Swap lines 5 and 6? That makes the pallet sound."
3. Click **Accept**. Those two lines change places, and the rest of your text stays as you typed it. The pallet is now stamped **Sound**, the sheet is "Passed for loading", and the margin offers to undo the swap.
4. Turn to **Corner Deli** with its tab or the right arrow key. Its page says "8 cartons to deliver, and none in the way." The driver's one step is "Deliver 8 pasta (48 kg)."

The tabs or the arrow keys turn the pages either way. Set your own figures under **House limits**, and open **Guide** for more of the notation.

## What's proved, and what's only tested

Once your cartons and layers have been read, these things are proved for every sheet.

- A pallet is Sound just when it has layers, no query and no fault. A sheet is passed just when it has a pallet, every pallet is Sound and no line is queried.
- Every fault is found, as the pallet is built and at each stop, and none is invented.
- No line of the sheet is lost. One that has words is a layer or a query, unless it starts as a caption, a route or a heading does.
- A swap or a move that's offered clears or eases a fault, and makes none new or worse. Accepting it leaves every other line as you typed it.

One more rule is checked on every call. Accept reads the new text again, and refuses the change unless every layer keeps its cartons and its stop, and the change can be undone exactly.

The reading itself is only tested, so look at how the proof says each line was read, and at the table under **Cartons**. [What it can't catch](#what-it-cant-catch) lists the known ways in which a bad pallet can be passed. It's also only tested that the best swap or move is the one offered. So are saving, Undo and all that the page shows. [The table](#how-each-rule-is-checked) goes through the rules one by one.

## The rules

The brief in SPEC.md left the notation and the sums to the builder, so a warehouse should check these rules against its own practice.

### The carton list

Each line has a carton's name, its three sizes, its weight and its stacking limit. Six columns from a spreadsheet will do too. A line is queried if it has figures to spare, or if a unit is in doubt, as in `40cm x 30cm x 24`, `500g holds 900` or `stack 5`.

**The weight comes before the limit,** unless the first figure follows a word such as "holds" or "max". A line is queried if its words say otherwise.

Where the second figure would be the limit, the line is also queried if punctuation other than a colon, or an arrow, comes between such a word and that figure, as in `5kg max - 12kg each` or `12kg max. 5kg`. The exception is a word that a comma, semicolon, bar or tab divides from the first figure, as in `12kg, max. 5kg`.

**A header** is a line with no digit and three or more columns, divided by tabs, commas, semicolons or bars. It isn't read, so every carton below it is queried until you delete it or start it with #. First put the columns in this order: name, length, width and height in mm, then weight and stacking limit in kg. Empty columns count, so `Dry goods,,,,,` is a header, but a row that's all empty isn't.

The list can be a wholesaler's whole one. On 26 pallets, a key in the sheet took about 0.1 s in Chromium with 200 cartons listed or with 10,000, and test/long_carton_list.mjs fails if the longer list doubles it.

### Routes

**A route** is divided by commas, semicolons, bars, tabs, arrows (->, > or →) or "then". If it has none of those, it's divided by a dash (-, – or —) or a slash with a space on each side. So `Co-op - Bay Hotel` is two stops, and so is `Tesco - High Street, Co-op`. A comma at the end counts, so `Tesco - High Street,` is one. If stops are numbered, as in `2. Deli` or `stop 2 Deli`, each has to have the number of its place.

**Between its first word and its colon**, a route may have only names such as a pallet has, times such as `06:30`, `6.30` or `6am`, and the word "van". With any other it's queried, as `Route in reverse:` is, and the pallets below it have no route. Other words can go after a # at the end of the line.

**"And" and "to"** never divide a route, since "Rose and Crown" is one customer. But where two layers of one pallet reach the same stop by name, and each name has a word that the other lacks, the later line is queried. Case and plurals don't matter. A layer that gives no stop, or only a stop's number, isn't compared, and nor is a line that's already queried.

### Pallets' headings

**A heading** starts with "Pallet" or "Plt", and may have only these, each optional:

- first, a name, which is one letter, or else a whole number with up to two letters before it and up to one after it. A dash may join them, so `#3`, `2b` and `PL-0042` are names, but `AB`, `EUR1` and `no.7` aren't;
- one deck, in millimetres, as in `1000x600` or `1000 × 600 mm`, or as "euro", "eur" or "epal";
- the words "chilled", "frozen" and "ambient", which only say where its layers may be moved.

Other words go after a #, and a heading with a remark needs a name. A heading with anything else is queried, and starts no new pallet. As on any line, ordinary punctuation is forgiven, and a sign such as ?, ! or / counts as a word. A layer of a carton called "pallet wrap" is still a layer.

A size or an aside isn't taken for a name, so `Pallet 120x80cm` and `Pallet 2(half)` are queried, though `2(b)` is a name.

**A name that an earlier pallet has** is queried, and the query gives that heading's line, unless a route lies between them. That's a route that can be read, and comes after the earlier pallet's last layer. A heading that repeats the one just before it needs a different route. Case and punctuation don't matter, so `Plt a1` repeats `Pallet A-1`.

### Layers

**A layer** has one kind of carton, for one stop. It gives its carton's whole name, with the words in order. Case, plurals and punctuation don't matter. Part of a name is queried, and the query names the cartons that it could mean. Part of a stop's name will do, if it fits no other.

**A layer that may lack its count or its carton** is queried, as `Unit 4: flour`, `flour, 4 Mill Lane` and `8 Olive Tree` are if those are stops. So are `#8 flour` and `Layer 1-3: flour`, and a line with a word that could be the carton's or the stop's, such as `8 olive oil Depot` on a route with Oil Depot. A "for" before the stop settles that. A layer's own number needs its mark, as in `1. 8 flour` or `L1 8 flour`, so `1 - 8 flour` is asked which number is the count.

### Runs of layers

**A line with just a count and a carton's whole name,** such as `10 flour`, `crisps x6` or `3. 8 cases of pasta`, is a layer for the same stop as the layer just before it on its pallet, which may have got its stop in the same way. Blank lines, remarks and captions between them don't matter, and stop numbers work too. Its reading says where the stop was written, as in "10 × flour, 120 kg, stop 2, from line 3".

**It's asked "Which stop is this for?"** if no layer comes before it on its pallet, or if a route or a queried line comes between them. A line that starts to give a stop is queried, as `10 flour for` is, or one that ends in a dash, a colon, a ( or a [ before any remark. So is a line that could be read with a stop, as `8 apple juice` can if apples are listed too and the route has Juice Bar. A caption, a heading or a route is never taken for such a layer, so `Date: 12` is a caption even if dates are listed.

### Remarks and captions

**A remark** is never read, and a # starts one unless a digit follows it. A caption is a remark too, and starts with Date, Van, Vehicle, Driver or Note and a colon.

**A line that could be a mistyped layer** is queried, though it starts as a route or a caption does. That's so if the words before its colon name a stop, as in `Van: 3` on a route with Van Dyke, or if it counts cartons, even by part of a name, as in `Note: add 8 oil` or `Stops 1 and 2: 4 flour each`. A line that starts with "Route" may have an address such as `12 Cherry Lane`, so it counts cartons only if it lists nothing but those or a layer. A plain `Route:` isn't taken to name a stop. One such as `Stops: School, Hotel`, on a route with One Stop, is asked whether it's a route or a layer. A line with a word processor's line break in the middle of it is queried too.

### Faults and house limits

To be exactly at a limit isn't a fault.

**Cartons stand upright in rows,** centred on the deck, with some rows turned if that overhangs less. Pinwheel patterns aren't tried, so a layer that fits only that way is marked as overhanging. On a square deck, every layer lies with its longer side along the pallet.

**A layer carries all that's above it.** Under a smaller layer, the load falls on the fewest cartons whose area could cover that layer. Nothing is allowed for jolts or damp.

**Overhang has two limits.** One is measured past the deck, and the other past the layer beneath.

**House limits** are shared by your sheets and the samples.

### At each stop

**The driver piles whatever is in the way** beside the pallet, so that pile is upside down, and then puts it back in its old order. The pile is checked for crushing, and the rebuilt pallet for that and for overhang past the layer beneath.

**His steps** go from the top down, with one "Deliver" or "Lift off" for each unbroken stretch of such layers, and then one "Put back". All that he lifts goes on one pile.

### What swaps and moves have in common

**Each has to help.** It's offered only if it clears or eases a fault on its pallet, and makes none new or worse. A burial is measured by the layers to lift, and not by their weight. Neither is offered on a pallet that has a query, or more than 24 layers.

**Neither ever writes a stop in.** So one is passed over if it would leave any layer with another stop, or with none, and the best of the rest is offered. A line with no stop can only go on top of a layer for the same stop, and never starts a new pallet.

### Swaps

**A swap** exchanges two layers of one pallet. A pallet is offered one at a time, so it may have a sound order that swaps don't reach. If it has no swap only because some layers give no stop, its margin says that one would help if each layer gave its own.

**A swapped line** takes its remark with it. Its indent, bullet (-, * or •) or layer number stays where it was. A swap is refused if Undo couldn't put every character back, as when the dots of `... 8 flour` would join the other line's `1.`. It's still offered, and Accept then changes nothing and says so.

### Moves

**A move** takes one whole layer off a pallet, never its only one, and puts it at any height on another. A pallet that's To correct, and has no swap on offer, is offered its best move. That mustn't make a fault new or worse on the other pallet either. The layer is laid out for its new deck, and any fault that it has there is new. A move that would raise a query, or change how its line reads, is passed over.

**The other pallet** has to be Sound or To correct, and under the same Route line, with no query between the two. Their headings need the same temperature words, and none counts as ambient. It may not end up with over 24 layers. A pallet with no route gets no move. One with a Route line among its layers is under two, so it neither gives nor takes a layer.

**The best move** leaves the sheet with the fewest faults, and then the fewest layers to lift. Ties go to the highest layer, then the earliest pallet, then the highest place on it. The margin counts what it mends on the pallet that the layer leaves.

**A new pallet** is offered only if no other move helps, by the same rules. It's a blank line, a heading and the layer, and goes before the first blank line, route or heading after the old pallet's last layer, or else at the end. The heading is "Pallet", a name, and the old heading's deck and temperature words as they were typed, without brackets or commas. If the old name is a letter, the new one is the first from A to Z that no pallet on the sheet has. Otherwise, or if none is free, it's the lowest such number from 1, and `Pallet 01` has the number 1.

**Accept** puts the line just after that of the layer it will stand on, or else just before the bottom layer's. It keeps its indent, bullet and remark, but loses any layer number. Nothing is renumbered.

Moves are searched at every keystroke. In Chromium, one took under 0.1 s on a lorry's 26 pallets, and about 0.2 s with 23 layers on each. The time grows with the square of the number of pallets under one Route line, and was 14 to 33 s for 3,000 that all needed a move.

### Undo

**The Undo and Redo buttons** take a swap or a move as one step. Their history ends at a reload, when you open other sheets, or when another tab changes your work.

**Ctrl+Z** does what the Undo button does, and Ctrl+Shift+Z what Redo does. In the sheet or the carton list, Ctrl+Y redoes too, and the browser's own Undo and Redo use the same history, whenever its menu offers them.

**The margin** offers to undo a swap or a move while it's the latest change to each of its pallets, and that keeps later changes to other pallets, even typed ones. Typing changes a pallet if it changes its route, or how any line from its heading to the next is typed or read. Typing under **Cartons** changes them all, and typing a pallet in between a new one and the one it came from changes those two.

**Undo doesn't cover the house limits,** so the page asks before it restores the usual ones. In one of their fields, Ctrl+Z only goes back to the figure that's in force.

## What it can't catch

The first three lists give the ways in which a bad pallet can still be passed. The last gives other ways in which the page can mislead.

### In the carton list

- **Columns can be in the wrong order or units.** That goes unseen if there's no header, or it has a digit, or its first column is `#`, or it's deleted or starts with # while the columns stay as they were.
- **A long carton in centimetres needs its unit.** Sizes with no unit are only queried if the length and width are both 120 or less, so `leeks 130x30x20 12 50` is read in millimetres.
- **An empty cell can shift the figures,** after a name that ends in a number, in a row with commas, semicolons or bars. `cola 330,400,270,125,9,` is read as "cola", 330 × 400 × 270 mm, weighing 125 kg and holding 9 kg. With tabs it's queried.
- **A limit that comes first, with its word after it, is taken for the weight.** Nothing settles `5kg max 12kg each`, so it's read as weighing 5 kg and holding 12 kg. So are `5kg max: 12kg` and `5kg, max - 12kg`.

### In routes and stops

- **Two customers can be taken for one stop,** as in `Tesco and Tesco Express`. That passes if one's name has all the other's words, if a layer gives no stop, only the stop's number or only words that they share, or if their goods are on different pallets.
- **Arrows such as ➔ and ⇒ don't divide a route.** So `Route: Deli ➔ School` is one stop, and passes in the same ways.
- **A route that isn't recognised leaves the last one in force.** `Rte 2: School, Deli` is queried, but the pallets below it are checked against the route before.
- **A stop can be forgotten,** or be only in a remark or a caption, as in `8 pasta # for Deli` or `Note: the rest are for Deli`. A remark never ends a run, so the layer is taken to be for the same stop as the one before it.
- **A second van isn't seen if only a caption or a remark announces it.** `Van: 4` isn't read, so a layer may be offered a move past it. Give each van its own Route line.

### In the rest of the sheet

- **Some words aren't read,** such as `Note: top layer first`, `Pallet B # half pallet`, the numbers in `Route: School (2), Deli (1)` and a ditto of `,,`. Cartons go unseen in `Note: add some flour`, `Note: 8 egs` and `Route 2: 8 flour each`, and in `date: 12` though dates are listed.
- **Some words pass for a name.** `Pallet EU6` is on the house's deck, and `Route: Monday, Deli` calls at Monday. If apple juice isn't listed, `8 apple juice` is apples for a stop called Juice Bar.
- **A pallet is checked in halves if it's continued** under a bare `Pallet`, under another name such as `01` for `1`, or after a route.
- **A query holds back the sheet, but only its own pallet's stamp.** So pallets can be stamped Sound under a queried top line such as `All on euro pallets`, and so can the first half of a pallet whose name is repeated further down. Such a pallet may be offered another's layer.

### In what the page says

- **Two vans that make the same calls** share their stops' pages, though each has its own Route line. Their cartons are added together, and nothing says which van has which pallet. A stop that's spelled differently, even in its case, keeps them apart.
- **A run can hide a move.** One that would change a layer's stop is passed over with no hint, so the margin may say that no swap or move would help, where one would if each layer gave its own stop.
- **A carton whose name starts with a number** can't have its count last. `7 Up x8` is told that "Up x8" isn't in the carton list, so write `8 7 Up`.

## How each rule is checked

The proofs cover calls that return. They don't show that the code never panics. They start from the cartons and layers as they were read, and take the rules above for faults and stops as given. site/src/rules/measures.stet states those rules apart from the code.

Below, a **ledge** is overhang past the layer beneath, and a layer's **outline** is the rectangle that its overhang is measured from.

| Rule | Proved | Only tested |
|-|-|-|
| No line is lost. | Every line of the text is on just one pallet or above the first heading, in order and as typed. A pallet starts at each line that's read as a heading, and has that heading's deck or else the house's. Every layer that's read is checked. | Tests check which lines are read as headings. |
| A line that can't be understood is queried, and its pallet is never passed. | A line with words is a layer or a query, unless it starts as a caption, a route or a heading does. A pallet is sound just when it has layers, no query and no fault. | Tests check how the carton list is read. For each line of a sheet, they check what its words and its remark are, how it starts, what it means, which route it's under, and whether it's queried. |
| A layer is only checked with the figures of the carton whose whole name it gives. | Every layer has the figures of a listed carton that isn't queried, and its line has all the words of that carton's name, together and in order. | Tests check that the line's other words are just its count, packaging and stop, and that a whole name is accepted. They check which spellings are the same word, and which cartons a query names. The list's index is compared with a search of the whole list. |
| A layer never gets its stop from another pallet, or from across a route or a queried line. | A layer that's read as giving no stop has the same stop as the layer before it on its pallet. That stop was written on the same pallet, with no route or query since. | Tests check which lines give no stop, that such a line is accepted when it has a run to join, and the number in "from line". |
| No carton below a header is used. | None of this is proved. | It's tested on generated carton lists. |
| No two pallets have the same name, unless a route lies between them. | Where two pallets have one name, a route that was read comes after the first one's last layer, and before the second one's heading. | Tests check what a heading's name is, that a new name is accepted, and which line the query gives. |
| No word of a heading, or before a route's colon, is silently ignored. | None of this is proved. | On generated headings and routes, tests check that each word is allowed, is in a remark or gets its line queried. |
| A pallet is never passed because two plainly different names on it were taken for one stop. | None of this is proved. | On generated routes, a test checks that no pallet with a buried delivery is sound. "What it can't catch" has the exceptions. |
| "Passed for loading" covers the whole sheet. | It's given just when there's a pallet, every pallet is sound, and no line anywhere is queried. | Tests check the counts under it. |
| A sound pallet is safe to load. | A pallet has no faults just when it's within the height and weight limits, nothing is under a later stop's goods, and all along the route no layer is crushed, even by a smaller one, or is too far past the deck or the layer beneath. | A test compares the measures of crushing and ledges with a driver who moves one layer at a time. |
| Every fault is found, and no other. | As built, in each side pile and after each restacking, no fault is missed, invented or repeated, and each has the right excess. Harm that carries on from one stop to the next is marked where it starts, and again only where it gets worse. | Tests check that each is noted on its own line, with its arithmetic. |
| A layer's outline has room for its cartons. | Every carton has a spot of its own size inside the outline, and no two overlap. | Tests check that the outline is no larger than the cartons need, since a larger one could hide a ledge. They check that the pattern is chosen for the pallet's own deck, and that no plain grid overhangs less. |
| A pallet's marks are the same whichever way round a carton's length and width are listed. | The search for a layer's pattern finds the same one either way. On a square deck, its outline is never wider than it's long. | On drawn pallets, a test checks that the stamps and notes are then the same. A note's arithmetic quotes the sizes as they're listed. |
| The driver lifts only what's in the way. | The right layers arrive, are lifted, are delivered and go on at each stop. The pile is upside down, and the pallet keeps its order. | Tests check the warnings on a stop's page. |
| Each of the driver's steps takes only what's then on top of the pallet or the pile. | The stretches to deliver or lift off are the arriving layers from the top down, as far as the last one for this stop. Each is all to deliver or all to lift, and the two kinds take turns. | Tests check the steps' words, and what's put back. In one, a driver follows the steps on drawn pallets. |
| A swap keeps every carton and its destination. | Swapping gives the same layers, with two in each other's places. After an offered swap, each layer that gives no stop still stands on a layer for the same stop. | Tests check that an offered swap doesn't put such a layer just after a route. If it did, Accept would refuse it. |
| A swap never brings a new fault. | After an offered swap, no fault is new or worse, on any layer at any stop, and one is gone or eased. No layer is crushed or on a ledge sooner or worse than it would have been. None is offered or accepted on a pallet with a query. | Tests check what the margin says it would mend. |
| A swap is offered if one would help and keep every stop. | That's so on a pallet that's To correct, has up to 24 layers and gives a stop on every layer. | Tests check that it's so on a pallet where a layer gives no stop. They check that the best swap is chosen and shown, and when the margin says that a swap needs the stops written. |
| Accepting a swap leaves all other text as typed. | The two layers trade places between their own lines. Each line keeps its indent, its bullet or number and its trailing spaces, and every other byte is unchanged. | Tests check where a bullet or a number ends, and that an ordinary swap isn't refused. |
| A move keeps every carton, with its stop, its route and its temperature. | An offered move is off a pallet that has a route, and onto a new pallet or one with the same stops and temperature words. On both pallets, each layer that gives no stop still stands on a layer for the same stop. A move that passes the checks below leaves just as many layers of each carton, count, stop, route and temperature. | Tests check what a heading's temperature words are, and that the two pallets are under the same Route line, with no query between them. |
| A move never brings a new or worse fault. | After an offered move, no fault on either pallet is new or worse, the moved layer has none, and one on the old pallet is gone or eased. A new pallet is safe to load. No layer is crushed or on a ledge sooner or worse than it would have been. A move is offered only on a pallet that's To correct, has no swap and keeps a layer. The other pallet is new, Sound or To correct, and neither has over 24 layers. | A slow model types out every move on drawn sheets, to check that a move is offered if there is one, that it's the best, and that it isn't then refused. Other tests check what the margin and the carets say. |
| Accepting a move leaves every other line as typed. | The new text is the other lines in their order, and among them the moved one, with two lines before it if it starts a pallet. | Tests check where those go, what the two lines say, and that the moved line loses only its number. |

Two rules are checked on every call, and the swap is refused if either fails. It's proved that no accepted swap skips them.

- The new text reads as the same pallets, with just those two layers exchanged.
- Exchanging them again gives back the old text, byte for byte.

A move has two such rules as well, and it's proved that no accepted move skips them.

- The new text reads as the same pallets, with the same queries, but for that one layer and any new pallet.
- Taking it straight back gives the old text, byte for byte.

What the page shows is only tested: the stamps, the notes, the drawings and the controls. So are saving, the history that Undo keeps, and undoing a swap or a move after changes to other pallets. That Ctrl+Z only gives a box a text that it has had before, in the same sheets, is tested in Chromium, by comparing the keys with the buttons after each kind of change. test/edit_menu.mjs tries the browser's own Undo and Redo.

## The code

    stet test           # needs Chromium. With --scripts, it runs test/ too
    stet prove
    stet release        # writes the site to site/dist

The page is all in site/src.

- **rules/** has the cartons, stacks, stops, runs, faults, swaps and moves. Its measures.stet and safety.stet say what those are proved to do, and lemmas.stet and move_lemmas.stet help to prove it.
- **notation/** reads the text. cartons.stet reads the carton list into a catalog. sheet.stet reads a sheet into the types of section.stet, and sheet_spec.stet says what's proved of that. layer_line.stet tries each cut of a line as goods and a place, and if none works, doubts.stet chooses the query.
- **proof/** joins the two into verdicts, notes and side views. offers.stet chooses between what swap_search.stet and move_search.stet find. transpose.stet then makes a swap in the text, and relocate.stet a move.
- **desk.stet** has the state, and **views/** draws it.

A module's own tests are beside it. **subjects/** tests whole sheets, with a file for each subject, such as routes, headings or runs. The scripts in test/ drive the built page in Chromium.

The spec functions, measures.stet, safety.stet and the tests' slow models look like copies of the code on purpose. Don't merge them with what they check, or one slip would change both.

The page uses Stet's look, panes, code field, data table, undo history, tabs, menus, dialogs, toasts, shortcuts and icons. It leaves a few other parts.

- It doesn't use extra/diff_view or code_view's `Lines`, since the proof needs its own underlines, margin and transposition marks.
- It doesn't use extra/data_table for a note's arithmetic, which is a sum in a fixed order, with no column headings.
- It doesn't use extra/sortable, since the text is the only record of a pallet's order, and a drag could bring a new fault.
- It doesn't use uploads, since sheets are pasted, or tooltips, since the controls say what they do.
