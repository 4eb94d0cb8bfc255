# Pallet Sheet Proofreader

Paste a pallet build sheet, and it comes back as a corrected proof. Red notes mark crushed layers, overhang, excess height or weight, and buried deliveries, and each opens its arithmetic beside a side view. Blue pencil queries what can't be understood, and offers swaps, and moves between pallets, to accept or undo. The later pages follow the route stop by stop.

It runs in the browser with no server, and keeps your work there. It's written in Stet, whose pages are experimental, and has been tried only in Chromium.

    stet run --watch    # serves it at http://127.0.0.1:8080
    stet test           # needs Node 22.15 or later, and Chromium. --scripts runs test/ too
    stet prove
    stet release        # writes the site to site/dist

## Using it

The page opens on one of five samples. For your own work, choose **Sheets and samples**, then **My sheets**. Under **Cartons**, give each carton's size, its weight and the most that one can have on top. Six columns from a spreadsheet will do too.

    flour 400x300x200 12kg holds 90kg
    eggs: 40 × 30 × 24 cm, 7.5 kg, max 12 kg

The weight comes before the limit, unless the first figure follows a word such as "holds" or "max". A line is queried if its words say otherwise, if a unit is in doubt, as in `40cm x 30cm x 24`, `500g holds 900` or `stack 5`, or if it has figures to spare.

Where the second figure would be the limit, the line is also queried if punctuation other than a colon, or an arrow, comes between such a word and that figure, as in `5kg max - 12kg each` or `12kg max. 5kg`. The exception is a word that a comma, semicolon, bar or tab divides from the first figure, as in `12kg, max. 5kg`.

**A header** is a line with no digit and three or more columns, divided by tabs, commas, semicolons or bars. It isn't read, so every carton below it is queried until you delete it or start it with #. First put the columns in this order: name, length, width and height in mm, then weight and stacking limit in kg. Empty columns count, so `Dry goods,,,,,` is a header, but a row that's all empty isn't.

The list can be a wholesaler's whole one. On 26 pallets, a key in the sheet took about 0.1 s in Chromium with 200 cartons listed or with 10,000, and test/long_carton_list.mjs fails if the longer list doubles it.

Under **Sheet**, give the route, and then each pallet **from its bottom layer up**.

    Route: Corner Deli, Hill School

    Pallet A euro
    8 flour for Hill School
    8 pasta
    eggs x8 -> deli   # a remark

A layer gives its carton's **whole name**, with the words in order. Case, plurals and punctuation don't matter. Part of a name is queried, and the query names the cartons that it could mean. Part of a stop's name will do, if it fits no other. A layer with **no stop**, like the pasta here, is for the same stop as the layer before it.

Set your own figures under **House limits**. The tabs or the arrow keys turn the pages, and **Guide** has more of the notation.

## What it can't catch

A bad pallet can still be passed in these ways, so look at how the proof says each line was read, and at the table under **Cartons**.

- **Columns in the wrong order or units,** if there's no header, or it has a digit, or its first column is `#`, or it's deleted or starts with # while the columns stay as they were.
- **A long carton in centimetres, with no unit.** Sizes with no unit are only queried if the length and width are both 120 or less, so `leeks 130x30x20 12 50` is read in millimetres.
- **An empty cell after a name that ends in a number,** in a row with commas, semicolons or bars. `cola 330,400,270,125,9,` is read as "cola", 330 × 400 × 270 mm, weighing 125 kg and holding 9 kg. With tabs it's queried.
- **A limit that comes first, with its word after it.** Nothing settles `5kg max 12kg each`, so it's read as weighing 5 kg and holding 12 kg. So are `5kg max: 12kg` and `5kg, max - 12kg`.
- **Two customers taken for one stop,** as in `Tesco and Tesco Express`. That passes if one's name has all the other's words, if a layer gives no stop, only the stop's number or only words that they share, or if their goods are on different pallets.
- **Arrows such as ➔ and ⇒.** Only ->, > and → divide a route, so `Route: Deli ➔ School` is one stop, and passes in the same ways.
- **A stop that's forgotten,** or is only in a remark or a caption, as in `8 pasta # for Deli` or `Note: the rest are for Deli`. A remark never ends a run, so the layer is taken to be for the same stop as the one before it.
- **Words that aren't read,** such as `Note: top layer first`, `Pallet B # half pallet`, the numbers in `Route: School (2), Deli (1)` and a ditto of `,,`. Cartons go unseen in `Note: add some flour`, `Note: 8 egs` and `Route 2: 8 flour each`, and in `date: 12` though dates are listed.
- **Words that pass for a name.** `Pallet EU6` is on the house's deck, and `Route: Monday, Deli` calls at Monday. If apple juice isn't listed, `8 apple juice` is apples for a stop called Juice Bar.
- **A pallet that's continued** under a bare `Pallet`, under another name such as `01` for `1`, or after a route.
- **A second van that only a caption or a remark announces.** `Van: 4` isn't read, so a layer may be offered a move past it. Give each van its own Route line.

A query holds back the sheet, but only its own pallet's stamp. So pallets can be stamped Sound under a queried top line such as `All on euro pallets`, and so can the first half of a pallet whose name is repeated further down. Such a pallet may be offered another's layer. And a route that isn't recognised, such as `Rte 2: School, Deli`, is queried, but the pallets below it are checked against the route before.

The page can also mislead in these ways.

- **Two vans that make the same calls** share their stops' pages, though each has its own Route line. Their cartons are added together, and nothing says which van has which pallet. A stop that's spelled differently, even in its case, keeps them apart.
- **A run can hide a move.** One that would change a layer's stop is passed over with no hint, so the margin may say that no swap or move would help, where one would if each layer gave its own stop.
- **A carton whose name starts with a number** can't have its count last. `7 Up x8` is told that "Up x8" isn't in the carton list, so write `8 7 Up`.

## Routes and headings

**A route** is divided by commas, semicolons, bars, tabs, arrows (->, > or →) or "then". If it has none of those, it's divided by a dash (-, – or —) or a slash with a space on each side. So `Co-op - Bay Hotel` is two stops, and so is `Tesco - High Street, Co-op`. A comma at the end counts, so `Tesco - High Street,` is one. If stops are numbered, as in `2. Deli` or `stop 2 Deli`, each has to have the number of its place.

**Between its first word and its colon**, a route may have only names such as a pallet has, times such as `06:30`, `6.30` or `6am`, and the word "van". With any other it's queried, as `Route in reverse:` is, and the pallets below it have no route. Other words can go after a # at the end of the line.

**"And" and "to"** never divide a route, since "Rose and Crown" is one customer. But where two layers of one pallet reach the same stop by name, and each name has a word that the other lacks, the later line is queried. Case and plurals don't matter. A layer that gives no stop, or only a stop's number, isn't compared, and nor is a line that's already queried.

**A heading** starts with "Pallet" or "Plt", and may have only these, each optional:

- first, a name, which is one letter, or else a whole number with up to two letters before it and up to one after it. A dash may join them, so `#3`, `2b` and `PL-0042` are names, but `AB`, `EUR1` and `no.7` aren't;
- one deck, in millimetres, as in `1000x600` or `1000 × 600 mm`, or as "euro", "eur" or "epal";
- the words "chilled", "frozen" and "ambient", which only say where its layers may be moved.

Other words go after a #, and a heading with a remark needs a name. A heading with anything else is queried, and starts no new pallet. As on any line, ordinary punctuation is forgiven, and a sign such as ?, ! or / counts as a word. A layer of a carton called "pallet wrap" is still a layer.

A size or an aside isn't taken for a name, so `Pallet 120x80cm` and `Pallet 2(half)` are queried, though `2(b)` is a name.

**A name that an earlier pallet has** is queried, and the query gives that heading's line, unless a route lies between them. That's a route that can be read, and comes after the earlier pallet's last layer. A heading that repeats the one just before it needs a different route. Case and punctuation don't matter, so `Plt a1` repeats `Pallet A-1`.

**A remark** is never read, and a # starts one unless a digit follows it. A caption is a remark too, and starts with Date, Van, Vehicle, Driver or Note and a colon.

**A line that could be a mistyped layer** is queried, though it starts as a route or a caption does. That's so if the words before its colon name a stop, as in `Van: 3` on a route with Van Dyke, or if it counts cartons, even by part of a name, as in `Note: add 8 oil` or `Stops 1 and 2: 4 flour each`. A line that starts with "Route" may have an address such as `12 Cherry Lane`, so it counts cartons only if it lists nothing but those or a layer. A plain `Route:` isn't taken to name a stop. One such as `Stops: School, Hotel`, on a route with One Stop, is asked whether it's a route or a layer. A line with a word processor's line break in the middle of it is queried too.

**A layer that may lack its count or its carton** is queried, as `Unit 4: flour`, `flour, 4 Mill Lane` and `8 Olive Tree` are if those are stops. So are `#8 flour` and `Layer 1-3: flour`, and a line with a word that could be the carton's or the stop's, such as `8 olive oil Depot` on a route with Oil Depot. A "for" before the stop settles that. A layer's own number needs its mark, as in `1. 8 flour` or `L1 8 flour`, so `1 - 8 flour` is asked which number is the count.

## Runs of layers

**A line with just a count and a carton's whole name,** such as `10 flour`, `crisps x6` or `3. 8 cases of pasta`, is a layer for the same stop as the layer just before it on its pallet, which may have got its stop in the same way. Blank lines, remarks and captions between them don't matter, and stop numbers work too. Its reading says where the stop was written, as in "10 × flour, 120 kg, stop 2, from line 3".

**It's asked "Which stop is this for?"** if no layer comes before it on its pallet, or if a route or a queried line comes between them. A line that starts to give a stop is queried, as `10 flour for` is, or one that ends in a dash, a colon, a ( or a [ before any remark. So is a line that could be read with a stop, as `8 apple juice` can if apples are listed too and the route has Juice Bar. A caption, a heading or a route is never taken for such a layer, so `Date: 12` is a caption even if dates are listed.

**Swaps and moves never write a stop in.** So one is passed over if it would leave any layer with another stop, or with none, and the best of the rest is offered. A line with no stop can only go on top of a layer for the same stop, and never starts a new pallet. If passing them over leaves a pallet without a swap, its margin says that one would help if each layer gave its own stop.

## Moves

**A move** takes one whole layer off a pallet, never its only one, and puts it at any height on another. A pallet that's To correct, and has no swap on offer, is offered its best move. That has to clear or ease a fault there, and make none new or worse on either pallet, measured as for swaps. The layer is laid out for its new deck, and any fault that it has there is new. A move that would raise a query, or change how its line reads or any layer's stop, is passed over.

**The other pallet** has to be Sound or To correct, and under the same Route line, with no query between the two. Their headings need the same temperature words, and none counts as ambient. Neither may have over 24 layers, before or after. A pallet with no route gets no move. One with a Route line among its layers is under two, so it neither gives nor takes a layer.

**The best move** leaves the sheet with the fewest faults, and then the fewest layers to lift. Ties go to the highest layer, then the earliest pallet, then the highest place on it. The margin counts what it mends on the pallet that the layer leaves.

**A new pallet** is offered only if no other move helps, by the same rules. It's a blank line, a heading and the layer, and goes before the first blank line, route or heading after the old pallet's last layer, or else at the end. The heading is "Pallet", a name, and the old heading's deck and temperature words as they were typed, without brackets or commas. If the old name is a letter, the new one is the first from A to Z that no pallet on the sheet has. Otherwise, or if none is free, it's the lowest such number from 1, and `Pallet 01` has the number 1.

**Accept** puts the line just after that of the layer it will stand on, or else just before the bottom layer's. It keeps its indent, bullet and remark, but loses any layer number. Nothing is renumbered.

**Undo** and Redo take a move as one step. The margin also offers to undo a swap or a move while it's the latest change to each of its pallets, and that keeps later changes to other pallets, even typed ones. Typing changes a pallet if it changes its route, or how any line from its heading to the next is typed or read. Typing under **Cartons** changes them all, and typing a pallet in between a new one and the one it came from changes those two.

Moves are searched at every keystroke. In Chromium, one took under 0.1 s on a lorry's 26 pallets, and about 0.2 s with 23 layers on each. The time grows with the square of the number of pallets under one Route line, and was 14 to 33 s for 3,000 that all needed a move.

## What the spec left open

These are the builder's decisions, and a warehouse should check them against its own practice.

- **A layer** has one kind of carton, for one stop. Cartons stand upright in rows, centred on the deck, with some rows turned if that overhangs less. Pinwheel patterns aren't tried, so a layer that fits only that way is marked as overhanging. On a square deck, every layer lies with its longer side along the pallet.
- **Crushing.** A layer carries all that's above it. Under a smaller layer, the load falls on the fewest cartons whose area could cover that layer. Nothing is allowed for jolts or damp. To be exactly at a limit isn't a fault.
- **Overhang** has two limits: past the deck, and past the layer beneath.
- **Restacking.** The driver piles whatever is in the way beside the pallet, so that pile is upside down, and then puts it back in its old order. The pile is checked for crushing, and the rebuilt pallet for that and for overhang past the layer beneath.
- **The driver's steps** go from the top down, with one "Deliver" or "Lift off" for each unbroken stretch of such layers, and then one "Put back". All that he lifts goes on one pile.
- **A swap** exchanges two layers of one pallet. It's offered only if it clears or eases a fault, and makes none new or worse, and every layer keeps its stop. A burial is measured by the layers to lift, and not by their weight. A pallet is offered one at a time, so it may have a sound order that swaps don't reach. None is offered on a pallet that has a query, or more than 24 layers.
- **A swapped line** takes its remark with it. Its indent, bullet (-, * or •) or layer number stays where it was. A swap is refused if Undo couldn't put every character back, as when the dots of `... 8 flour` would join the other line's `1.`. It's still offered, and Accept then changes nothing and says so.
- **Undo** ends at a reload, when you open other sheets, or when another tab changes your work. Ctrl+Z does what the Undo button does, and Ctrl+Shift+Z what Redo does. In the sheet or the carton list, Ctrl+Y redoes too, and the browser's own Undo and Redo use the same history, whenever its menu offers them.
- **House limits** are shared by your sheets and the samples. Undo doesn't cover them, so the page asks before it restores the usual ones. In one of their fields, Ctrl+Z only goes back to the figure that's in force.

## The rules, and how each is checked

The proofs cover calls that return. They don't show that the code never panics. They start from the cartons and layers as they were read, and take the decisions above as given. rules/measures.stet states those decisions apart from the code, and a test compares its crushing and ledges with a driver who moves one layer at a time.

Below, a **ledge** is overhang past the layer beneath, and a layer's **outline** is the rectangle that its overhang is measured from.

| Rule | Proved | Only tested |
|-|-|-|
| No line is lost | Every line of the text is on just one pallet or above the first heading, in order and as typed. A pallet starts at each line that's read as a heading, and has that heading's deck or else the house's. Every layer that's read is checked | |
| A line that can't be understood is queried, and its pallet is never passed | A line with words is a layer or a query, unless it starts as a caption, a route or a heading does. A pallet is sound just when it has layers, no query and no fault | Reading the carton list and each line: what its words and its remark are, how it starts, what it means, which route it's under, and whether it's queried |
| A layer is only checked with the figures of the carton whose whole name it gives | Every layer has the figures of a listed carton that isn't queried, and its line has all the words of that carton's name, together and in order | That the line's other words are just its count, packaging and stop, that a whole name is accepted, which spellings are the same word, and which cartons a query names. The list's index is compared with a search of the whole list |
| A layer never gets its stop from another pallet, or from across a route or a queried line | A layer that's read as giving no stop has the same stop as the layer before it on its pallet. That stop was written on the same pallet, with no route or query since | Which lines give no stop, that such a line is accepted when it has a run to join, and the "from line" number |
| No carton below a header is used | | On generated carton lists |
| No two pallets have the same name, unless a route lies between them | Where two pallets have one name, a route that was read comes after the first one's last layer, and before the second one's heading | What a heading's name is, that a new name is accepted, and the line that the query gives |
| No word of a heading, or before a route's colon, is silently ignored | | That each is allowed, is in a remark or gets its line queried, on generated headings and routes |
| A pallet is never passed because two plainly different names on it were taken for one stop | | That no buried delivery is sound, on generated routes. "What it can't catch" has the exceptions |
| "Passed for loading" covers the whole sheet | It's given just when there's a pallet, every pallet is sound, and no line anywhere is queried | The counts under it |
| A sound pallet is safe to load | A pallet has no faults just when it's within the height and weight limits, nothing is under a later stop's goods, and all along the route no layer is crushed, even by a smaller one, or is too far past the deck or the layer beneath | |
| Every fault is found, and no other | As built, in each side pile and after each restacking, no fault is missed, invented or repeated, and each has the right excess. Harm that carries on from one stop to the next is marked where it starts, and again only where it gets worse | That each is noted on its own line, with its arithmetic |
| A layer's outline has room for its cartons | Every carton has a spot of its own size inside the outline, and no two overlap | That the outline is no larger than the cartons need. A larger one could hide a ledge. That the pattern is chosen for the pallet's own deck, and that no plain grid overhangs less |
| A pallet's marks are the same whichever way round a carton's length and width are listed | The search for a layer's pattern finds the same one either way. On a square deck, its outline is never wider than it's long | That the stamps and notes are then the same, on drawn pallets. A note's arithmetic quotes the sizes as they're listed |
| The driver lifts only what's in the way | Which layers arrive, are lifted, are delivered and go on at each stop. The pile is upside down, and the pallet keeps its order | The warnings on a stop's page |
| Each of the driver's steps takes only what's then on top of the pallet or the pile | The stretches to deliver or lift off are the arriving layers from the top down, as far as the last one for this stop. Each is all to deliver or all to lift, and the two kinds take turns | The steps' words, and what's put back. A driver follows them on drawn pallets |
| A swap keeps every carton and its destination | Swapping gives the same layers, with two in each other's places. After an offered swap, each layer that gives no stop still stands on a layer for the same stop | That an offered swap doesn't put such a layer just after a route. If it did, Accept would refuse it |
| A swap never brings a new fault | After an offered swap, no fault is new or worse, on any layer at any stop, and one is gone or eased. No layer is crushed or on a ledge sooner or worse than it would have been. None is offered or accepted on a pallet with a query | What the margin says it would mend |
| A swap is offered if one would help and keep every stop | That's so on a pallet that's To correct, has up to 24 layers and gives a stop on every layer | That it's so on a pallet where a layer gives no stop. That the best swap is chosen and shown, and when the margin says that a swap needs the stops written |
| Accepting a swap leaves all other text as typed | The two layers trade places between their own lines. Each line keeps its indent, its bullet or number and its trailing spaces, and every other byte is unchanged | Where a bullet or a number ends, and that an ordinary swap isn't refused |
| A move keeps every carton, with its stop, its route and its temperature | An offered move is off a pallet that has a route, and onto a new pallet or one with the same stops and temperature words. On both pallets, each layer that gives no stop still stands on a layer for the same stop. A move that passes the checks below leaves just as many layers of each carton, count, stop, route and temperature | What a heading's temperature words are. That the two pallets are under the same Route line, with no query between them |
| A move never brings a new or worse fault | After an offered move, no fault on either pallet is new or worse, the moved layer has none, and one on the old pallet is gone or eased. A new pallet is safe to load. No layer is crushed or on a ledge sooner or worse than it would have been. A move is offered only on a pallet that's To correct, has no swap and keeps a layer. The other pallet is new, Sound or To correct, and neither has over 24 layers | That a move is offered if there is one, that it's the best, and that it isn't then refused. Those are compared with a slow model, which types out every move on drawn sheets. What the margin and the carets say |
| Accepting a move leaves every other line as typed | The new text is the other lines in their order, and among them the moved one, with two lines before it if it starts a pallet | Where those go, what the two lines say, and that the moved line loses only its number |

Two rules are checked on every call, and the swap is refused if either fails. It's proved that no accepted swap skips them.

- The new text reads as the same pallets, with just those two layers exchanged.
- Exchanging them again gives back the old text, byte for byte.

A move has two such rules as well, and it's proved that no accepted move skips them.

- The new text reads as the same pallets, with the same queries, but for that one layer and any new pallet.
- Taking it straight back gives the old text, byte for byte.

What the page shows is only tested: the stamps, the notes, the drawings and the controls. So are saving, the history that Undo keeps, and undoing a swap or a move after changes to other pallets. That Ctrl+Z only gives a box a text that it has had before, in the same sheets, is tested in Chromium, by comparing the keys with the buttons after each kind of change. test/edit_menu.mjs tries the browser's own Undo and Redo.

## The code

The page is all in site/src.

- rules/ has the cartons, stacks, stops, runs, faults, swaps and moves. Its measures.stet and safety.stet say what those are proved to do, and lemmas.stet and move_lemmas.stet help to prove it.
- notation/ reads the carton list and the sheet.
- proof/ joins the two into verdicts, notes, side views, offers and corrected text.
- desk.stet has the state, and views/ draws it.

The scripts in test/ drive the built page in Chromium.

The page uses Stet's look, panes, code field, data table, undo history, tabs, menus, dialogs, toasts, shortcuts and icons. It leaves these:

- extra/diff_view and code_view's `Lines`, since the proof needs its own underlines, margin and transposition marks.
- extra/data_table for a note's arithmetic, which is a sum in a fixed order, with no column headings.
- extra/sortable, since the text is the only record of a pallet's order, and a drag could bring a new fault.
- uploads, since sheets are pasted, and tooltips, since the controls say what they do.
