# Pallet Sheet Proofreader

Paste a pallet build sheet, and it comes back as a corrected proof. Red notes mark crushed layers, overhang, excess height or weight, and buried deliveries, and each opens its arithmetic beside a side view. Blue pencil queries what can't be understood, and offers swaps to accept or undo. The later pages follow the route stop by stop.

It runs in the browser with no server, and keeps your work there. It's written in Stet, whose pages are experimental, and has been tried only in Chromium.

    stet run --watch    # serves it at http://127.0.0.1:8080
    stet test           # needs Node 22.15 or later, and Chromium
    stet prove
    stet release        # writes the site to site/dist

## Using it

The page opens on one of four samples. For your own work, choose **Sheets and samples**, then **My sheets**. Under **Cartons**, give each carton's size, its weight and the most that one can have on top. Six columns from a spreadsheet will do too.

    flour 400x300x200 12kg holds 90kg
    eggs: 40 × 30 × 24 cm, 7.5 kg, max 12 kg

Under **Sheet**, give the route, and then each pallet **from its bottom layer up**.

    Route: Corner Deli, Hill School

    Pallet A euro
    8 flour for Hill School
    eggs x8 -> deli   # a remark

Set your own figures under **House limits**. The tabs or the arrow keys turn the pages, and **Guide** has more of the notation.

## Routes and headings

**A route** is divided by commas, semicolons, bars, tabs, arrows or "then". If it has none of those, it's divided by a dash (-, – or —) or a slash with a space on each side. So `Co-op - Bay Hotel` is two stops, and so is `Tesco - High Street, Co-op`. A comma at the end counts, so `Tesco - High Street,` is one.

**"And" and "to"** never divide a route, since "Rose and Crown" is one customer. But where two layers of one pallet reach the same stop by name, and each name has a word that the other lacks, the later line is queried. Case and plurals don't matter. A layer that gives only a stop's number isn't compared, and nor is a line that's already queried.

**A heading** starts with "Pallet" or "Plt", and may have only these, each optional:

- first, a name with no spaces, which is one or two letters, or else has a digit in it;
- one deck, in millimetres, as in `1000x600` or `1000 × 600 mm`, or as "euro", "eur" or "epal";
- the words "chilled", "frozen" and "ambient", which change nothing.

Other words go after a #. A heading with anything else is queried, and starts no new pallet. As on any line, ordinary punctuation is forgiven, and a sign such as ?, ! or / counts as a word. A layer of a carton called "pallet wrap" is still a layer.

A size or an aside isn't taken for a name, so `Pallet 120x80cm` and `Pallet 2(half)` are queried. A name such as `EUR1` gives a euro deck, unless the heading gives another.

**A line that could be a mistyped layer** is queried, though it starts as a route does, or as a caption such as `Van: 3`. That's so if the words before its colon name a stop, as in `Van: 8 fluor` on a route with Van Dyke, or if a route lists just cartons, as in `Stops 1 and 2: 8 flour`. A plain `Route:` isn't taken to name a stop. `Unit 4: flour` is queried too, since its only number is in the stop's name. So is a line with a word processor's line break in the middle of it, which could hide a layer in a remark.

**What these rules can't catch.** The proof says how each line was read, so look at a route's stops and a pallet's deck there.

- Two customers who were read as one stop pass unnoticed if one's name has all the other's words, as in `Tesco and Tesco Express`, if a layer gives only the stop's number or only words that they share, or if their goods are on different pallets.
- A route of just `Tesco - High Street` is read as two stops.
- Whatever is shaped like a name is one. So `Pallet ok` in the middle of a pallet starts a new one, as `Pallet # liner` does, and `Pallet EU`, `Pallet 1/2` and `Pallet 2-half` are on the house's deck.
- A remark is never read, and a # starts one unless a digit follows it. So `Pallet #A euro` is on the house's deck too.
- What follows a caption (Date, Van, Vehicle, Driver or Note) is never read, so `Note: add 8 flour for Deli` adds no layer.
- Nothing checks that chilled or frozen goods are on the right pallet.

## What the spec left open

These are the builder's decisions, and a warehouse should check them against its own practice.

- **A layer** has one kind of carton, for one stop. Cartons stand upright in rows, centred on the deck, with some rows turned if that overhangs less. Pinwheel patterns aren't tried, so a layer that fits only that way is marked as overhanging.
- **Crushing.** A layer carries all that's above it. Under a smaller layer, the load falls on the fewest cartons whose area could cover that layer. Nothing is allowed for jolts or damp. To be exactly at a limit isn't a fault.
- **Overhang** has two limits: past the deck, and past the layer beneath.
- **Restacking.** The driver piles whatever is in the way beside the pallet, so that pile is upside down, and then puts it back in its old order. Both the pile and the rebuilt pallet are checked.
- **A swap** exchanges two layers of one pallet. It's offered only if it clears or eases a fault, and makes none new or worse. A pallet is offered one at a time, so it may have a sound order that swaps don't reach. None is offered on a pallet that has a query, or more than 24 layers.
- **A swapped line** takes its remark with it. Its indent, bullet (-, * or •) or layer number stays where it was. A swap is refused if Undo couldn't put every character back, as when the dots of `... 8 flour` would join the other line's `1.`.
- **A query above the first heading** holds back the sheet's verdict, but not the pallets under it.
- **House limits** are shared by your sheets and the samples. Undo doesn't cover them, and starts over when you reload or open other sheets.

## The rules, and how each is checked

The proofs cover calls that return. They don't show that the code never panics. They start from the cartons and layers as they were read, and take the decisions above as given. rules/measures.stet states those apart from the code, and a test compares their crushing and ledges with a driver who moves one layer at a time.

| Rule | Proved | Only tested |
|-|-|-|
| No line is lost | Every line of the text is on just one pallet or above the first heading, in order and as typed. A pallet starts at each line that's read as a heading, and has that heading's deck or else the house's. Every layer that's read is checked | |
| A line that can't be understood is queried, and its pallet is never passed | A line with words is a layer or a query, unless it starts as a caption, a route or a heading does. A pallet is sound just when it has layers, no query and no fault | Reading the carton list and each line: what its words and its remark are, how it starts, what it means, and whether it's queried |
| No word of a heading is silently ignored | | That each is understood, is in a remark or gets its line queried, on generated headings |
| A pallet is never passed because two plainly different names on it were taken for one stop | | That no buried delivery is sound, on generated routes |
| "Passed for loading" covers the whole sheet | It's given just when there's a pallet, every pallet is sound, and no line anywhere is queried | The counts under it |
| A sound pallet is safe to load | A pallet has no faults just when it's within the height and weight limits, nothing is under a later stop's goods, and all along the route no layer is crushed, even by a smaller one, or is too far past the deck or the layer beneath | |
| Every fault is found, and no other | As built, in each side pile and after each restacking, no fault is missed, invented or repeated, and each has the right excess. A stop is blamed only for what it makes worse, but whatever harms a layer has a fault by then that's at least as bad | That each is noted on its own line, with its arithmetic |
| A layer's outline has room for its cartons | Every carton has a spot of its own size inside the outline, and no two overlap | That the pattern is chosen for the pallet's own deck, and that no plain grid overhangs less |
| The driver lifts only what's in the way | Which layers arrive, are lifted, are delivered and go on at each stop. The pile is upside down, and the pallet keeps its order | The instructions and warnings on a stop's page |
| A swap keeps every carton and its destination | Swapping gives the same layers, with two in each other's places | |
| A swap never brings a new fault | After an offered swap, no fault is new or worse, on any layer at any stop, and one is gone or eased. No layer is crushed or on a ledge sooner or worse than it would have been. On up to 24 layers, the search finds such a swap if there is one. None is offered or accepted on a pallet with a query | That the best one is chosen and shown, and what the margin says it would mend |
| Accepting a swap leaves all other text as typed | The two layers trade places between their own lines. Each line keeps its label and its trailing spaces, and every other byte is unchanged | Where a label ends, and that an ordinary swap isn't refused |

Two rules are checked on every call, and the swap is refused if either fails. It's proved that no accepted swap skips them.

- The new text reads as the same pallets, with just those two layers exchanged.
- Exchanging them again gives back the old text, byte for byte.

The notes, the drawings and the controls are only tested, and so are saving and the history that Undo keeps.

## The code

It's all in site/src.

- rules/ has the cartons, stacks, stops, faults and swaps. Its measures.stet and safety.stet say what those are proved to do, and lemmas.stet helps to prove it.
- notation/ reads the carton list and the sheet.
- proof/ joins the two into verdicts, notes, side views and corrected text.
- desk.stet has the state, and views/ draws it.

The page uses Stet's look, panes, code field, data table, undo history, tabs, menus, dialogs, toasts, shortcuts and icons. It leaves these:

- extra/diff_view and code_view's `Lines`, since the proof needs its own underlines, margin and transposition marks.
- extra/data_table for a note's arithmetic, which is a sum in a fixed order, with no column headings.
- extra/sortable, since the text is the only record of a pallet's order, and a drag could bring a new fault.
- uploads, since sheets are pasted, and tooltips, since the controls say what they do.
