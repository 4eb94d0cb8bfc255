# Reviews

Each says what was found at its own commit. The Ctrl+Z bug and the second review's bugs 1 to 4 have since been mended, and README.md gives the other findings as limits.

## 2027-01-08, at 06e069d

**Tried.** I read the code and its claims, and used the built page in Chromium with real keys and the clipboard: accepting, undoing, reloading, restoring a sample, two tabs and odd house limits. A scratch caller read about 150 odd cartons, routes and layers, most of them in runs. It also took 10,000 drawn sheets, half of them garbled, through about 20,000 accepts and undos. Nothing panicked, no layer was lost or changed its stop, and where nothing had been typed in between, undoing everything gave back the text. A keystroke took 0.2 s on 26 pallets of 23 layers, and 1.4 s on one pallet of 500.

### Bug: Ctrl+Z in a text box adds stale text to her work

It happens after the page itself has changed the box's text, by Accept, by the Undo button, by opening other sheets or from another tab. Start each case from a reload, and press Ctrl+Z with the cursor in the box.

1. **A layer is doubled, and the sheet is passed.** With the samples' cartons, the sheet is:

       Route: Corner Deli, Hill School
       Pallet A
       8 flour for School
       8 pasta

   Select the last line and delete it, click **Undo**, click in the sheet and press Ctrl+Z. Nothing should happen, since the deletion is already undone. Instead the sheet has `8 pasta` twice, and is "Passed for loading" with eight cartons that nobody ordered.
2. **A sample gets into My sheets.** With a carton list in My sheets, open "Monday's run" and delete the last line under **Cartons**. Open My sheets, click in the carton list and press Ctrl+Z. Her list should stay as it is, since README.md says that Undo ends when you open other sheets. Instead it gains `crisps 400x300x280 1.5kg holds 5kg`, with the sample's figures. The sheet does the same: the last line of "A tight fit", `10 pasta for Market Hall`, was added to her own pallet, and was still there after a reload.
3. **Undoing a swap brings back the sheet that she replaced.** Select all of "Monday's run" and paste over it the ticket's case 7: `Route: Corner Deli, Hill School`, `Pallet A`, `8 tinned tomatoes for School`, `8 crisps` and `8 flour`. Accept the swap, click in the sheet and press Ctrl+Z. That should undo the swap, as it does with the cursor outside the box. Instead the swap stays, and all of "Monday's run" is added below her sheet, which now has four pallets. In My sheets, it's her own previous sheet that's added.

There's no warning. The Undo button takes the added text out again, if she notices before a reload or before she opens other sheets.

### For the owner to decide

These are limits that README.md gives, so they aren't counted as bugs. I tried each, on the route `Corner Deli, Hill School` or one like it.

A bad sheet is "Passed for loading" in these cases:

- **A new stop that's only in a remark or a caption.** After `8 flour for Deli`, `8 pasta # for School` goes to the Deli, and so does `8 flour` under `Note: the rest are for Hill School`. The School's goods go to the wrong customer, and the burial isn't marked. Before runs were added, both were queried. Should a remark that names another stop end a run?
- **A layer that's taken for a caption.** `Note: 8 egs` is left off the pallet. So is `date: 12` if dates are listed, though `dates: 12` and `Date 12` are layers.
- **A pallet that's continued under a bare `Pallet`.** `8 crisps for School`, `Pallet`, `8 flour for School` is two Sound pallets.
- **A route that's misread.** `Route: School (2), Deli (1)` calls at the School first, and `Route: Tesco and Tesco Express` is one stop, so a buried delivery passes on either.
- **Words that pass for a name.** `Pallet EU6` is checked on the house's deck, and an unlisted `4 apple juice` is apples for Juice Bar.
- **A header that starts with #.** Under `# name,l,w,h,limit,weight`, the last two columns are still read as the weight and then the limit.

The margin or a stamp can mislead in these:

- **A run hides a move, and nothing says so.** Take `10 flour for School`, then `10 flour`, `10 pasta` and `10 crisps` twice each. It's too tall, and the margin says only "No single swap or move would safely help here." With `for School` on the last line, it offers "Move line 9 to a new pallet? That makes the pallet sound." A swap gets a hint in that case. Should a move get one too?
- **A second route that isn't recognised.** `Rte 2: Hill School, Corner Deli` is queried, which holds back the sheet. But the pallets below it are checked against the first route, so one with the School's goods under the Deli's is stamped Sound.
- **A second van that only `Van: 4` announces.** A layer is offered a move onto its pallet.

One more is harmless, and isn't in README.md. A carton whose name starts with a number can't have its count last, so `7 Up x8 for School` is told that "Up x8" isn't in the carton list. `8 7 Up` is read.

## 2027-01-08, second review, at 0f3bd20

**Tried.** I looked where the first review didn't, in the built page in Chromium: the stops' pages, the arithmetic, other decks, the wording of cartons and long carton lists. On 500 drawn pallets, 2,000 stops' pages agreed with a model of my own on crushing, burial and which layers are lifted, and 906 opened sums added up. Nothing panicked. The arrow keys, a double click on Accept, a narrow window, a killed browser and full storage gave no trouble. No code has changed, so the Ctrl+Z bug above is still open.

These bugs are worst first. They use the usual limits, and the samples' cartons unless others are given.

### Bug 1: a carton's limit is taken for its weight, and a crushed pallet is passed

Add `buns - 400x300x200 - 5kg max - 12kg each` to the cartons. The sheet is:

    Route: Deli
    Pallet A
    8 buns for Deli
    8 pasta for Deli

The carton weighs 12 kg and holds 5 kg, so line 3 is "Crushed: 48 kg on a layer that holds 40 kg". A query would be right too, since README.md says that a line is queried "if its words say otherwise", and `5kg max, 12kg each` is. Instead the buns are read as weighing 5 kg and holding 12 kg, and the sheet is "Passed for loading". It's the same with `(5kg max) 12kg each` and `5kg max. 12kg each`. `(5kg limit) (12kg)` and `5kg stacking limit – 12kg each` are also read the wrong way round.

### Bug 2: with a wholesaler's whole carton list, typing one line takes minutes

Paste a list of cartons with three-word names and six columns, such as `acme organic flour`, 400, 300, 200, 6, 90. Paste a sound sheet of 26 pallets with 7 layers each, and type `8 acme organic flour for Deli` at its end, at five keys a second. That should take about 6 s, however many cartons are listed and unused. README.md gives no limit for the list, and puts a keystroke on 26 pallets at 0.2 s or less. Instead the page falls behind:

| Cartons listed | One keystroke | The whole line |
|-|-|-|
| 200 | 0.4 s | 9 s |
| 3,000 | 2.3 s | 57 s |
| 10,000 | 7 s | 183 s |

### Bug 3: a square deck gets an overhang that isn't there

    Route: Deli
    Pallet A 1200x1200
    4 apples for Deli
    3 apples for Deli

It should be passed, since three cartons can stand squarely on four of the same. Instead line 4 is noted "Overhang: 200 mm past line 3", and she's offered a whole new pallet for it. So is `4 apples` on `8 flour`, though both layers are 1200 × 800 mm, and pass on the smaller house deck. Both sheets are passed if the same apples are listed as `400x600x180` in place of `600x400x180`. The guide has this deck as an example.

### Bug 4: the driver's steps are in an order that can't be followed

    Route: Corner Deli, Hill School
    Pallet A
    8 flour for Deli
    8 tinned tomatoes for School
    8 pasta for Deli

The pasta is on top, so it has to come off first, and then the tomatoes and the flour. Instead Corner Deli's page says "1. Lift off 8 tinned tomatoes (80 kg), into a pile beside the pallet. 2. Deliver 8 pasta, then 8 flour (144 kg)." The tomatoes are still under the pasta at step 1. Of the 658 drawn stops that had something to lift, 229 had such steps.

### Bug 5: two vans that make the same calls are shown as one

    Route van 1 06:00: Corner Deli, Hill School
    Pallet A
    8 flour for School
    8 pasta for Deli

    Route van 2 14:00: Corner Deli, Hill School
    Pallet B
    10 flour for School
    6 eggs for Deli

Each van has its own Route line, as README.md asks, so each should have its own pages, with 8 cartons for the Deli in the morning and 6 in the afternoon. Instead one page says "14 cartons to deliver", and lists both pallets with no word of the vans. With `Corner deli` in the second route, they do get their own pages.

### Bug 6: an empty cell shifts a carton's figures, if its name ends in a number

The row `cola 330,400,270,125,9,` has no stacking limit, so it should be queried, as it is with tabs. Instead it's read as "cola", 330 × 400 × 270 mm, weighing 125 kg and holding 9 kg. `8 cola for Deli` is then "Too heavy: 1025 kg", and `4 cola for Deli` is passed at 525 kg. Rows with semicolons or bars are misread in the same way.

### For the owner to decide

These are more of README.md's limits that could hurt. I tried each, and the first review's list doesn't have them.

- **A sheet that's written from the top down.** Under `Note: top layer first`, `8 flour for School` and `8 crisps for Deli` are passed. Built that way, the Deli's crisps are buried and crushed.
- **A deck that's only in words.** `8 flour` is passed on the house's deck under `Pallet B # half pallet`. Under `All on euro pallets`, which is queried, `10 flour` is stamped Sound, though it overhangs a euro pallet.
- **A ditto of `,,`.** After `8 eggs` and `8 flour`, it's read as a blank line and the sheet is passed. A second layer of flour would crush the eggs.
- **A long carton in centimetres, with no unit.** `leeks 130x30x20 12 50` is read in millimetres with no query, so `4 leeks` are passed, though each is longer than the deck.
- **Arrows such as `➔` and `⇒`.** README.md says that arrows divide a route, but `Route: Deli ➔ School` is one stop. With their goods on different pallets it's passed, and one page has both deliveries.
