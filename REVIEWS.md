# Reviews

## 2027-01-08, at 06e069d

**Tried.** I read the code and its claims, and used the built page in Chromium with real keys and the clipboard: accepting, undoing, reloading, restoring a sample, two tabs and odd house limits. A scratch caller read about 150 odd cartons, routes and layers, most of them in runs. It also took 10,000 drawn sheets, half of them garbled, through about 20,000 accepts and undos. Nothing panicked, no layer was lost or changed its stop, and where nothing had been typed in between, undoing everything gave back the text. A keystroke took 0.2 s on 26 pallets of 23 layers, and 1.4 s on one pallet of 500.

### Bug: Ctrl+Z in a text box adds stale text to her work

It happens after the page itself has changed the box's text, by Accept, by the Undo button, by opening other sheets or from another tab. Start each case from a reload, and press Ctrl+Z with the cursor in the box.

1. **A layer is doubled, and the sheet is passed.** With the samples' cartons, the sheet is:

       Route: Corner Deli, Hill School
       Pallet A
       8 flour for School
       8 pasta

   Select the last line and delete it, click **Undo**, click in the sheet and press Ctrl+Z. Nothing should happen, since the deletion is already undone. Instead the sheet has `8 pasta` twice, and is "Passed for loading" with eight cartons that nobody ordered.
2. **A sample gets into My sheets.** With a carton list in My sheets, open "Monday's run" and delete the last line under **Cartons**. Open My sheets, click in the carton list and press Ctrl+Z. Her list should stay as it is, since README.md says that Undo ends when you open other sheets. Instead it gains `crisps 400x300x280 1.5kg holds 5kg`, with the sample's figures. The sheet does the same: the last line of "A tight fit", `10 pasta for Market Hall`, was added to her own pallet, and was still there after a reload.
3. **Undoing a swap brings back the sheet that she replaced.** Select all of "Monday's run" and paste over it the ticket's case 7: `Route: Corner Deli, Hill School`, `Pallet A`, `8 tinned tomatoes for School`, `8 crisps` and `8 flour`. Accept the swap, click in the sheet and press Ctrl+Z. That should undo the swap, as it does with the cursor outside the box. Instead the swap stays, and all of "Monday's run" is added below her sheet, which now has four pallets. In My sheets, it's her own previous sheet that's added.

There's no warning. The Undo button takes the added text out again, if she notices before a reload or before she opens other sheets.

### For the owner to decide

These are limits that README.md gives, so they aren't counted as bugs. I tried each, on the route `Corner Deli, Hill School` or one like it.

A bad sheet is "Passed for loading" in these cases:

- **A new stop that's only in a remark or a caption.** After `8 flour for Deli`, `8 pasta # for School` goes to the Deli, and so does `8 flour` under `Note: the rest are for Hill School`. The School's goods go to the wrong customer, and the burial isn't marked. Before runs were added, both were queried. Should a remark that names another stop end a run?
- **A layer that's taken for a caption.** `Note: 8 egs` is left off the pallet. So is `date: 12` if dates are listed, though `dates: 12` and `Date 12` are layers.
- **A pallet that's continued under a bare `Pallet`.** `8 crisps for School`, `Pallet`, `8 flour for School` is two Sound pallets.
- **A route that's misread.** `Route: School (2), Deli (1)` calls at the School first, and `Route: Tesco and Tesco Express` is one stop, so a buried delivery passes on either.
- **Words that pass for a name.** `Pallet EU6` is checked on the house's deck, and an unlisted `4 apple juice` is apples for Juice Bar.
- **A header that starts with #.** Under `# name,l,w,h,limit,weight`, the last two columns are still read as the weight and then the limit.

The margin or a stamp can mislead in these:

- **A run hides a move, and nothing says so.** Take `10 flour for School`, then `10 flour`, `10 pasta` and `10 crisps` twice each. It's too tall, and the margin says only "No single swap or move would safely help here." With `for School` on the last line, it offers "Move line 9 to a new pallet? That makes the pallet sound." A swap gets a hint in that case. Should a move get one too?
- **A second route that isn't recognised.** `Rte 2: Hill School, Corner Deli` is queried, which holds back the sheet. But the pallets below it are checked against the first route, so one with the School's goods under the Deli's is stamped Sound.
- **A second van that only `Van: 4` announces.** A layer is offered a move onto its pallet.

One more is harmless, and isn't in README.md. A carton whose name starts with a number can't have its count last, so `7 Up x8 for School` is told that "Up x8" isn't in the carton list. `8 7 Up` is read.
