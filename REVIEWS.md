# Reviews

## 2027-01-09, of f3fa721

Unless a case says otherwise, it begins with only PO-7, from Acme, for 10 boxes of GLUE at $10.00 a box, with 12 pieces in a box and tolerances of 2% and $25.00. Dates are keyed month first, and today is 2027-01-09.

### What was tried

I read the rules and the views, and worked the page in Chromium with real keys and clicks: odd dates, codes, numbers and pastes, the largest amounts, fast typing, double clicks, shortcuts inside forms, correcting earlier papers, replacing the books and undoing that, two tabs, a killed browser and full storage. 200 random books for one item, with rejects, mixed units, overcharges and credits with and without ticks, were restored and checked against separate arithmetic. None broke a rule on pieces, tolerances or adding up.

### Bug

**1. An invoice whose date can't be read is posted anyway, under a date that nobody keyed. A duplicate can then become payable.**

- **Input.** Deliver 10 boxes. Post A-1 for 5 boxes, dated 12/15/2026. Key a copy of it numbered R-77, with a short year: from the Supplier field, type `Acme⏎R-77⏎121526⏎50⏎7⏎GLUE⏎5⏎⏎10⏎`, and press Ctrl+Enter.
- **Right answer.** Posting is refused until the date is mended, as it is in the delivery form. With the year in full, R-77 is held whole as a probable duplicate, since it has the same total and a date within a week.
- **What it did.** The field changed to 12/15/2027, and a notice said "Enter the year in full." But the grid showed the invoice as ready, and it was posted: "Posted R-77: $50.00 payable, $0.00 held." It's listed as dated 2027-12-15, and "Ready to pay".
- **Other ways in.** `11312026`, a day that doesn't exist, is posted as 2027-11-03 while the field still shows 11/31/2026. A date with its month deleted is posted with the date that was there before. If Ctrl+Enter is pressed from the date field itself, the invoice is posted before any notice shows.

### For the owner to decide

These follow from choices or gaps that README.md names, apart from the order form's refusal in 4. Each was seen, and could hurt. The likeliest come first.

1. **Rejected pieces that are also ticked count twice.** Deliver 10 boxes with 24 pieces rejected, post A-1 for 10, and pay $80.00. Credit those 2 boxes for $20.00, and tick "Went back", since they did. Acme is said to owe $20.00 back, with $20.00 held, though it's square. The form's warning of this goes once the amount is keyed, which is before the tick is reached. Should it ask when the item has rejects?
2. **A return with no tick is payable on another invoice.** Deliver 5 boxes, post A-1 for 5 and A-2 for 3, and credit 2 boxes on A-1 without the tick. A-2 has $20.00 payable for them. Once that's paid, adding the tick is refused.
3. **A paper that's entered again under another spelling counts twice, with no question.**
   - Credit notes CN-5512 and 5512, each for 2 boxes and $20.00 on the same day, leave $40.00 owed back on a paid invoice. Invoices and delivery notes with those numbers would be held or asked about.
   - Delivery notes 2026-007 and 2026-7, or DN-5510 and DN-551O, each for the same 5 boxes, make an invoice for 10 wholly payable.
   - With 10 boxes delivered, invoice 2026007 for 4 is payable after 2026-7 for 5.
4. **Punctuation is ignored even where it tells two things apart,** and there's no way to overrule that.
   - On an order for PIPE-15 at $40.00, with 10 boxes delivered, a pasted line for 10 boxes of PIPE-1.5 at $38.00 becomes PIPE-15, "Matched", with $380.00 payable.
   - An order for both M8x1.25 and M8x125 is refused: "M8X125 is on the order twice."
   - Delivery note 2027/11/2 is refused after 2027/1/12, and credit note CN-2027-11-2 after CN-2027-1-12.
5. **A keyed code that isn't on the order can find another item.** If the order has PPR, "Pink paper", keying INK gives PPR, and the line is "Matched" and payable.
6. **A tab from before ticks makes returned pieces payable.** With the books of 2, but ticked, a tab left open on 7e53726 showed $20.00 payable on A-2. Entering a delivery there dropped the tick for every tab, with no warning.
7. **Two tabs that save at the same instant lose a payment.** Both said "Recorded", and one invoice was payable again. At 20 ms apart, both payments were kept.
8. **An invoice at exactly the order's price can be held for a cent,** and not only on a very small line. With both tolerances at zero, 999 pieces at the order's $0.125 come to $124.88, and $0.01 is held as "Price too high".
9. **A long-running order slows the delivery form,** which README.md's times leave out. With 30 items, 365 deliveries and 52 invoices on one order, each key took 1.4 s and saving took 2.9 s. With 20 items and 52 of each, a key took 0.1 s.

## 2027-01-09, a second review, of 804d53b

The code hasn't changed since the review above, so its bug and its gaps are still open. The cases begin as its cases do. Invoices are Acme's, for GLUE on PO-7 at $10.00 a box, and dated 01/05/2027 unless a case says otherwise.

### What was tried

I read the rules and the views, and worked a release build in Chromium, where the first review hadn't looked: releases that meet corrections, the list of suppliers, leaving a cell half keyed, copying within the grid, a run's CSV, searching and sorting, time zones, a tab that's frozen or comes back by Back, and backups that are cut short or doubled. An invoice of 1,000 lines and books of 5,000 invoices worked, and no step took over about 5 s.

About 1,500 random steps went through the real forms, on two orders of two items, with payments, deductions, amendments, removals and Undo. After each, the list of invoices was checked against separate arithmetic. Every invoice added up, the total payable stayed within the good pieces and the cash tolerances, and nothing panicked.

### Bugs

None of these pays for a piece twice.

**1. A release is forgotten when the first of the invoices that it answered for is corrected or removed. Once the released invoice is paid, that correction or removal is refused.**

- **Input.** Deliver 10 boxes. Post A-1, A-2 and A-3, each for 2 boxes. Mark A-2 and then A-3 "Not a duplicate". A-3's page lists both A-1 and A-2 as what it's like. Then correct A-1's date to 12/05/2026, or remove A-1.
- **Right answer.** A-3 stays payable. README.md says, under "What's proved", that "One release answers for all the invoices that it's like". Neither A-2 nor A-3 has changed, so they're no more alike than when the clerk answered.
- **What it did.** A-3 went back to "Probable duplicate", with $20.00 held and no warning. If A-3 is paid first, the correction and the removal are both refused: "$20.00 has been paid on A-3, and this would leave only $0.00 payable." So a wrong, unpaid invoice can't be removed without taking back a real payment on another.

**2. Correcting only an invoice's date lets a released invoice jump the queue and take other invoices' pieces. Once those are paid, the date can't be corrected.**

- **Input.** Deliver 5 boxes. Post A-1 for 2 boxes, A-2 for 2 and A-3 for 3, and then mark A-2 "Not a duplicate". A-1 has $20.00 payable and A-3 has $30.00, and A-2 waits for a delivery. Pay both. Then correct A-1's date to 12/05/2026.
- **Right answer.** The date changes, and no figure does. README.md says that a paid invoice's date can be corrected, and no quantity, price or delivery has changed.
- **What it did.** It refused: "$20.00 has been paid on A-1, and this would leave only $0.00 payable." The grid beneath showed A-1 with $20.00 payable and nothing held.
- **With less paid, it's accepted and moves the money.** If only A-3 is paid, A-1 goes from "Ready to pay" to $20.00 held as "Not delivered", and A-2 becomes payable. If nothing is paid, $20.00 moves from A-3 to A-2, and nothing says so.

**3. The grid ignores the keyboard after a dialog is opened from a half-keyed cell.**

- **Input.** From the Supplier field, type `Acme⏎A-1⏎⏎50⏎7⏎GLUE⏎5`, with no Enter after the 5. Press Alt+N and save a delivery, or press F1 and then Escape. Go on with `⏎⏎10⏎`.
- **Right answer.** The line is finished at $10.00, as it is when the dialog is opened between cells.
- **What it did.** Every key was dropped, and the line still said "Needs a price". Enter, an arrow, F2 and typing did nothing until I left the grid with Tab and came back.

### For the owner to decide

Each was seen, and could hurt. The likeliest come first.

1. **Enter saves a delivery before its rejects are keyed.** In the grid, Enter goes on to the next cell. With A-1 waiting for 10 boxes, I typed `10⏎⏎24⏎` from the delivery's Received field, meaning 24 pieces rejected. The first Enter saved it with none, and all $100.00 became payable. README.md says that Enter saves a credit note, but not a delivery.
2. **Enter swaps a new supplier's name for a known one that contains it.** With an order from Northern Steel, a new order typed as `Steel⏎` was saved as Northern Steel's. If PO-7 is Acme Tools's, an invoice typed as `Acme⏎` is posted as theirs and is payable. Tab keeps what was typed.
3. **A delivery note that's entered on two of a supplier's orders counts on both, with no question.** DN-1, for 5 boxes of GLUE on the same supplier's PO-7 and PO-8, made $50.00 payable on each. One note may cover two orders, but should it ask when the item and the quantity are the same too?
4. **A released invoice can be corrected into the likeness of another, and isn't held.** Post A-1 for 2 boxes, dated 11/02/2026, and post and pay A-2 for 3, with 10 delivered. Post another A-1 for 4, and release it for its number. Correct it to 3 boxes. It now has A-2's total and date, and has $30.00 payable, though A-2 was never shown.
5. **A paid invoice can't be corrected to a date near another with its total.** Post A-1 for 2 boxes, and A-2 for 2 dated 01/06/2026 by a slip, and pay both, with 10 delivered. Mending the year is refused, since A-2 would be a probable duplicate, and there's no way to say that it isn't one.
