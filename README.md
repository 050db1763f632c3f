# Matchbook

A keyboard grid that checks a supplier's invoice against orders and partial deliveries. As you key each line, it works out what can be paid now and why the rest is held. Holds clear as later deliveries are entered.

It's a web page with no server, written in Stet. Stet's pages are experimental, and this one has only been tried in Chromium.

    stet run        # serves it at http://127.0.0.1:8080, and needs Node 22.15 or later
    stet test       # runs the tests, some of them in Chromium
    stet prove      # proves the claims
    stet release    # writes the site to site/dist

A host has to serve site/dist at the top of its site, and answer unknown addresses with index.html.

## Using it

It opens on sample books, with an invoice in the grid and a few more to try. "Start your own books" empties them.

1. Enter an **order**, with its items, the size of their boxes and its two tolerances. Enter each **delivery** as it comes (Alt+N), with any pieces that were rejected. In its form, Enter goes on to the next field and then to the Save button, Shift+Enter goes back, and Ctrl+Enter saves from any field.
2. **Key an invoice.** Enter or Tab goes from cell to cell. `1041` finds PO-1041, a few letters find an item, a unit is `b` or `p`, and a skipped order repeats the one above. A dialog keeps the cell that you were keying, and you go on from there. Lines can be pasted from a spreadsheet. Under the grid is the current line's order, with the deliveries that the line draws on.
3. **Post it** with Ctrl+Enter, once its lines add up to its printed total.
4. To enter a **credit note**, open its invoice and press Alt+C. Its keys are a delivery's, and the new figures show as you key. For pieces that you returned, Space ticks their line's "Went back". The note is then listed on the invoice, where you can correct or remove it. The sample has one on HP-20871.
5. Under **Payments**, record what you've paid, and download the run as CSV. What a supplier owes back is deducted, and you see that before you record the run.

Any paper can be corrected, and recent steps can be undone until you reload or another tab saves. Undo asks before it takes back a payment. F1 lists the keys. The books are kept in the browser, and Books downloads or restores a backup. If what was saved can't be read, Books offers that for download too.

## The rules

The brief asks for three things:

- No delivered piece is paid for twice, and rejected pieces are never payable.
- Payable and held amounts add up to the invoice, to the cent, along with anything that's credited. What has been paid counts as payable here.
- Splitting an overcharge across several invoices never gets it past the order's tolerance.

Where it was silent, these hold:

- **Pieces.** A line draws on the oldest unbilled deliveries, by their dates, and never on more than was ordered. A delivery counts once it's entered, whatever its date. Lines wait their turn in the order of posting.
- **A delivery note** is refused if its order has one with the same number, apart from case, accents, spaces and punctuation. If it only has the same digits as others on its order, the page lists them and asks, since two depots may share digits. A number's digits are read as one run, without the zeros that begin it. So 5512 and DN-05512 are asked about after DN-5512, but 2026-7 isn't after 2026-007, and nor is a number with no digits. A correction is asked about only if it changes the number, however slightly.
- **Boxes.** A delivery is saved in pieces, however it was counted. So if you amend the size of a box after some have come, the page asks first, and any note that was counted in boxes is yours to correct.
- **The percentage** is tested on each line's price. If that's too high, the pieces are payable at the order's price, and the whole difference is held.
- **The cash tolerance** is one allowance for the whole order. Overcharges that pass the percentage are paid from it until it's gone, and the rest is held. An undercharge doesn't top it up.
- **Rounding.** A line's amount is rounded to the nearest cent, and the order's price for it is rounded down. So a cent that's gained by rounding counts as an overcharge, and can be held.
- **A probable duplicate** is from the same supplier as an earlier invoice. It has the same number, as below. Or it has the same total, and either a date within a week or a number with the same digits after any leading zeros, in which two neighbors may be swapped. It's held whole and draws nothing until you release it, correct it, or remove what it's like. A correction to another invoice that would end its hold is refused.
- **A release** ("Not a duplicate") answers for every invoice that was listed when you gave it, whatever then becomes of the others. So correcting or removing one invoice never undoes your answer about two others.
  - The invoice joins the back of the queue, and keeps that turn even once it's like no other.
  - A new or stronger likeness holds it again, if that's now the first of its strongest. Another release then gives it a new turn, and the earlier answers still stand.
  - A release frees no other invoice. But if a listed invoice has a release of its own, it isn't later held for the likeness that you were shown, unless it was being held for just that.
  - A release from before they had lists answers only for the first invoice that it was most like, and gives up its turn if its invoice comes to be like no other. So older books keep their figures.
- **Two invoice numbers are the same** if they have the same parts between their spaces and punctuation. Case, accents and invisible characters are ignored, O is read as 0 and I or L as 1, and then each part's leading zeros are dropped. So 2026-007, 2026-7 and 2026/O7 are one number, and so are INV-1042 and INV-l042. They're also the same if they match once the spaces and punctuation are taken out, as A-100 and A100 do. That comparison reads the same look-alikes, and drops zeros that don't come after a digit.
  - 30 and 03 are different numbers, and so are 2026-01-12 and 2026-11-02.
  - A number is missed if its parts are divided differently and its zeros differ too, as with 2026-7 and 2026007, or if it has another look-alike, such as S for 5. Then only its total can catch it.
  - An invoice that was first posted before parts were compared is never held for its parts, even once it's corrected, so older books keep their figures. A newer one is compared with old and new alike.
- **A pasted item** is found only by its whole code, or else by the whole description of just one item on its order, apart from case, accents, spaces and punctuation. Anything else is held as "Not on the order", once its line has a unit. Text that's pasted into a cell while you're editing it counts as keyed.
- **A hold that no delivery will clear** ends when you correct the invoice or amend the order. A line that's keyed before its order is entered needs that order's exact number, and its hold says so if it's near.
- **A payment stands.** A change that would leave an invoice with more paid than payable is refused, until the payment is taken back or a credit note covers it, as below. That goes for pieces that turn out bad once they're paid for, unless others make up for them, and for a higher percentage that would let an earlier invoice take cash tolerance that a later one was paid from. A corrected paper keeps its turn, unless that would undercut a payment, and then it goes to the back, along with its release if it has one. There it counts as the later of any two invoices that are alike.
- **A paid invoice keeps its number,** apart from case, accents, spaces and punctuation, until its payments are taken back. Its date, lines and orders can be corrected.
- **Posting.** An invoice or a correction is posted only if its lines come to exactly its printed total, and only under the date that you keyed, or the one that was offered and you left alone.
- **A date** has to be a real day, with its year in full. One that isn't counts as missing, on any paper. So does one that's keyed straight through and that the browser would mend unasked, as it makes a 13th month the 12th, or reads 1/15 as 11/5. Any part that you don't key stays as it was offered.

### Credit notes

A credit note settles rejects, returns or a high price on one posted invoice. Credited, payable and held amounts add up to that invoice, to the cent.

- **Entering one.** It has a number, a date, and for any of the invoice's lines an amount above zero, with or without a quantity. The amounts have to come to its printed total. It's refused if its supplier has a credit note with the same number, judged as new invoices' numbers are.
- **A quantity** is in boxes or pieces, or in the line's own unit if the line isn't on one of its supplier's orders. It's saved as it was keyed, so a credit in boxes follows an amended size of box. While a line is credited in the other unit, it has to stay on its order.
- **No change may leave a line credited for more** pieces or money than it billed, over all its credit notes. That goes for a smaller size of box too.
- **An invoice that has a credit note** can't be corrected or removed until its credit notes have been removed.
- **A credited line** keeps its turn, and is matched as if it billed only the pieces and the amount that are left. Its price is that amount over those pieces, and both tolerances test it. An amount that's left with no pieces is held as "Price too high". An order's billed pieces and amounts leave out what's credited. A credit with no tick doesn't say which pieces it's for, so if the line is still waiting for others, it's held as "Rejected" for as many as its order has had rejected and not replaced.
- **What a credit frees** goes to waiting lines in their turn, once all the note's lines have been taken off. A line keeps the pieces and the cash tolerance that it still needs, and gives back its newest pieces first. Entering a credit note never lowers what's payable on another invoice. Without a tick, pieces that went back count as good until you correct their delivery.
- **Duplicates** are judged on invoices as they were billed. A probable duplicate can be credited, and what's left of it stays held.
- **Owed back.** A credit note may leave its invoice with more paid than payable, and the supplier owes that back. Only an invoice with a credit note can have such an excess. Only entering, correcting or removing its own credit notes, or taking back a run, can add to it. So for pieces found bad after payment, enter the credit note and tick them, or enter it and then correct the delivery.
- **A run that pays a supplier** deducts what it owes back, up to the run's total for that supplier, and the rest waits. So a run may come to $0.00. The invoice that was first posted earliest is deducted from first, even if a correction has since sent it to the back.
- **A deduction** lowers what's paid on the credited invoice. It's a negative row under that invoice's number, after its supplier's payments in the run and its CSV. Taking a run back takes back its deductions too, and is refused if an invoice would have less than nothing paid.

### Pieces that went back

Each line of a credit note has a tick, "Went back". Pieces that went back aren't payable on any invoice.

- **A ticked line's quantity counts as rejected** on its order, and replacements or spare pieces make up for it. The delivery notes stay as they were keyed. Unticking the line, or removing its credit note, makes the pieces good again.
- **Tick them or correct their delivery, but not both.** A tick adds to what the delivery notes have as rejected, so pieces that are on both count twice. The page can't tell whether they're the same pieces, so it says how many count already, and asks whether these are further ones. The question starts on no, which saves nothing and leaves the form as it was keyed. It comes:
  - when a line gains a tick, or more ticked pieces, and its order's delivery notes have rejects of that item;
  - when a delivery is corrected to have more of an item rejected, and its order has ticked pieces of that item.
- **A tick needs a quantity, and a line that's on one of its supplier's orders.** While it's ticked, the line has to stay on that order. A probable duplicate's line can be ticked too.
- **No change may leave more pieces gone back** than the order's delivery notes say came and weren't rejected. That goes for correcting or removing a delivery, and for a larger size of box.
- **Which pieces.** The credit first frees what its lines no longer need. If too few good pieces are then unbilled, lines give theirs up, the last in turn first, along with the cash tolerance that they no longer need. The oldest unbilled pieces are the ones that went back, and only then do waiting lines get any.
- **A new credit note is refused if its ticks would lower what's payable on another invoice,** since entering one never does that. That can happen when its own invoice is still waiting for the pieces, or is a probable duplicate. Enter it without the tick, and correct the delivery. A correction may lower what's payable on another invoice, as any can, so long as no payment is undercut. That includes adding a tick.

## Limits

- Amounts are in dollars, before tax and freight. There are no cash refunds, and no credit note covers several invoices. A line that isn't on an order is held.
- Returned pieces with no tick are payable on another invoice. Once that has been paid for them, the tick can't be added.
- Pieces that are both ticked and rejected still count twice if you say that they're further ones, or if their rejects are on a new delivery, which isn't asked about. Books that already have both keep their figures.
- A paper that's entered again under another spelling can count twice, with no question. That goes for credit notes CN-5512 and 5512, for delivery notes 2026-007 and 2026-7, or DN-5510 and DN-551O, and for invoices 2026-7 and 2026007 with different totals.
- A delivery note that's entered on two of a supplier's orders counts on both, with no question.
- Punctuation is ignored even where it tells two things apart, and you can't overrule that. A pasted PIPE-1.5 finds PIPE-15, an order can't have both M8x1.25 and M8x125, and a delivery or credit note 2027/11/2 is refused after 2027/1/12.
- A keyed code that isn't on the order can find another item, as INK finds "Pink paper".
- In a Supplier field, Enter takes a known name that contains what you typed, so "Steel" becomes "Northern Steel". Tab keeps what you typed.
- A released invoice that's corrected into the likeness of another isn't held, so long as the first of its strongest likenesses is one that you've answered for.
- A paid invoice can't be corrected to a date near another with its total, if either would then be held with a payment on it. There's no way to say first that they differ.
- An invoice at exactly the order's price can be held for a cent of rounding, if the tolerances don't cover it. With both at zero, 999 pieces at $0.125 have $0.01 held.
- The grid survives a reload, but an order, delivery or credit note that hasn't been saved doesn't.
- Tabs share one set of books, and a form won't save over a paper that another tab has changed. But a browser has no lock on its storage. If two tabs save within a few milliseconds, one change can be lost.
- Where punctuation is ignored, that's a keyboard's marks and the usual dashes and curly quotes. Rarer ones, such as « and ·, count as letters, except between an invoice number's parts.
- The browser's storage holds about 5 MB. With 1,500 invoices the books took 1.2 MB, a key took about 15 ms, or 80 ms in a correction, and a posting 0.2 s. One order with 2,250 billed lines made a key in a correction take 0.7 s. A key in a credit note takes about as long as one in a correction. On one order with 30 items, 365 deliveries and 52 invoices, a key in the delivery form took 1.4 s, and saving took 2.9 s.
- Once books have a credit note or a deduction, a page from before there were any can't read them. A page from before there were ticks ignores them, so returned pieces are payable there, and drops them if it saves. One from before releases had lists does the same to those. So reload any tab that was open before the page was updated.

## What's proved

These hold for every input, unless a sum is too large and the step stops with an error. The code is in site/src/rules.

The proofs take the saved papers at their word. Reading what you type, judging which names and numbers are alike, and showing the figures are only tested. So a delivery that gets in twice under two numbers counts twice, and returned pieces count as good until a paper says otherwise.

**Of the saved papers.** These compare the figures for each invoice with the orders, delivery notes, invoices, credit notes and payments as they're saved, for any books that open. (promises, books)

- Over all invoices, no more pieces of an order's item are payable than were ordered, or than are good. Good pieces are those that came, less those that were rejected or went back.
- No line waits for pieces while a good one that's within the order is unbilled. That leaves out credited pieces, and the lines of a probable duplicate or of another supplier.
- Over all invoices, what's payable on an order beyond its own prices is no more than its cash tolerance. An undercharge on one line doesn't offset another.
- Every saved invoice is in the books. Its credited, payable and held amounts add up to its total. Each line is credited just the money that its credit notes say, and no more than it billed.
- What's shown as paid on an invoice is its payments less its deductions. That's never less than nothing, and it's no more than is payable unless the invoice has a credit note.
- A line is payable only for an item on one of its supplier's orders, for no more pieces than it bills less those credited, and at no more than the order's price plus the percentage. Nothing is payable on an invoice while it's held as a probable duplicate.
- No order has the same delivery note twice, whichever items each is for. A note with nothing on it doesn't count.

**Of a change.** Undo, Redo, and restoring or replacing the books are outside these, since they swap in whole books. That they ask before a payment is lost is only tested. (changes, runs, draft, credit_form)

- A refused change leaves the books as they were. An accepted one leaves books that open, and alters no delivery note, invoice or credit note but its own.
- A new or renumbered delivery note that has the digits of another on its order is refused, unless it's confirmed as a different one. That only your yes confirms it is tested.
- In books that open, no change alters the number of an invoice that a payment stands on, other than in case, accents, spaces or punctuation.
- No change alters which invoices date from before numbers' parts were compared. That those are never held for their parts is only tested.
- Correcting one paper never ends another invoice's hold as a probable duplicate.
- Entering a credit note that has a tick never lowers what's payable on another invoice.
- What's owed back on an invoice only grows by a change to one of its own credit notes, or by taking back a run.
- A payment run pays each chosen invoice just what's due, and pays no other. It deducts no more from an invoice than is owed back on it, and no more from a supplier than its total in the run. If it leaves something owed back on an invoice, it sends that supplier nothing, and deducts from none of their later invoices.
- Taking a run back removes just its payments and deductions, and nothing else adds, alters or removes one.
- An invoice that's ready to post has no half-keyed line, loses no line, and comes to exactly its printed total. A credit note's amounts come to exactly its printed total, too.

**Of one order or line.** Where these speak of a step, such as a delivery or a release, it's proved by itself. That the books take just those steps for your papers is only tested. (stock, charge, account, ledger, verdict)

- No delivery gives out more than its good pieces. When a line draws pieces, it takes the oldest that are unbilled at that moment. So an older delivery that's entered late can stay unbilled while a newer one is used.
- A new delivery or invoice line never lowers what's payable on another line of its order.
- Entering a credit note leaves every line its turn. If it has no tick, it never lowers what's payable on another invoice. Correcting or removing a credit note can.
- Matched pieces get at least the billed price or the order's, whichever is less, rounded down. A price beyond the percentage gets no more than that. One within it gets the rest too, up to the percentage, unless the cash tolerance is all used. A credited line's price is the amount that's left, over the pieces that are left.
- A line is never payable for more than it bills, and every hold is more than zero.
- An invoice that isn't waiting for its release's turn starts out held as a duplicate just when it's like one before it. A release ends a hold for any likeness that it answers for. It frees no other invoice, nor this one if it's held for a twin that it doesn't answer for. The list of the invoices that one is like leaves none out. Saving that list, and gathering each invoice's answers and turn from the saved releases, are only tested.

## What's checked as it runs

- That no invoice has less than nothing paid, or more than payable without a credit note, that no more pieces went back than came and weren't rejected, and that no delivery note is repeated, are checked on every change and whenever books are loaded. The proofs show that books which fail can't get past those checks.
- That no line is credited for more than it billed, that a ticked line is on its supplier's order, and that no credit note's number is repeated, are checked then too. For a line's pieces, its order and the numbers, that the checks are right is only tested.
- That a correction frees no duplicate and renumbers no paid invoice, that only its own credit notes or taking back a run add to what's owed back on an invoice, that a new credit note's ticks lower no other invoice, and that no note shares its digits unasked, are checked on every change. The proofs show that a change which would is refused.
- Whether to ask about further pieces is worked out on every change. That it's asked just when it should be is only tested.
- Posting checks that the draft is ready.

## What's only tested

No proof says that a good change is accepted, or reaches the page.

- **Whole histories** are generated, with several orders and suppliers, long invoices and notes, duplicates, releases, credit notes with and without ticks, corrections, amendments, and payments and deductions made and taken back. After each change they're compared with a model that follows each piece by itself. That covers which changes are refused or asked about, how orders change, when a corrected paper goes to the back, when a release takes effect, which pieces a credit frees or sends back, where a deduction goes in its run, which line gets pieces and tolerance first, and which reason each hold is given. They also test that a probable duplicate stays held through every other kind of change, and that a number that has been paid is held if it comes again.
- **Releases** also have histories of their own, in which most invoices are alike. Those test that correcting or removing one invoice undoes no answer about two others, and that a new date which leaves the same duplicates held is accepted and moves no money.
- **Dates and keys.** Good and bad months, days and years are keyed in Chromium, and the invoice has to be posted under just that date or not at all. Enter and Ctrl+Enter are tried in every field of the delivery and credit note forms, and dialogs are opened from every cell of a line.
- **The grid's figures** are worked out by a short cut. On generated books and drafts, they're compared with the figures that the invoice has once it's posted.
- **Reading what's typed.** Generated orders, deliveries, invoices and credit notes are opened in their forms and saved, and have to come back the same. Every piece of some items' codes and descriptions is pasted, and only a whole one may find its item.
- **What counts as alike,** for suppliers, delivery notes, and the numbers of invoices and credit notes. The claims use the code's own comparisons, which are tried on generated spellings of a note's digits and of a number's parts. Recognizing a duplicate is a judgment and can be wrong either way, but one that's missed still can't draw on pieces that another line has.
- **Saving,** and each run's CSV. Saved books are played through today's rules, so a stricter rule could keep them from opening. site/src/golden has older books that must still open with the same figures.
- **All that the page shows and does,** including its grand totals, each supplier's total owed back, and Undo. Page tests read its figures, lists and bars back against sums worked by hand.

## The code

Only the journal (the papers and payments) and the draft in the grid are saved. Everything else is worked out by playing the journal through the rules.

- site/src/rules has no vars or views. Read documents, stock, credit, charge, account, ledger, verdict, rulings, books, runs, counted and changes, in that order. promises states the brief's rules, model.tests is the model, and clerk.tests makes the histories.
- site/src/store.stet saves and undoes. The views are in screens and parts, each with its tests beside it.

The page uses Stet's look, data_table, combobox, dialog, toasts, shortcuts, uploads, icons and undo. It leaves these:

- data_table's `Grid` view, because there Enter begins an edit and a paste can't add rows. The grid is drawn with that package's cursor and `GridRow` instead.
- data_table for the rows of fields in the order, delivery and credit note forms, where every field is open at once and is checked on saving.
- tabs and menus, since the screens are links with their own addresses, and Books needs room for a sentence and a file button.
