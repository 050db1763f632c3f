# Matchbook

Matchbook is for an accounts payable clerk who has to decide how much of a supplier's invoice to pay. You key the invoice into a grid, and it checks each line against what was ordered, delivered, rejected and already billed. It tells you what can be paid now, and why the rest is held. Holds clear as later deliveries are entered.

It's a web page with no server, so the books stay in your browser. It's written in Stet, whose pages are experimental, and it has only been tried in Chromium.

## Running it

    stet run        # serves it at http://127.0.0.1:8080, and needs Node 22.15 or later
    stet test       # runs the tests, some of them in Chromium
    stet prove      # proves the claims
    stet release    # writes the site to site/dist

A host has to serve site/dist at the top of its site, and answer unknown addresses with index.html.

## An example

You order 10 boxes of glue, only 8 come, and the supplier bills all 10. Below, ⏎ is the Enter key.

1. Run `stet run` and open the page. It starts on sample books, so click **Start your own books**.
2. Click **Enter an order**. Its number is `PO-7` and its supplier is `Acme`. Leave the tolerances at 2% and $25.00. In the first row, give the code `GLUE`, the description `Wood glue`, `12` pieces in a box, a quantity of `10` boxes and a unit price of `10`. Click **Save order**.
3. Press Alt+N to enter a delivery. Choose PO-7, number the note `DN-1`, and give `8` boxes as received. Click **Save delivery**.
4. Click **Key**, and type `Acme⏎A-1⏎⏎100⏎`. That gives the supplier, the invoice's number, today's date and its printed total.
5. You're now in the grid. Type `7⏎GLUE⏎10⏎⏎10⏎`, which bills 10 boxes of GLUE on PO-7 at $10.00 a box.
6. Press Ctrl+Enter to post it. The page says "Posted A-1: $80.00 payable, $20.00 held."
7. Click **Invoices**, and then **A-1**. It has one hold of $20.00, "Not delivered", because of "24 pieces billed, and not yet delivered."

Now enter `DN-2` for the last `2` boxes, as in step 3. The page says "Entered DN-2. It clears $20.00 of holds.", and all $100.00 is payable.

## Words used here

- A **paper** is an order, a delivery note, an invoice or a credit note. A credit note is the supplier taking something off an invoice.
- An order has two **tolerances** for overcharges. One is a percentage on each price, and the other is a sum of cash for the whole order.
- An invoice's **turn** is its place in the queue for delivered pieces and cash tolerance. Invoices queue in the order in which they're posted.
- A **release** is your answer "Not a duplicate", which ends the hold on an invoice that looks like another.
- A **tick** is the box "Went back" on a line of a credit note. It says that you returned that line's pieces.
- **Good** pieces are those that came, less those that were rejected on delivery or returned.
- A **run** is a set of payments that you record together.

## What's proved

Stet proves these for every input, unless a sum is too large and the step stops with an error. The proofs take the saved papers at their word. So a delivery that gets in under two numbers counts twice, and returned pieces count as good until a paper says otherwise.

**These hold of any books that open.**

- No piece is payable twice. Over all invoices, no more pieces of an order's item are payable than were ordered, or than are good.
- No line waits for pieces while a good one that's within the order is unbilled. That leaves out credited pieces, and the lines of a probable duplicate or of another supplier.
- Splitting an overcharge gains nothing. Over all invoices, what's payable on an order beyond its own prices is within its cash tolerance, and an undercharge on one line doesn't offset another.
- Every saved invoice is in the books, and its credited, payable and held amounts add up to its total, to the cent. Each line is credited just the money that its credit notes say, and no more than it billed.
- What's paid on an invoice is its payments less its deductions. That's never below zero, and it's no more than is payable unless the invoice has a credit note.
- A line is payable only for an item on one of its supplier's orders, for no more pieces than it bills less those credited, and at no more than the order's price plus the percentage. Nothing is payable on an invoice that's held as a probable duplicate.
- No order has the same delivery note twice, leaving aside notes with nothing on them.

**These hold of any change,** other than Undo, Redo, and restoring or replacing the books, which swap in whole books.

- A refused change leaves the books as they were. An accepted one leaves books that open, and alters no delivery note, invoice or credit note but its own.
- A new or renumbered delivery note that has the digits of another on its order is refused, unless it's confirmed as a different one.
- In books that open, a paid invoice keeps its number, apart from case, accents, spaces and punctuation.
- Correcting one paper never ends another invoice's hold as a probable duplicate.
- Entering a credit note that has a tick never lowers what's payable on another invoice.
- What a supplier owes back on an invoice only grows by a change to one of that invoice's credit notes, or by taking back a run.
- A run pays each chosen invoice just what's due, and pays no other. It deducts no more from an invoice than is owed back on it, and no more from a supplier than its total in the run. If it leaves something owed back on an invoice, it sends that supplier nothing, and deducts from none of their later invoices.
- Taking a run back removes just its payments and deductions, and nothing else adds, alters or removes one.
- An invoice that's ready to post has no half-keyed line, loses no line, and comes to exactly its printed total. A credit note's amounts come to exactly its printed total too.
- No change alters which invoices count as older ones (see Older books).

**These hold of each step by itself,** such as one delivery or one release. That the books take just those steps for your papers is only tested.

- No delivery gives out more than its good pieces, and a line takes the oldest that are unbilled at that moment. So an older delivery that's entered late can stay unbilled while a newer one is used.
- A new delivery or invoice line never lowers what's payable on another line of its order.
- Entering a credit note leaves every line its turn. If it has no tick, it never lowers what's payable on another invoice.
- Matched pieces get at least the billed price or the order's, whichever is less, rounded down. A price beyond the percentage gets no more than that. One within it gets the rest too, up to the percentage, unless the cash tolerance is all used.
- A line is never payable for more than it bills, and every hold is more than zero.
- An invoice starts out held as a duplicate just when it's like one before it, and the list of those that it's like leaves none out. A release ends a hold for a likeness that it lists. It frees no other invoice, nor this one if it's held for an invoice that it doesn't list.

Some of these hold because they're checked on every change, and the proof shows that nothing gets past the check. That's so for the limits on what's paid, returned and owed back, for repeated notes and shared digits, for a paid invoice's number, and for a correction or a tick that would harm another invoice. Posting also checks that the invoice is ready. The checks that need only the saved papers run again whenever books are loaded.

## What's only tested

No proof says that a good change is accepted, or reaches the page.

- **The rest of the rules** are tested on generated histories, which are compared after each change with a slow model that follows each piece by itself. That covers which changes are refused or asked about, how orders change, whose turn it is, what the saved releases add up to, which pieces a credit frees or returns, where a deduction goes in its run, and each hold's reason. It also covers the checks on a credit note's number, pieces and order, and the rules for older invoices and releases.
- **What counts as alike** among names and numbers is tested on generated spellings. The proofs use the code's own comparisons. Recognizing a duplicate is a judgment and can be wrong either way, but one that's missed still can't draw on pieces that another line has.
- **Reading what you type** is tested by opening generated papers in their forms and saving them unchanged, and by pasting every piece of some items' codes and descriptions. Good and bad dates are keyed in Chromium, and Enter is tried in every field of a delivery or a credit note.
- **The figures that show before you save** are compared with those that saving gives, on generated books.
- **Saving,** backups and each run's CSV are tested, and so are the older books in site/src/golden.
- **All that the page shows and does** is read back against sums worked by hand. That includes the example above, the grand totals, that only your yes answers a question, and that Undo asks before a payment is lost.

## Using the page

F1 lists the keys. The sample books have an invoice in the grid, a few more to try, and a credit note on HP-20871.

- **In the grid,** Enter or Tab goes from cell to cell. `1041` finds PO-1041, a few letters find an item, a unit is `b` or `p`, and a skipped order repeats the one above. You can paste lines from a spreadsheet. If you open a dialog, the cell that you were keying is kept, and you go on from there. Under the grid is the current line's order, with the deliveries that the line draws on.
- **In a delivery or a credit note,** Enter goes on to the next field and then to the Save button, Shift+Enter goes back, and Ctrl+Enter saves from any field. In an order, Enter saves at once from any text field but the supplier's.
- **To enter a credit note,** open its invoice and press Alt+C. Space ticks a line, and the new figures show as you key. The note is then listed on the invoice, where you can correct or remove it.
- **Under Payments,** you record what you've paid and download the run as CSV. You see any deductions before you record it.
- **Any paper can be corrected,** and recent steps can be undone until you reload or another tab saves. Undo asks before it takes back a payment.
- **Books** downloads or restores a backup. If what was saved can't be read, it offers that for download too.

## The rules

The brief, SPEC.md, asks for three things:

- No delivered piece is paid for twice, and rejected pieces are never payable.
- Payable and held amounts add up to the invoice, to the cent, along with anything that's credited. What has been paid counts as payable here.
- Splitting an overcharge across several invoices never gets it past the order's tolerance.

The rules below settle what it left open.

### Keying a paper

- **Spelling.** Two names, codes or numbers are spelled alike if they differ only in case, accents, spaces and punctuation.
- **Totals.** An invoice, its correction or a credit note is accepted only if its lines come to exactly its printed total.
- **Dates.** A paper is saved only under the date that you keyed, and any part that you don't key stays as it was offered. A date counts as missing unless it's a real day, with its year in full. So does one that's keyed straight through and that the browser would mend unasked, as it makes a 13th month the 12th, or reads 1/15 as 11/5.
- **A pasted item** is found only if it's spelled like a whole code, or else like the whole description of just one item on its order. Anything else is held as "Not on the order", once its line has a unit. Text that's pasted into a cell while you're editing it counts as keyed.
- **A line that's keyed before its order** is entered needs that order's exact number, and its hold says so if it's near.

### Deliveries and prices

- **Pieces.** In its turn, a line draws on the oldest unbilled deliveries, by their dates, and never on more than was ordered. A delivery counts once it's entered, whatever its date.
- **A delivery note** is refused if its number is spelled like another's on its order. If it only has the same digits as others there, the page lists them and asks, since two depots may share digits. The digits are read as one string, without the zeros that begin it. So 5512 and DN-05512 are asked about after DN-5512, but 2026-7 isn't after 2026-007, and nor is a number with no digits. A correction is asked about only if it changes the number, however slightly.
- **Boxes.** A delivery is saved in pieces, however it was counted. So if you amend the size of a box after some have come, the page asks first, and any note that was counted in boxes is yours to correct.
- **The percentage** is tested on each line's price. If that's too high, the pieces are payable at the order's price, and the whole difference is held.
- **The cash tolerance** pays the overcharges that pass the percentage until it's gone, and the rest is held. An undercharge doesn't top it up.
- **Rounding.** A line's amount is rounded to the nearest cent, and the order's price for it is rounded down. So a cent that's gained by rounding counts as an overcharge, and can be held.
- **A hold that no delivery will clear** ends when you correct the invoice or amend the order.

### Duplicates and releases

- **A probable duplicate** is from the same supplier as an earlier invoice, and is like it in one of three ways. The strongest is the same number. The next is the same total and a number with the same digits after any leading zeros, in which two neighbors may be swapped. The weakest is the same total and a date within a week. Invoices are compared as they were billed, before any credit.
- **It's held whole** and draws nothing until you release it, correct it, or remove what it's like. A correction to another invoice that would end its hold is refused. It can be credited, with or without a tick, and what's left of it stays held.
- **Two numbers are the same** if they have the same parts between their spaces and punctuation. Case, accents and invisible characters are ignored, O is read as 0 and I or L as 1, and then each part's leading zeros are dropped. So 2026-007, 2026-7 and 2026/O7 are one number, and so are INV-1042 and INV-l042. They're also the same if they match once the spaces and punctuation are taken out, as A-100 and A100 do. That comparison reads the same look-alikes, and drops zeros that don't come after a digit. But 30 and 03 differ, and so do 2026-01-12 and 2026-11-02.
- **A release** answers for every invoice that was listed when you gave it, whatever then becomes of them. So correcting or removing one invoice never undoes your answer about two others.
- **A released invoice** takes the last turn, and keeps it even once it's like no other. A new or stronger likeness holds it again, if that's now the first of its strongest. Another release then gives it a new turn, and the earlier answers still stand.
- **A release frees no other invoice.** But if a listed invoice has a release of its own, it isn't later held for the likeness that you were shown, unless it was being held for just that.

### Credit notes

A credit note settles rejects, returns or a high price on one posted invoice. That invoice can't be corrected or removed until its credit notes have been removed.

- **A credit note** has a number, a date, and for any of the invoice's lines an amount above zero, with or without a quantity. It's refused if its supplier has a credit note with the same number, judged as under Duplicates.
- **A quantity** is in boxes or pieces, and is saved as it was keyed, so a credit in boxes follows an amended size of box. A tick needs a quantity. A line can be ticked, or credited in the unit that it wasn't billed in, only if it's on one of its supplier's orders, and it then has to stay there.
- **No change may leave too much credited or returned.** Over all its credit notes, a line can't be credited for more pieces or money than it billed. No more of an item can be returned than its order's delivery notes say came and weren't rejected. That also goes for correcting or removing a delivery, and for changing the size of a box.
- **A credited line** keeps its turn, and is matched as if it billed only the pieces and the amount that are left. Its price is that amount over those pieces, and both tolerances test it. An amount that's left with no pieces is held as "Price too high". An order's billed pieces and amounts leave out what's credited.
- **Ticked pieces** aren't payable on any invoice. Their order counts them as rejected, and replacements or spare pieces make up for them. The delivery notes stay as they were keyed. Unticking the line, or removing its credit note, makes the pieces good again.
- **Without a tick,** returned pieces count as good until you correct their delivery. Such a credit doesn't say which pieces it's for. So if the line is still waiting for others, it's held as "Rejected" for as many as its order has had rejected and not replaced.
- **Pieces move in this order.** First, each credited line gives back what it no longer needs of its cash tolerance and its pieces, the newest first. If too few good pieces are then unbilled to cover the ticks, lines give theirs up, the last in turn first, along with the cash tolerance that they no longer need. The oldest unbilled pieces are the ones that were returned. Only then does the rest go to waiting lines, in their turn.
- **A new credit note never lowers what's payable on another invoice.** It's refused if its ticks would, as they can when its own invoice is still waiting for the pieces, or is a probable duplicate. Enter it without the tick, and correct the delivery. Correcting a credit note, even to add a tick, or removing one may lower it, so long as no payment is undercut.
- **Tick returned pieces or correct their delivery, but not both,** since pieces that are on both count twice. The page can't tell whether they're the same pieces, so it says how many count already, and asks whether these are further ones. It asks when a line gains a tick or more ticked pieces, and its order's delivery notes have rejects of that item. It also asks when a delivery is corrected to have more of an item rejected, and its order has ticked pieces of that item. The question starts on no, which saves nothing and leaves the form as it was keyed.

### Payments

- **A payment stands.** A change that would leave an invoice with more paid than payable is refused, until the payment is taken back or a credit note covers it. That goes for pieces that turn out bad once they're paid for, unless others make up for them. It also goes for a higher percentage that would let an earlier invoice take cash tolerance that a later one was paid from.
- **A paid invoice keeps its number,** or one that's spelled like it, until its payments are taken back. Its date, lines and orders can be corrected.
- **A corrected paper** keeps its turn, unless that would undercut a payment. It then takes the last turn, along with its release if it has one, and counts as the later of any two invoices that are alike.
- **A supplier owes back** what's paid beyond what's payable, which only an invoice with a credit note can have. Only entering, correcting or removing its own credit notes, or taking back a run, can add to that. So for pieces found bad after payment, enter the credit note and tick them, or enter it and then correct the delivery.
- **A run deducts** what a supplier owes back, up to the run's total for that supplier, and the rest waits. So a run may come to $0.00. The invoice that was first posted earliest is deducted from first, even if a correction has since given it a later turn. A deduction lowers what's paid on the credited invoice. It's a negative row under that invoice's number, after its supplier's payments in the run and its CSV.
- **Taking a run back** takes back its deductions too, and is refused if an invoice would have less than nothing paid.

### Older books

Books and backups from earlier versions of the page open with the figures that they had.

- **An older invoice** was first posted before numbers' parts were compared. It's never held for its parts, even once it's corrected. A newer invoice is compared with old and new alike.
- **An older release** was saved before releases had lists. It answers only for the first invoice that it was most like, and gives up its turn if its invoice comes to be like no other.
- **An older credit note** has no ticks, so its pieces stay good.
- **What would now be asked about or refused stays as it is.** That goes for pieces that are both ticked and rejected, for two delivery notes with the same digits, and for a paid invoice that was renumbered.
- **Reload any tab that was open before the page was updated.** A page from before credit notes can't read books that have one, or a deduction. A page from before ticks ignores them, so returned pieces are payable there, and it drops them if it saves. One from before releases had lists does the same to those.

## Limits

**What it doesn't handle**

- Amounts are in dollars, before tax and freight. There are no cash refunds, and no credit note covers several invoices. A line that isn't on an order is held.
- The grid survives a reload, but an order, delivery or credit note that hasn't been saved doesn't.
- Tabs share one set of books, and a form won't save over a paper that another tab has changed. But a browser has no lock on its storage. If two tabs save within a few milliseconds, one change can be lost, even a payment.

**What can count twice, or be missed**

- Returned pieces with no tick are payable on another invoice. Once that has been paid for them, the tick can't be added.
- Pieces that are both ticked and rejected count twice if you say that they're further ones, or if their rejects are on a new delivery, which isn't asked about.
- A paper that's entered again under another spelling can count twice, with no question. That goes for credit notes CN-5512 and 5512, and for delivery notes 2026-007 and 2026-7, or DN-5510 and DN-551O.
- An invoice's number is missed if its parts are divided differently and its zeros differ too, as with 2026-7 and 2026007, or if it has another look-alike, such as S for 5. Then only its total can catch it.
- A delivery note that's entered on two of a supplier's orders counts on both, with no question.
- A released invoice that's corrected into the likeness of another isn't held, so long as the first of its strongest likenesses is one that you've answered for.

**What can be misread, or wrongly held or refused**

- Punctuation is ignored even where it tells two things apart, and you can't overrule that. A pasted PIPE-1.5 finds PIPE-15, an order can't have both M8x1.25 and M8x125, and a delivery or credit note 2027/11/2 is refused after 2027/1/12.
- Punctuation means a keyboard's marks and the usual dashes and curly quotes. Rarer ones, such as « and ·, count as letters, except between an invoice number's parts.
- A keyed code that isn't on the order can find another item, as INK finds "Pink paper".
- In a Supplier field, Enter takes a known name that contains what you typed, so "Steel" becomes "Northern Steel". Tab keeps what you typed.
- A paid invoice can't be corrected to a date near another with its total, if either would then be held with a payment on it. There's no way to say first that they differ.
- An invoice at exactly the order's price can be held for a cent of rounding, if the tolerances don't cover it. With both at zero, 999 pieces at $0.125 have $0.01 held.

**Size and speed**

- The browser's storage holds about 5 MB. With 1,500 invoices the books took 1.2 MB, a key took about 15 ms, or 80 ms in a correction or a credit note, and a posting took 0.2 s.
- A long-running order is slower. One with 2,250 billed lines made a key in a correction take 0.7 s. On one with 30 items, 365 deliveries and 52 invoices, a key in the delivery form took 1.4 s, and saving took 2.9 s.

## The code

Only the journal (the papers and payments) and the draft in the grid are saved. Everything else is worked out by playing the journal through the rules. So a stricter rule could keep saved books from opening, and the older_books tests guard against that.

The rules are in site/src/rules, which has no vars or views. Read them in this order:

| Files | What they hold |
|-|-|
| documents, journal | The papers, and all that's saved. |
| stock, credit, charge, account | One order's pieces and prices, and the checks on a credit note's lines. |
| numbers, duplicates, releases | Which numbers are the same, which invoices are alike, and the clerk's answers. |
| ledger, crediting | All the orders and invoices, and how a credit note is applied to them. |
| verdict, books, runs | Each invoice's holds, the playing of the journal, and payments. |
| changes, edits, harms, asking | The four stages of a change, which the top of changes.stet lists with their refusals. |
| promises, specs/, proofs/ | The brief's rules as claims, and the spec functions of ledger and changes. |

The other files there read the forms and the grid, word the holds, questions and refusals, and work out what the views show.

The code gives each count of pieces one name. `received` and `rejected` are what a delivery note says, `accepted` is their difference, `returned` is what's ticked, and `good` is accepted less returned. Only the saved field `went_back` keeps the page's words.

In site/src, store.stet saves and undoes, and the views are in screens/ and parts/. parts/saving.stet saves the forms and asks their questions, and parts/keys.stet says what Enter means.

Tests sit beside what they test. Page tests that span several screens are in site/src, by subject, and each of the two helpers.tests has what its layer's tests share. In rules/, clerk.tests generates the histories and model.tests is the slow model. The model and the spec functions must stay apart from the code that they check, however alike they look.

The page uses Stet's look, data_table, combobox, dialog, toasts, shortcuts, uploads, icons and undo. It leaves these:

- It leaves data_table's `Grid` view, because there Enter begins an edit and a paste can't add rows. The grid is drawn with that package's cursor and `GridRow` instead.
- It doesn't use data_table for the rows of fields in the forms, where every field is open at once and is checked on saving.
- It leaves tabs and menus, since the screens are links with their own addresses, and Books needs room for a sentence and a file button.
