// How the ledger takes a credit note, and passes it on to the accounts of its invoice's orders.
part of ledger

// A probable duplicate has no charges yet, and is billed for what's left of it if it's released.
pub fn Ledger.credit(edit self, note: CreditNote) {
  claim has_same_notes(@accounts, old @accounts)

  // Each item of each order loses the good pieces that are returned, and no others.
  claim if succeeds {
    every order: Text, item: Text {
      @good_pieces(order, item)
        == old @good_pieces(order, item)
          - pieces_returned(note, @invoices.get(note.invoice)?.invoice, order, @item(order, item))
    }
  }

  claim if succeeds { @invoices.has(note.invoice) }
  claim every id: Int {
    @invoices.get(id)?.invoice == (old @invoices).get(id)?.invoice
      and @invoices.get(id)?.suspicion == (old @invoices).get(id)?.suspicion
      and @invoices.get(id)?.awaits_turn == (old @invoices).get(id)?.awaits_turn
  }

  claim if succeeds {
    every id: Int {
      @credits(id) == old @credits(id) + (if id == note.invoice { note.lines } else { [] })
    }
  }

  // A credit note with no return never lowers what's payable on another invoice.
  claim note.has_return() or every number, was in old @accounts {
    every turn, charge in was.charges {
      charge.source.invoice == note.invoice or @accounts[number].charges[turn].is_later_than(charge)
    }
  }

  // Its form has a row for each line, so it couldn't show one that's credited twice.
  positions = Set.of(note.lines.map(line => line.position))
  if note.lines.is_empty() or positions.size < note.lines.size { fail Refusal.damaged }

  edit posted = @invoices.get(note.invoice) else fail Refusal.missing
  (supplier, note_number) = (name_key(posted.invoice.supplier), Number(note.number))
  if @credit_numbers.get(supplier) is some(used) and used.any(it => it.is_same(note_number)) {
    fail Refusal.repeated_credit(note.number, posted.invoice.supplier)
  }

  credits = posted.credits + note.lines
  for line in note.lines {
    billed = posted.invoice.lines.get(line.position) else fail Refusal.damaged
    box_size = box_size_of(@accounts, posted.invoice.supplier, billed)
    check_credit(posted.invoice, note.number, line, credits, box_size)
  }

  @credit_numbers.get_or_insert(supplier, []).push(note_number)
  posted.credits = credits
  credit_accounts(edit @accounts, note, posted.invoice, credits)
  prove every number, account in @accounts {
    account.order == (old @accounts)[number].order
      and are_credited(account.charges, (old @accounts)[number].charges, note.invoice, credits)
  }
}

fn credit_accounts(
  edit accounts: Map<Text, Account>,
  note: CreditNote,
  invoice: Invoice,
  credits: [CreditLine],
) {
  proved require every number, account in accounts {
    every charge in account.charges {
      charge.source.invoice != note.invoice
        or invoice.lines.get(charge.source.position)?.order == number
    }
  }

  claim has_same_notes(accounts, old accounts)
  claim every number, account in accounts {
    has_credits(account, (old accounts)[number], note, credits)
  }

  claim every order: Text, item: Text {
    good_pieces_on(accounts, order, item)
      == good_pieces_on(old accounts, order, item)
        - pieces_returned(note, invoice, order, item_on((old accounts).get(order)?.order, item))
  }

  orders = Set.of(invoice.lines.map(line => line.order))

  // The note has nothing to change in the other orders' accounts.
  prove every number, account in accounts {
    orders.has(number)
      or (has_credits(account, account, note, credits)
        and has_returns(account, account, number, note, invoice))
  }

  for order in orders {
    invariant has_same_notes(accounts, old accounts)
    invariant every number, account in accounts {
      if orders.has(number) and not _rest.has(number) {
        has_credits(account, (old accounts)[number], note, credits)
          and has_returns(account, (old accounts)[number], number, note, invoice)
      } else {
        identical(account, (old accounts)[number])
      }
    }

    if edit accounts.get(order) is some(account) {
      credit_account(edit account, order, note, invoice, credits)
    }
  }
}

fn credit_account(
  edit account: Account,
  order: Str,
  note: CreditNote,
  invoice: Invoice,
  credits: [CreditLine],
) {
  claim account.has_notes_of(old account)
  claim has_credits(account, old account, note, credits)
  claim has_returns(account, old account, order, note, invoice)

  returned = account.order.items.map(item => count_returned(note, invoice, order, item))
  account.credit(note.invoice, credits, returned: returned)
}
