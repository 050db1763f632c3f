// The keys, and how an invoice is matched.
import widgets/dialog { Dialog }
import widgets/shortcuts { KeyCaps, Keys }
import ../commands

pub view Help(on.close) {
  <Dialog aria-label="Keys and rules" class="help" on.close={on.close()}>
    <div class="columns">
      <div class="stack">
        <h2>"In the grid"</h2>
        <dl class="shortcuts">
          <Key keys="enter">"Keep the cell and go on"</Key>
          <Key keys="shift+enter">"Go back a cell"</Key>
          <Key keys="f2">"Edit what’s in the cell"</Key>
          <Key keys="escape">"Leave the cell as it was"</Key>
          <Key keys="mod+delete">"Remove the line"</Key>
          <Key keys="mod+v">"Paste lines from a spreadsheet"</Key>
          <Key keys="mod+enter">"Post the invoice"</Key>
        </dl>
        <h2>"In a delivery or a credit note"</h2>
        <dl class="shortcuts">
          <Key keys="enter">"Go on to the next field, and then to Save"</Key>
          <Key keys="shift+enter">"Go back a field"</Key>
          <Key keys="mod+enter">"Save it"</Key>
        </dl>
        <h2>"Anywhere"</h2>
        <shortcuts.Sheet commands={commands.commands}/>
      </div>
      <div class="stack">
        <h2>"How a line is matched"</h2>
        <ol>
          <li>"Boxes become pieces, at the size of box on the order."</li>
          <li>
            "The line draws on the oldest pieces that no other line has. Rejected pieces don’t count, and nor do any beyond the order."
          </li>
          <li>
            "If its price is over the order’s by more than the percentage, the whole difference is held."
          </li>
          <li>
            "A smaller overcharge is paid from the order’s cash tolerance, which all its invoices share. Once that’s gone, the rest is held."
          </li>
          <li>"A later delivery goes to the line that has waited longest."</li>
        </ol>
        <h2>"Duplicates"</h2>
        <p>
          "“Not a duplicate” answers for every invoice that’s listed, whatever becomes of them. "
          "The invoice then joins the back of the queue, and keeps that turn. A new or stronger likeness can hold it again."
        </p>
        <h2>"Credit notes"</h2>
        <p>
          "Open a posted invoice to enter its credit note. Give a quantity for pieces that were rejected or returned, and none for a lower price. "
          "The line is then matched by the pieces and the amount that are left."
        </p>
        <p>
          "If that leaves more paid than payable, the supplier owes it back, and it’s deducted from the next run that pays them."
        </p>
        <p>
          "For pieces that you returned, even after payment, tick “Went back” (Space). They then count as rejected on the order, and aren’t payable on any invoice. "
          "Or leave the tick off and correct the delivery. Pieces that are both ticked and rejected on a delivery count twice, so you’re asked before a tick or a corrected delivery adds to an item that has the other."
        </p>
        <h2>"Keying less"</h2>
        <p>
          "An order’s digits are enough, and so are a few letters of an item. A unit is b or p. "
          "Skip the order to repeat the one above. A pasted item needs its whole code or description. "
          "A date needs its year in full."
        </p>
      </div>
    </div>
    <footer><button on.click={on.close()}>"Close"</button></footer>
  </Dialog>
}

view Key(keys: Keys, children: view()) {
  <div><dt>children()</dt><dd><KeyCaps keys={keys}/></dd></div>
}
