// An invoice's lines as the rows of a table, both while they're keyed and once they're posted.
import fields
import icons { Icon }
import extra/data_table { Column, column }
import ../rules/documents { Order }
import ../rules/draft { Field, KeyedLine }
import ../rules/keying { ordered_item, pieces_of }
import ../rules/money { Money, dollars }
import ../rules/verdict { LineVerdict, Reason }
import ./figures { Amount, ReasonBadge }

// The keyed cells have the names of `Field`'s cases. The amounts are none until a line is complete.
pub data LineRow {
  position: Size,
  order: Text,
  item: Text,
  quantity: Text,
  unit: Text,
  price: Text,
  pieces: Int? = none,
  amount: Money? = none,
  credited: Money? = none,
  payable: Money? = none,
  held: Money? = none,
  name: Text = "",
  reasons: List<Reason> = [],
  overcharge: Money = 0,
}

pub LineRow is fields.Fields

// The item's name and the count of pieces show as soon as they're known, without a verdict.
pub fn LineRow.of(
  position: Size,
  keyed: KeyedLine,
  orders: [Order],
  verdict: read LineVerdict?,
) -> LineRow {
  KeyedLine { order, item, quantity, unit, price } = keyed
  var row = LineRow { position, order, item, quantity, unit, price }
  if ordered_item(orders, keyed) is some(found) {
    row.name = found.name
    row.pieces = pieces_of(keyed, found)
  }

  judged = verdict else return row
  LineRow {
    ..row,
    amount: judged.line.amount(),
    credited: judged.credited,
    payable: judged.payable,
    held: judged.held(),
    reasons: judged.holds.map(hold => hold.reason),
    overcharge: judged.charge?.overcharge() else 0,
  }
}

pub fn LineRow.keyed(self) -> KeyedLine {
  KeyedLine { order: @order, item: @item, quantity: @quantity, unit: @unit, price: @price }
}

// Lines stay in the paper's order, so no column sorts.
pub fn line_columns(is_credited: Bool = false) -> List<Column> {
  columns: List<Column> = [
    column("order", Field.order.label, sortable: false),
    column("item", Field.item.label, sortable: false),
    column("quantity", Field.quantity.label, sortable: false, numeric: true),
    column("unit", Field.unit.label, sortable: false),
    column("price", Field.price.label, sortable: false, numeric: true),
    column("pieces", "Pieces", sortable: false, cell_class: "worked"),
    column("amount", "Amount", sortable: false, cell_class: "worked"),
    column("credited", "Credited", sortable: false, cell_class: "worked"),
    column("payable", "Payable", sortable: false, cell_class: "worked"),
    column("held", "Held", sortable: false, cell_class: "worked"),
    column("match", "Match", cell_class: "worked", has_data: false),
  ]
  columns.filter(it => is_credited or it.field != "credited")
}

pub view LineCell(row: LineRow, field: Str) {
  match field {
    "item" => {
      <span class="code">{row.item}</span>
      if not row.name.is_empty() { " " <span class="muted wide-only">{row.name}</span> }
    }
    "pieces" => if row.pieces is some(pieces) { {pieces.with_commas()} }
    "amount" => if row.amount is some(amount) { <Amount amount={amount}/> }
    "credited" => if row.credited is some(amount) { <Amount amount={amount}/> }
    "payable" => if row.payable is some(amount) { <Amount amount={amount} tone="success"/> }
    "held" => if row.held is some(amount) { <Amount amount={amount} tone="warning"/> }
    "match" => <Match row={row}/>
    else => if Field.from_name(field) is some(keyed) { {row.keyed().text(keyed)} }
  }
}

view Match(row: LineRow) {
  if row.keyed().gap() is some(field) {
    <span class="muted">"Needs {field.wanted}"</span>
  } else if not row.reasons.is_empty() {
    <span class="badges">
      for reason in row.reasons key reason.name { <ReasonBadge reason={reason}/> }
    </span>
  } else if row.overcharge > 0 {
    <span class="badge primary">"{dollars(row.overcharge)} over, tolerated"</span>
  } else if row.credited is some(credited) and credited > 0 and credited == row.amount {
    <span class="badge">"Credited"</span>
  } else if row.amount is not none {
    <span class="badge success"><Icon name={icons.check}/>"Matched"</span>
  }
}
