// A field for a date, which gives none unless it has a real date that's just as it was keyed.
import time { Date }
import ../rules/keyed_date { is_keyed_as }

pub view DateField(edit date: Date?, id: HtmlName? = none, on.input) {
  // What has been typed since the clerk last moved into the field, or about in it.
  var typed = ""

  fn press(key: KeyEvent) {
    if key.key.size == 1 and key.key != " " {
      @typed += key.key
    } else if key.key != "Shift" {
      @typed = ""
    }
  }

  // A browser makes a 13th month the 12th, and reads 1/15 as 11/5.
  fn take_input() {
    if @date is some(date) and not is_keyed_as(date, @typed) { @date = none }
    on.input()
  }

  <input
    id={id}
    type="date"
    value={edit @date}
    on.keydown={press(event)}
    on.pointerdown={@typed = ""}
    on.blur={@typed = ""}
    on.input={take_input()}
  />
}
