expect extended(3, 0.125) == 0.38
expect extended(1, 0.0049) == 0
expect extended(1_000_000, 1_000_000) == 1_000_000_000_000

expect is_same_name("Müller Tools", " müller  tools")
expect not is_same_name("Acme", "Acme West")

test "boxes are turned into pieces" {
  gloves = Item { code: "G", name: "Gloves", box_size: 12, quantity: 5, unit: :box, price: 30 }
  expect gloves.pieces() == 60
  expect Item { ..gloves, unit: :piece }.pieces() == 5
}
