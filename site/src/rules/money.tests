expect dollars(1234.5) == "$1,234.50"
expect dollars(0) == "$0.00"
expect dollars(-0.07) == "−$0.07"
expect amount_text(1234.5) == "1,234.50"
expect price_text(1200) == "1,200.00"
expect price_text(0.0475) == "0.0475"
expect price_text(0.125) == "0.125"
expect percent_text(2) == "2%"
expect percent_text(10.5) == "10.5%"

expect read_money(" $1,234.50 ") == 1234.50
expect read_money(".5") == 0.50
expect read_price("0.0475") == 0.0475
expect read_percent("2.5 %") == 2.5
expect read_count("12,000") == 12_000

test "what could be misread is refused" {
  expect read_money(each("", ".", "12,50", "0,125", "1,2345", "-5", "1.005", "1e3", "ten")) is none
  expect read_money("99999999999999999999") is none
  expect read_price(each("1000000.01", "0.00001")) is none
  expect read_percent("101") is none
  expect read_count(each("1.5", "-1", "")) is none
}

test "a price reads back as it's shown" (price: Price) {
  expect read_price(price_text(price)) == price
}
