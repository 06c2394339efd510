import ./show

test "any amount reads back as it's shown, or as a plain number" (amount: Payment) {
  shown = show.money(amount)
  for text in [shown, shown.replace("£", ""), shown.replace(",", ""), " {amount} "] {
    expect read(text) == amount
  }
}

test "a comma is only taken between thousands" {
  (before, after) = (each(0..=4), each(0..=4))
  text = "{"1".repeat(before)},{"2".repeat(after)}"
  expect (read(text + each("", ".50")) is not none) == (1 <= before <= 3 and after == 3)
}

test "what isn't plainly an amount in range is refused" {
  for text in ["11,25", "1.125,00", "0,125", "1.125", "1,12,500", "1,125.0,0", "1 125"] {
    expect read(text) is none
  }

  for text in ["", "£", "££5", "5£", "$5", "-5", "£-5", "-£5", "−£5.00", "£100,000,000.01"] {
    expect read(text) is none
  }
}
