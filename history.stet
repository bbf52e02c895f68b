// Every number that a run has received. Only proofs keep this, so that claims can say what the
// counts mean without speaking of the window's bits.

// The observed range is lowest..=highest.
internal spec data History { lowest: Int, highest: Int, received: SpecSet<Int> }

// Whether the range is just wide enough for the numbers that were received.
internal spec fn History.is_valid(self) -> Bool {
  @received.has(@lowest) and @received.has(@highest) and every number: Int {
    if @received.has(number) { @lowest <= number <= @highest }
  }
}

internal spec fn History.is_missing(self, number: Int) -> Bool {
  @lowest <= number <= @highest and not @received.has(number)
}

internal spec fn History.with_number(self, number: Int) -> History {
  History {
    lowest: min(@lowest, number),
    highest: max(@highest, number),
    received: @received.with_key(number),
  }
}
