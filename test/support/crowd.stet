// Names for a crowd of families, for the tests in src/ and the script in test/.

// Aa, Ab, Ac and so on, in alphabetical order.
pub fn nth_name(n: Int) -> Text {
  require 0 <= n < 26 * 26

  "{Char(u8(97 + n / 26))}{Char(u8(97 + n % 26))}"
}
