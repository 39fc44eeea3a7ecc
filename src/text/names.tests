test "dates can follow a name" {
  expect parser.shown(split_after_name("John Ashby (1798-1870)"))
    == "birth 1798 death 1870|John Ashby"
  expect parser.shown(split_after_name("John, d. 1870")) == "death 1870|John"
  expect parser.shown(split_after_name("John D. 1798")) == "birth 1798|John D."
  expect parser.shown(split_after_name("Mary May 1802")) == "birth 1802|Mary May"
  expect parser.shown(split_after_name("Mary ?")) == "|Mary ?"
  expect parser.shown(split_after_name("Mary m. 1825")) == "|Mary m. 1825"
  expect parser.shown(split_after_name("Mary 18O2 - 1870")) == "|Mary 18O2 - 1870"
}
