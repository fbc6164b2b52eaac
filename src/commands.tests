import ./fixtures { site }

test "case and spacing don't matter" {
  expect parse(each("book fg", "  BOOK\tFg ", "b FG")) == :book(site("FG"))
  expect parse("Move Ito k") == :move("ito", site("K"))
  expect parse(each("", "  ", "call", "no", "n")) == :look(:call)
}

test "every page can be asked for by its name" {
  page = each(Page.all)
  expect parse(page.name) == :look(page)
}

test "dips run from 1 to 12" {
  expect parse("lay 1") == :lay(1) and parse("lift 12") == :lift(12)
  expect parse("lay {each("0", "13", "-1", "x", "99999999999999999999")}") fails :no_such_dip
}

test "a line that isn't quite a command is a mistake" {
  expect parse(each("book", "book A B", "move", "cancel", "lift 1 2")) fails :usage(_)
  expect parse(each("book CD", "move Ito Z")) fails :no_such_site
  expect parse(each("n n", "night 2", "map map", "é")) fails :unknown
}

test "the short commands mean the same as the long ones" {
  expect parse(each("yes", "y")) == :confirm
  expect parse(each("refuse", "r")) == :refuse
}

test "swap takes just two names, which are read as move reads them" {
  expect parse(" Swap Ito\tKIM") == :swap("ito", "kim")
  expect parse(each("swap", "swap Ito", "swap Ito Kim C")) fails :usage("swap NAME NAME")
}

test "save takes one word, and keeps its capitals" {
  expect parse(each("save Dunes", " SAVE\tDunes ")) == :save("Dunes")
  expect parse(each("save", "save two words")) fails :usage("save NAME")
}
