import test_tabs { css, open_tab }

with test_tabs

test "you arrive with three vases, one of them cracked" {
  tab = open_tab("/")
  expect tab.texts(css("#cupboard .ticket"))
    == ["Porcelain Vase 24", "Copper Vase 20", "Lacquer Vase 20"]
  expect tab.count(css("#cupboard .crack")) == 1
  expect tab.count(css("[aria-label='Lacquer Vase'] .crack")) == 1
}

test "picking a treasure shows what each court would make of it" {
  tab = open_tab("/")
  tab.click("Copper Vase")
  expect tab.texts(css(".verdict b")) == ["12", "20", "♥ 30", "20", "20", "20", "♥ 30", "20"]
  expect tab.count(css(".verdict.is-safe")) == 8
  tab.click("Copper Vase")
  expect tab.count(css(".verdict")) == 0
}
