import test_tabs { BrowserTab, css }
import ../rules/moves { Move }
import ../rules/players
import ../rules/treasure { id_of }
import ../visits { click_each, open_game, opening, table_rows }

with test_tabs

// It's Tulpen's jubilee, and you have a saber worth 229 that's new to all three.
fn before_a_toast() -> BrowserTab {
  played = players.whole_game(3, :festive).moves
  at = played.find(:attend(id_of(:porcelain, :saber))) else panic("the player never brought it")
  open_game(moves: played[..at], seed: 3)
}

test "a toast is forecast, drunk and paid for, and can be looked back on after a reload" {
  set_time_limit(120s)
  tab = before_a_toast()
  click_each(tab, ["Porcelain Saber", "Attend"])
  expect tab.texts(css(".presents li")) == [
    "Kinsai’s Lacquer Clock is valued at 112.",
    "Borovia’s Lapis Saber is valued at 43.",
    "The standard is 130.",
  ]
  expect tab.count(css(".ballroom .envoy")) == 3 and tab.count(css(".ballroom .treasure")) == 3
  expect table_rows(tab) == [
    "Tulpen, new to them, +26, −21",
    "Kinsai, new to them, +26, −39",
    "Borovia, new to them, +17, −27",
  ]
  expect tab.texts(css(".toast-hopes")) == [
    "It’s fine enough for the toast. If nobody is offended, you also get 20 credit with Tulpen, and 65 crowns.",
  ]
  expect tab.count(css(".confetti")) == 0

  tab.click("Present it")
  for _ in 0..2 {
    expect tab.texts(css(".outcome")) == [
      "You’re the toast of the evening! That adds 20 credit with Tulpen, and 65 crowns. Tulpen will answer the Porcelain Saber in April.",
    ]
    expect tab.texts(css(".reactions b")) == [
      "Tulpen is pleased: +26 credit.",
      "Kinsai is pleased: +26 credit.",
      "Borovia is pleased: +17 credit.",
    ]
    expect tab.is_visible("To Pomfret, whose stock is rising.") and tab.count(css(".confetti")) == 1
    expect tab.texts(css("dialog .history p")).last() == "Shown to Kinsai and Borovia"
    tab.reload()
    expect tab.texts(css("#purse, #at-tulpen .credit")) == ["66", "69/60"]
    tab.click("Look back")
  }
}

// Unknown to you, Dunmarrow and Tulpen both remember the songbird, and none of the three the fan.
test "the forecast doesn't let on who is in the gaps, and each envoy then speaks for itself" {
  set_time_limit(120s)
  tab = open_game(moves: opening(4))
  click_each(tab, ["Porcelain Fan", "Attend"])
  expect table_rows(tab) == [
    "Dunmarrow, may know it, +16, −10",
    "Tulpen, may know it, +8, −13",
    "Borovia, may know it, +6, −20",
  ]
  tab.click(css("dialog [aria-label='Amethyst Songbird']"))
  expect table_rows(tab) == [
    "Dunmarrow, may know it, +18, −10",
    "Tulpen, may know it, +9, −13",
    "Borovia, may know it, +11, −20",
  ]
  expect tab.texts(css(".forecast, .toast-hopes")) == [
    "+18 credit. It settles what you owe, so nothing comes back.",
    "It isn’t fine enough for the toast. Dunmarrow would have to value it at 78.",
  ]

  tab.click("Risk it")
  expect tab.texts(css(".outcome.bad"))
    == ["You’re caught regifting. Dunmarrow keeps the Amethyst Songbird, and sends nothing back."]
  expect tab.texts(css(".reactions p > *")) == [
    "Dunmarrow is offended: −10 credit.",
    "I don’t dine out often, so I mind what’s on the table.",
    "Tulpen is offended: −13 credit.",
    "That is our price, on the bottom, in my handwriting.",
    "Borovia is pleased: +11 credit.",
    "So small an ambassador, and so big a present!",
  ]
  holders = tab.texts(css("dialog .history b"))
  expect holders.has("Tulpen") and holders.find("Dunmarrow") == holders.size - 1
  expect tab.count(css("dialog .gap")) == 0
}

test "a present that's sure to offend, or too poor an answer, is shown as such" {
  set_time_limit(120s)
  tab = open_game(moves: opening(4))
  click_each(tab, ["Jade Goblet", "Attend"])
  expect table_rows(tab)[1] == "Tulpen, owned it, none, −13" and tab.is_enabled("Give offense")

  tab.click(css("dialog [aria-label='Gold Fan']"))
  expect table_rows(tab)[0] == "Dunmarrow, owned it, refused, −10"
    and tab.is_disabled("Give offense")
  expect tab.is_visible("It isn’t fine enough to answer their present. You have to beat 32.")
}

test "a present that's sure to offend only a guest is still forecast and improved for the host" {
  set_time_limit(120s)
  tab = open_game(moves: opening(4))
  click_each(tab, ["Gold Fan", "Attend"])
  expect tab.texts(css("dialog .row button")) == ["Give offense"]
  expect tab.count(css("#if-engraved")) == 0

  tab.click(css("dialog [aria-label='Jade Goblet']"))
  expect tab.texts(css("dialog .row button"))
    == ["Give offense", "Repair for 5", "Engrave their arms for 9"]
  expect tab.texts(css(".forecast, #if-engraved")) == [
    "+16 credit. It settles what you owe, so nothing comes back.",
    "Engraved, they would value it at 57.",
  ]

  tab.click(css("dialog button.danger"))
  expect tab.texts(css(".outcome"))
    == ["You’re caught regifting. The Jade Goblet answers Dunmarrow’s present, and you are even."]
  expect tab.texts(css(".reactions p > *")) == [
    "Dunmarrow is satisfied: +16 credit.",
    "That’s kind. I’ll see what’s in the attic.",
    "Tulpen is offended: −13 credit.",
    "That is our price, on the bottom, in my handwriting.",
    "Borovia is offended: −20 credit.",
    "I have drunk to this thing’s health before. I forget nothing!",
  ]
}

test "no toast is promised for a present that's sure to offend or be refused" {
  set_time_limit(120s)
  (seed, month, present, reason) = each(
    (u32(42), 5, "Lapis Vase", "there will be none, since it will offend Zaffara"),
    (u32(347), 9, "Silver Songbird", "Dunmarrow won’t take it"),
  )
  tab = open_game(moves: List.filled(month - 1, Move.end_month), seed: seed)
  click_each(tab, [present, "Attend"])
  expect tab.texts(css(".toast-hopes:not(.good)"))
    == ["It’s fine enough for the toast, but {reason}."]
}

test "the host's door leads to the celebration only in its month, and until you've attended" {
  set_time_limit(120s)
  fan = id_of(:porcelain, :fan)
  (played, is_open) = each(
    (opening(3), false),
    (opening(4), true),
    (opening(4) + [:attend(fan)], false),
    (opening(5), false),
  )
  tab = open_game(moves: played)
  expect tab.is_visible("Attend") == is_open
  tab.click("Dunmarrow")
  expect tab.is_visible("Go in to the christening") == is_open
  if is_open {
    tab.click("Go in to the christening")
    expect tab.texts(css("dialog h2")) == ["Dunmarrow’s christening"]
  }
}

test "you can't attend while the host owes you an answer" {
  played = List.filled(7, Move.end_month) + [:give(id_of(:copper, :vase), :serenza), :end_month]
  tab = open_game(moves: played, seed: 1134)
  click_each(tab, ["Porcelain Vase", "Attend"])
  expect tab.texts(css(".barred"))
    == ["You can’t attend while Serenza owes you an answer. It comes in December."]
  expect tab.count(css("dialog button")) == 1
}

test "a guest who brought nothing leaves a space on the table" {
  set_time_limit(120s)
  tab = open_game(moves: opening(3) + [:give(id_of(:porcelain, :fan), :borovia), :end_month])
  tab.click("Attend")
  expect tab.texts(css(".presents li"))[1] == "Borovia has come empty-handed."
  expect tab.count(css(".ballroom .treasure")) == 1
}

test "the keyboard alone can attend, on a phone's screen" {
  set_time_limit(180s)
  tab = before_a_toast()
  tab.resize(360, 740)
  for control in ["Attend", css("dialog [aria-label='Porcelain Saber']"), "Present it"] {
    for _ in 0..20 {
      if not tab.is_focused(control) { tab.press("tab") }
    }

    expect tab.is_focused(control)
    if control == "Present it" { expect not tab.overflows_horizontally(css(".prospects > *")) }
    tab.press("enter")
    expect not tab.overflows_horizontally(css("dialog"))
  }

  expect tab.is_focused("Take your leave") and tab.count(css(".confetti")) == 1
  expect visits.lies_within(tab.bounding_box(css(".ballroom")), tab.bounding_box(css("dialog")))
  tab.press("enter")
  expect tab.is_focused("Look back")
}

test "of two tabs at the same celebration, only the first gives a present" {
  set_time_limit(120s)
  first = open_game(moves: opening(4))
  second = test_tabs.open_tab("/")
  for (tab, present) in [(first, "Porcelain Fan"), (second, "Amethyst Songbird")] {
    click_each(tab, [present, "Attend"])
  }

  first.click("Risk it")
  expect second.count(css("dialog")) == 0
  second.click("Look back")
  expect second.texts(css(".outcome")) == [
    "All three are pleased, but there’s no toast. The Porcelain Fan answers Dunmarrow’s present, and you are even.",
  ]
}
