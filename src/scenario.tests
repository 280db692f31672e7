test "each kind of line is read" {
  scenario = parse("""
    # A comment
    shops north old-mill

    09:00 add north 12 m  of linen
    09:00 cancel north old-mill-2
    09:00:01 close old-mill
    09:00:01.5 cut north
    09:30 amend north old-mill-2 15 m  of silk #2
    09:40 look north old-mill-2
    09:50 look old-mill
    10:00 off old-mill north north
    10:00 on north
    10:00 split old-mill
    23:59 join
    """)

  ticket = Ticket { shop: 1, number: 2 }
  expect scenario.shops == ["north", "old-mill"]
  expect scenario.steps == [
    Step { at: 9h, action: :ask(0, :add("12 m of linen")) },
    Step { at: 9h, action: :ask(0, :cancel(ticket)) },
    Step { at: 9h + 1s, action: :ask(1, :close) },
    Step { at: 9h + 1.5s, action: :ask(0, :cut) },
    Step { at: 9h + 30m, action: :ask(0, :amend(Order { ticket, cloth: "15 m of silk #2" })) },
    Step { at: 9h + 40m, action: :ask(0, :look(ticket)) },
    Step { at: 9h + 50m, action: :ask(1, :look(none)) },
    Step { at: 10h, action: :change(:power_off([1, 0])) },
    Step { at: 10h, action: :change(:power_on([0])) },
    Step { at: 10h, action: :change(:split([1])) },
    Step { at: 23h + 59m, action: :change(:join) },
  ]
}

fn complaint(text: Str) -> Text {
  _ = parse(text) catch e { return "{e.number}: {e.problem}" }
  "none"
}

test complaint {
  ""                                   => "1: expected `shops` and the shops' names"
  "\nshops"                            => "2: expected `shops` and the shops' names"
  "shops a b a"                        => "1: a is named twice"
  "shops a\nnoon cut a"                => "2: expected a time such as 09:30"
  "shops a\n09:00 cut b"               => "2: no shop is named b"
  "shops a\n09:00 cancel a 7"          => "2: expected a ticket such as a-1"
  "shops a\n09:00 amend a 7 m of silk" => "2: expected a ticket such as a-1"
  "shops a\n09:00 look a 7"            => "2: expected a ticket such as a-1"
  "shops a\n09:00 cut a\n08:59 join"   => "3: this is earlier than the line before"
}

test "a step with too few or too many words is refused" {
  step = each(
    "",
    "add a",
    "cancel a",
    "close a a",
    "amend a",
    "amend a a-1",
    "look",
    "look a a-1 a-2",
    "off",
    "join a",
    "sew a",
  )
  expect complaint("shops a\n09:00 {step}").starts_with("2: expected add SHOP CLOTH")
}

test "a comment is never taken for shops, wherever a line names them" (remark: Text) {
  line = each(
    "\nshops",
    "\nshops a",
    "\nshops a no#2",
    "shops a\n09:00 off a",
    "shops a\n09:00 on",
    "shops a\n09:00 split a",
  )

  refusal = complaint("{line}{each(" ", "\t")}#{remark}")
  expect refusal.starts_with("2: ") and refusal.ends_with("a comment needs a line of its own")
}
