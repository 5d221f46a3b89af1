test "parts are built from their kind, name and setting" {
  expect parse("BUILD Sieve Fine 3.5") == :act(:build("fine", :sieve(35)))
  expect parse("build slot thin 2") == :act(:build("thin", :slot(20)))
  expect parse("build ramp r {each("70", "70%")}") == :act(:build("r", :ramp(70)))
  expect parse("build chute back") == :act(:build("back", :chute))
  expect parse("build bin jar") == :act(:build("jar", :bin))
}

test parse {
  "connect a b"             => :act(:connect("a", :out, :part("b")))
  "connect a through scrap" => :act(:connect("a", :through, :scrap))
  "connect a over b"        => :act(:connect("a", :over, :part("b")))
  "connect a roll b"        => :act(:connect("a", :roll, :part("b")))
  "connect a slide b"       => :act(:connect("a", :slide, :part("b")))
  "set a 4.5"               => :act(:set("a", "4.5"))
  "knock a"                 => :act(:knock("a"))
  "tip a b"                 => :act(:tip("a", :part("b")))
  "tip a SCRAP"             => :act(:tip("a", :scrap))
  "remove a"                => :act(:remove("a"))
  "motor a"                 => :act(:motor("a"))
  "fill 12 a"               => :act(:fill(12, Set.of(["a"])))
  "help"                    => :ask(:help)
  "look"                    => :ask(:look)
  "l"                       => :ask(:look)
  "inspect a"               => :ask(:inspect("a"))
  "look a"                  => :ask(:inspect("a"))
  "orders"                  => :ask(:orders)
  "books"                   => :ask(:books)
  "sample a"                => :ask(:sample("a"))
  "chart a length"          => :ask(:chart("a", :length))
  "chart a width"           => :ask(:chart("a", :width))
  "chart a thickness"       => :ask(:chart("a", :thickness))
  "chart a roundness"       => :ask(:chart("a", :roundness))
}

test "a part that makes no sense is refused" {
  words = each(
    "sieve a",
    "sieve a 0",
    "slot a 20.1",
    "ramp a 0",
    "ramp a 101",
    "ramp a 7.5",
    "bin a 3",
    "hopper a",
    "hopper a 3",
    "bin scrap",
    "bin 1st",
  )
  expect parse("build {words}") fails Misread { .. }
}

test "a command with the wrong words is explained" {
  expect parse("knock") fails Misread {
    advice: "Try:\n  knock PART                frees the near fits that plug its holes",
  }
}

test "a fill keeps its bins in the order typed, and each only once" {
  expect parse("fill 1 c A b a c") is :act(:fill(1, bins)) and bins.keys() == ["c", "a", "b"]
}

test "a fill with no order or no bin is shown its form" {
  usage = "  fill NUMBER BIN [BIN ...] hands over whole bins, if together they meet that order"
  expect parse(each("fill", "fill 1", "fill a", "fill a b")) fails Misread {
    advice: "Try:\n{usage}",
  }

  expect help.text().lines().has(usage)
}

test "any line is a command or gets advice" (line: Text) {
  _ = parse(line) catch misread {
    expect not misread.advice.is_empty()
    return
  }
}
