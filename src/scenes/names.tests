// Which names a sample or a reference can have, and that a path reaches each of them.
import server/scenarios
import /src/main { with_server }
import ./helpers {
  Order, correct, field_refusal, log_in, names_in, new_engineer, new_laboratory, open_mine,
  register, send,
}

with scenarios

test "a name can have 100 bytes, and no more" {
  with_server(() => {
    admin = log_in("admin")
    longest = "é".repeat(50)
    expect register(admin, longest).status() == 201
    expect register(admin, longest + "a").status() == 400
  })
}

test "a sample's name is refused unless it can be looked up afterward" {
  with_server(() => {
    mine = open_mine()
    for name in ["a/../b", "../x", `a\..`, "..;a", "a\nb", "a\u{0}b", "a\u{7f}"] {
      expect send(mine.erin, Order { samples: [name] }).status() == 400
    }

    for name in ["/x", "a//b", "100%", "%2e%2e", "é ü", `a\b`, "a?b#c", "a;b/c", "...", "1..2"] {
      _ = mine.ship(Order { samples: [name] })
      expect mine.erin.get("/samples/{name.percent_encode()}").text_at("name") == name
    }
  })
}

test "a reference can be corrected whatever its name" {
  names = ["CU/7", "/x", "x/", "a//b", "100%", "%2e%2e", "é ü", `a\b`, "a?b#c", "a;b", "..."]
  with_server(() => {
    admin = log_in("admin")
    for name in names {
      expect register(admin, name).status() == 201
      reply = correct(admin, name, "3")
      expect reply.text_at("name") == name and reply.int_at("earlier.size") == 1
    }
  })
}

// A spreadsheet can add a no-break space or a byte order mark, and some systems split accents off.
test "a sample isn't sent again under a name that only differs invisibly" {
  with_server(() => {
    mine = open_mine()
    _ = mine.assay(Order { samples: ["Río-1"] }, "Río-1=1 dup=1 ref=2 ref=2 blank=0")
    for name in ["Río-1\u{a0}", "\u{feff}Río-1", "Río-\u{200b}1", "Río-1\u{85}", "Ri\u{301}o-1"] {
      reply = send(mine.erin, Order { samples: ["new", name] })
      expect field_refusal(reply) == "400 bad_request samples[1]"
    }

    expect register(mine.erin, "R\u{a0}").status() == 400
  })
}

test "U+FFFD can be in a new name, but can't be all of it" {
  with_server(() => {
    mine = open_mine()
    expect field_refusal(register(mine.erin, "\u{fffd}")) == "400 bad_request name"
    expect field_refusal(send(mine.erin, Order { samples: ["a", "\u{fffd}"] }))
      == "400 bad_request samples[1]"
    expect names_in(mine.erin.get("/references")) == "R"
    expect mine.ship(Order { samples: ["a"] }).number == 1

    expect register(mine.erin, "A\u{fffd}").status() == 201
    expect correct(mine.erin, "A\u{fffd}", "3").status() == 200
  })
}

test "the refusal of a new name says what's wrong with it" {
  with_server(() => {
    admin = log_in("admin")
    expect register(admin, "N\u{a0}1").text_at("message")
      == "name: has an unusual space or an invisible character, or isn't in NFC form"
    expect register(admin, "\u{fffd}").text_at("message")
      == "name: couldn't be looked up by its path"
  })
}

// Each ASCII character, the others at which encodings and decoders change, and each pair of pieces
// that mean something in a path.
fn awkward_names() -> List<Text> {
  var names = List<Text>()
  for (first, last) in [(0, 0xa1), (0x7fe, 0x801), (0xd7fa, 0xe001), (0xfff0, 0x10001)] {
    for code in first..=last { names.push("{Char.of(u32(code)) else continue}") }
  }

  pieces = [".", "..", "/", `\`, ";", "%", "%2e", "%2F", "%00", " ", "+", "\u{ff0e}", "\u{fffd}"]
  names + pieces.flat_map(first => pieces.map(second => "{first}{second}"))
}

test "any name is either refused, or reaches its own reference and sample by its path" {
  set_time_limit(120s)
  with_server(() => {
    // `open_mine` would take the name R, which is among those to try.
    erin = new_engineer("erin")
    expect register(erin, "CU-2").status() == 201
    _ = new_laboratory("acme")
    for name in Set.of(awkward_names()) {
      registered = register(erin, name).status()
      sent = send(erin, Order { references: ["CU-2"], samples: [name] }).status()
      expect registered is 201 | 400 and sent == registered
      if registered == 400 { continue }
      expect correct(erin, name, "3").text_at("name") == name
      expect erin.get("/samples/{name.percent_encode()}").text_at("name") == name
    }
  })
}
