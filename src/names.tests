import sim
import test_tabs { css, open_tab }
import server/rules
import server/saved_state
import server/scenarios { TestClient, anonymous, checkpoint, kill, main_host, start }
import ./account { joining, mailed_code, signed_in }
import ./main { play, play_with_admin, race }
import ./people { id_of }
import ./state { database }

fn code_to_join(who: Str, name: Str) -> Text {
  since = checkpoint()
  anonymous().send(joining(who, name, none))
  mailed_code(who, since)
}

fn join_as(who: Str, name: Str) {
  anonymous().send(joining(who, name, code_to_join(who, name)))
}

fn invite_as(staff: TestClient, who: Str, name: Str) {
  staff.send(Server.people.invite(name, "{who}@example.com", :member))
}

// Saves a name even if it's taken, as an earlier release would, and restarts the server.
pub fn name_as_earlier_release(id: Str, name: UserName) {
  kill()
  main_host().run_function(() => {
    var opened = database.open(state.store_options)
    operator = opened.operator()
    with saved_state.Store = edit opened {
      database.change(rules.no_caller(), (db, tx) => {
        tx.skip_proof()
        tx.act_for(operator, id)
        db.names.put(id, name)
      })
    }
  })

  start([])
}

const taken = "That name is taken. Choose another."
const unreadable = "A name needs at least one letter or digit."

fn all_names(staff: TestClient) -> List<Text> {
  staff.send(Server.people.list()).map(person => person.name)
}

test "nobody joins or is invited under a member's name, however it's typed" with scenarios {
  play(() => {
    (admin, name) = (signed_in("admin"), each("bo lee", " BO  LEE ", "BoLee"))
    join_as("bo", "Bo Lee")
    expect join_as("cy", name) fails e and e.message == taken
    since = checkpoint()
    expect invite_as(admin, "di", name) fails e and e.message == taken
    join_as("ed", "Bo Leeds")
    expect since.outgoing_calls("MAIL di@").is_empty()
    expect all_names(admin) == ["Admin", "Bo Lee", "Bo Leeds"]
  })
}

test "no punctuation, symbol or invisible character frees a name that's taken" with scenarios {
  play(() => {
    admin = signed_in("admin")
    join_as("bo", "bo")
    join_as("oneil", "O'Neil")
    name = each(
      "bo\u{fffc}",
      "bo\u{fff9}",
      "bo\u{2800}",
      "bo\u{3164}",
      "bo\u{fe0f}",
      "B.O.",
      "Bo 🙂",
      "ONeil",
      "Admin\u{fffc}",
      "Admin!",
    )
    expect join_as("cy", name) fails e and e.message == taken
    expect invite_as(admin, "di", name) fails e and e.message == taken
  })
}

test "both forms refuse a name that has no letter or digit, and say why" with scenarios, test_tabs {
  play(() => {
    name = each("\u{ad}", "\u{2800}", "\u{3164}", "???")
    (tab, office) = (open_tab("/"), signed_in("admin").open_tab("/people"))
    tab.click("Create an account")
    tab.type("Email", "bo@example.com")
    tab.type("Name", name)
    tab.type("Password", "a-password")
    tab.click("Join")
    expect tab.texts(css(".field-error")) == [unreadable] and tab.is_focused("Name")

    office.type("Their name", name)
    office.type("Their email", "cy@example.com")
    office.click("Invite")
    expect office.texts(css(".field-error")) == [unreadable] and office.is_focused("Their name")

    // A code that was asked for under another name doesn't help.
    expect anonymous().send(joining("di", name, code_to_join("di", "Di"))) fails e
      and e.message == unreadable
  })
}

test "letters, digits, accents and vowel signs tell names apart, and a name is shown as typed"
    with scenarios {
  play(() => {
    names: List<Text> = ["bo", "Bö", "Bo 2", "李明", "प्रिय", "प्रिया", "Anne-Marie"]
    for i, name in names { join_as("member{i}", name) }
    expect all_names(signed_in("admin"))[1..] == names
  })
}

test "an invitation holds its name until it's withdrawn, and can be sent again" with scenarios {
  play(() => {
    admin = signed_in("admin")
    for _ in 0..2 { invite_as(admin, "di", "Di") }
    stranger = joining("ed", "di", code_to_join("ed", "di"))
    expect anonymous().send(stranger) fails e and e.message == taken
    admin.send(Server.people.withdraw(id_of(admin, "di")))
    anonymous().send(stranger)
    expect all_names(admin) == ["Admin", "di"]
  })
}

test "the first to bring a code gets the name, and the other can choose again"
    with scenarios, test_tabs {
  play(() => {
    (tab, since) = (open_tab("/"), checkpoint())
    tab.click("Create an account")
    tab.type("Email", "second@example.com")
    tab.type("Name", "Flo")
    tab.type("Password", "a-password")
    tab.click("Join")
    join_as("first", "Flo")

    tab.type("Code", mailed_code("second", since))
    tab.click("Join")
    expect tab.texts(css(".field-error")) == [taken] and tab.is_focused("Name")
    tab.type("Name", "Flo B")
    tab.click("Join")
    expect all_names(signed_in("admin")) == ["Admin", "Flo", "Flo B"]
  })
}

test "of several who ask for a name at once, just one gets it" (seed: sim.Seed) with scenarios {
  play(() => {
    admin = signed_in("admin")
    accepted = race(seed, [
      anonymous().new_call(joining("bo", "Flo", code_to_join("bo", "Flo"))),
      anonymous().new_call(joining("cy", "Flo", code_to_join("cy", "Flo"))),
      admin.new_call(Server.people.invite("Flo", "di@example.com", :member)),
    ])
    expect accepted.count(it => it) == 1 and all_names(admin) == ["Admin", "Flo"]
  })
}

test "nobody joins under the name Admin, and each admin who's added gets the first that's free"
    with scenarios {
  play_with_admin("", () => {
    expect join_as("bo", "admin") fails e and e.message == taken
    join_as("cy", "admin3")
    for who in ["di", "ed", "ed", "flo"] { start(["ADMIN_EMAIL={who}@example.com"]) }
    expect all_names(signed_in("di")) == ["admin3", "Admin", "Admin 2", "Admin 4"]
  })
}

test "a name can be as long as the form allows, even if its key is longer" with scenarios {
  play(() => {
    name = each("\u{fb2c}", "ΐ").repeat(100)
    join_as("bo", name)
    expect join_as("cy", name) fails e and e.message == taken
  })
}

// What a character is to someone who reads a name.
type Look = letter_or_digit | accent | symbol | nothing

// Unicode doesn't call these ignorable, but its charts show that they draw nothing. This doesn't
// use `blanks`, or a mistake there would change the test too.
const drawn_blank = [0x2800, 0x2d7f, 0xfffc, 0x1107f, 0x13441, 0x13442, 0x16fe4, 0x1bc9d, 0x1d159]

fn look_of(code: Int, c: Char) -> Look {
  if drawn_blank.has(code) or unicode.is_default_ignorable(c) { return :nothing }
  match unicode.category(c).label {
    "Lu" | "Ll" | "Lt" | "Lm" | "Lo" | "Nd" | "Nl" => :letter_or_digit
    "Mn" | "Mc" => :accent
    "Cc" | "Cf" | "Co" | "Cn" | "Zs" | "Zl" | "Zp" => :nothing
    else => :symbol
  }
}

fn counts_as_it_looks(c: Char, look: Look) -> Bool {
  (zoe, is_letter) = (name_key("Zoë"), look is :letter_or_digit)
  counts_after_letter = is_letter or look is :accent

  // An accent that follows an ordinary space is drawn by itself.
  leaves_accent_on_letter = look is :nothing and c != ' '

  (name_key("{c}") != "") == is_letter
    and (name_key("{c}Zoë") != zoe) == is_letter
    and (name_key("Zoë!{c}") != zoe) == is_letter
    and (name_key("Zo{c}ë") != zoe) == counts_after_letter
    and (name_key("Zoë{c}") != zoe) == counts_after_letter
    and (not leaves_accent_on_letter or name_key("Zoe{c}\u{308}") == zoe)
}

test "of all the characters, just visible letters, digits and their accents tell names apart" {
  set_time_limit(2m)
  var wrong = List<Text>()
  for code in 0..=0x10ffff {
    c = Char.of(u32(code)) else continue
    if not counts_as_it_looks(c, look_of(code, c)) { wrong.push("U+{code.hex(4)}") }
  }

  expect wrong.first_items(5).join(" ") == ""
}

test "a name is shown with every character but those that only set the direction" {
  controls = unicode.property_ranges("Bidi_Control") else panic("Unicode has that property")
  var db = State {}
  for code in 0..=0xffff {
    c = Char.of(u32(code)) else continue
    db.names.put("bo", "b{c}o")
    is_control = controls.chunks(2).list().any(range => range[0] <= code <= range[1])
    expect name_of(db, "bo") == if is_control { "bo" } else { "b{c}o" }
  }
}

// Spellings that have the same `family` count as one name.
table Spelling | typed: Str                        | family: Str {
  plain        | "Zoë Weiß"                        | "zoë"
  shouted      | " ZOË  WEISS "                    | "zoë"
  run_together | "zoëweiß"                         | "zoë"
  odd_spaces   | "Z\toë\u{a0}We\u{200b}iß\u{3000}" | "zoë"
  loose_accent | "Zoe\u{308} Weiß"                 | "zoë"
  punctuated   | "Z.o.ë-Weiß! 🙂"                  | "zoë"
  blank_end    | "Zoë Weiß\u{fffc}\u{2800}"        | "zoë"
  no_accent    | "Zoe Weiß"                        | "zoe"
  longer       | "Zoë Weißer"                      | "longer"
  reserved     | "ad MIN"                          | "admin"
}

type Guest = di | ed

type NameStep =
  | join(Spelling)
  | join_and_be_disabled(Spelling)
  | invite(Guest, Spelling)
  | withdraw(Guest)

type NameSteps = List<NameStep> where it.size <= 8

test "a name is given just if no other account has it" (steps: NameSteps) with scenarios {
  set_time_limit(2m)
  play(() => {
    admin = signed_in("admin")
    var held = Map<Text, Spelling>()
    for i, step in steps {
      (who, wanted) = match step {
        :join(spelling) | :join_and_be_disabled(spelling) => (Text("member{i}"), spelling)
        :invite(guest, spelling) => (Text(guest.name), spelling)
        :withdraw(guest) => {
          if held.swap_remove(guest.name) is not none {
            admin.send(Server.people.withdraw(id_of(admin, guest.name)))
          }

          continue
        }
      }

      asking = if step is :invite(_, _) {
        admin.new_call(Server.people.invite(wanted.typed, "{who}@example.com", :member))
      } else {
        anonymous().new_call(joining(who, wanted.typed, code_to_join(who, wanted.typed)))
      }

      if wanted is :reserved
          or held.any((other, name) => other != who and name.family == wanted.family) {
        expect asking.send().contains(taken)
        continue
      }

      expect asking.send().status() == 200
      held[who] = wanted
      if step is :join_and_be_disabled(_) {
        admin.send(Server.people.set_disabled(id_of(admin, who), true))
      }
    }

    expect all_names(admin)[1..].sorted() == held.values().map(name => Text(name.typed)).sorted()
  })
}
