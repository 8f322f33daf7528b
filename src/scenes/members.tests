// Joining and logging in.
import server/scenarios { anonymous, as_user }
import ../main { with_old_members, with_server }
import ../samples { fleet_of }
import ./client {
  add_tour, add_venue, book_all, close, log_in, post_login, post_venue, promoters_of, sign_up,
  tour_json,
}

with scenarios

test "a member joins and logs in by a form as by JSON, and only with their own password" {
  with_server(() => {
    form = "name=ann&password=another+password"
    for path in ["/join", "/login"] {
      expect as_user("ann").with_login(anonymous().post(path, form, :form)).get("/tours").status()
        == 200
    }

    expect post_login("/login", "ann").status() == 401
  })
}

fn expect_not_ascii(name: Str) {
  refusal = post_login("/join", name)
  expect refusal.status() == 400 and refusal.text_at("error") == "bad_name"
  expect refusal.text_at("message").contains("printable ASCII")
}

test "a new member's name is printable ASCII, so a stranger's can't pass for ann's" {
  with_server(() => {
    (meg, _) = (sign_up("meg"), sign_up("ann"))

    // The library would save the Kelvin sign as a K.
    for name in ["\u{430}nn", "ａｎｎ", "José", "\u{212a}im", "a\tb", "a\u{7f}"] {
      expect_not_ascii(name)
      expect post_login("/login", name).status() == 401
    }

    // The library refuses these in its own words.
    for name in ["", " ", " bo", "a/b", "..", "x".repeat(65), "a\u{0}"] {
      refusal = post_login("/join", name)
      expect refusal.status() == 400 and refusal.text_at("error") == "bad_name"
    }

    for byte in u8(0x20)..=0x7e {
      expect post_login("/join", "n{byte}{Char(byte)}n").status()
        == if byte == '/' { 400 } else { 200 }
    }

    expect post_login("/join", "O'Neil Tours 2").text_at("name") == "O'Neil Tours 2"
    expect post_login("/join", "ANN").status() == 409
    expect post_venue(meg, "Estádio", 1).text_at("name") == "Estádio"
    expect meg.post("/tours", tour_json("Aço", fleet_of(1))).text_at("name") == "Aço"
  })
}

test "a member who already has another name still logs in, books and is listed" {
  with_old_members(["José"], () => {
    (meg, jose) = (sign_up("meg"), log_in("José"))
    arena = add_venue(meg, "Arena", 1)
    close(meg, arena, ["José"])
    book_all(jose, add_tour(jose, "Steel", fleet_of(1)), arena, [10])
    expect promoters_of(meg, arena).json_at("promoters") == `["José"]`
    expect post_venue(jose, "Bowl", 2).text_at("manager") == "José"
    expect_not_ascii("José")
  })
}
