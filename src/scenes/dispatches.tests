// Recording dispatches, each under its own delivery note.
import tasks
import server/scenarios { wait }
import ../main { with_server }
import ./supplier { hire_staff, is_refusal, race, with_supplier }

with scenarios

test "only shipping staff record a dispatch" {
  with_supplier(supplier => {
    supplier.expect_only(:shipping, other => other.ship("N1", 0, 5))
    expect supplier.on_agreement(99).ship("N1", 0, 5).status() == 404
    expect supplier.ship("N1", 0, 5).status() == 201
    expect supplier.get("dispatches").int_at("items.0.quantity") == 5
  })
}

test "a delivery note counts once, even if it's sent twice at the same time" {
  with_supplier(supplier => {
    statuses = tasks.map_index(2, _ => supplier.ship("N1", 0, 5).status())
    expect statuses.sorted() == [201, 409]
    expect is_refusal(supplier.ship("N1", -1, 7), 409, "note_exists")
    expect supplier.get("dispatches").int_at("items.size") == 1
  })
}

test "a delivery note counts once, even if it's sent in two cases at the same time" {
  with_supplier(supplier => {
    statuses = race(() => supplier.ship("N1", 0, 5), () => supplier.ship("n1", 0, 5))
    expect statuses.sorted() == [201, 409]
  })
}

test "a delivery note or a release can't be repeated with an unseen character at its end" {
  with_supplier(supplier => {
    expect supplier.ship("N1", 0, 5).status() == 201
      and supplier.load("N1", 0, 0, []).status() == 201
    for label in ["N1 ", "N1\u{a0}", "\u{3000}N1", "N1\u{200b}", "\u{feff}N1"] {
      expect supplier.ship(label, 0, 5).status() == 400
      expect supplier.load(label, 0, 0, []).status() == 400
    }

    expect supplier.ship("Überführung № 1", 0, 5).status() == 400
    expect supplier.load("Überführung № 1", 0, 0, []).status() == 201
  })
}

test "a delivery note can't be repeated with a barcode scanner's separator at its end" {
  with_supplier(supplier => {
    expect supplier.ship("N1", 0, 5).status() == 201
    expect supplier.ship("N1\u{1d}", 0, 5).status() == 400
  })
}

test "a delivery note can't be repeated in another case, or with an unseen character inside it" {
  with_supplier(supplier => {
    expect supplier.load("1", 0, 0, [(5, 100)]).status() == 201
    expect supplier.ship("DN-7", 0, 10).status() == 201
    expect is_refusal(supplier.ship("dn-7", 0, 10), 409, "note_exists")
    for note in ["DN 7", "DÉ-7", "DN\u{200b}-7"] {
      expect supplier.ship(note, 0, 10).status() == 400
    }

    expect supplier.ship("dn-8/b", 0, 5).status() == 201
    listed = supplier.get("dispatches")
    expect listed.text_at("items.0.delivery_note") == "dn-8/b"
    expect listed.text_at("items.1.delivery_note") == "DN-7"
    expect supplier.get("due").int_at("shipped") == 15
  })
}

// Each sign is as far from its neighbor as a capital is from its small letter, but isn't its twin.
const note_characters: Str = "aAzZ@`[\{"
type NoteCharacter = Int where 0 <= it <= 7

test "two delivery notes are the same just if only their letters' case differs" (
  drawn: [[NoteCharacter; 2]; 12],
) {
  set_time_limit(120s)
  with_supplier(supplier => {
    var recorded = List<Text>()
    for picks in drawn {
      note = picks.map(at => note_characters[at..at + 1]).join("-")
      reply = supplier.ship(note, 0, 1)
      if recorded.any(earlier => earlier.equals_no_case_ascii(note)) {
        expect is_refusal(reply, 409, "note_exists")
      } else {
        expect reply.status() == 201 and reply.text_at("delivery_note") == note
        recorded.push(note)
      }
    }

    expect supplier.get("dispatches").int_at("items.size") == recorded.size
  })
}

test "a dispatch can't be empty or in the future" {
  with_supplier(supplier => {
    expect supplier.ship("N1", 0, 0).status() == 400
    expect supplier.ship("N1", 1, 5).status() == 400
  })
}

test "dispatches at the same time can't take the total past its limit" {
  with_supplier(supplier => {
    statuses = tasks.map_index(3, i => supplier.ship("N{i}", 0, 400_000_000).status())
    expect statuses.sorted() == [201, 201, 409]
  })
}

test "the day begins in the supplier's time zone" {
  with_server(settings: ["TIME_ZONE=Asia/Tokyo"], () => {
    supplier = hire_staff().add_agreement()
    expect supplier.ship("N1", 1, 5).status() == 400
    wait(6h)
    expect supplier.ship("N1", 1, 5).status() == 201
  })
}

test "a dispatch that's retried after a lost reply counts once" {
  with_supplier(supplier => {
    expect supplier.load("1", 0, 0, [(3, 100)]).status() == 201
    retrying = supplier.with_key("k")
    _ = simulate(only: [:lost_reply], () => retrying.ship("N1", 0, 30))
    expect retrying.ship("N1", 0, 30).status() == 201
    expect supplier.get("due").int_at("due") == 70
  })
}
