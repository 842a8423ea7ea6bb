// Customers, their names and their money. Names from older books are in older_books.tests.
import random
import tasks
import server/db
import server/scenarios { anonymous }
import server/test_db
import ../main { with_server }
import ./support/calls {
  add_job, admin, ann, bob, invoice, move_to, pay, pay_dues, post_job, receive, refund, transfer,
  void, void_payment,
}
import ./support/reads {
  balance_of, columns, customers_due, first_quarters_tax, money_of, totals_of,
}
import ./support/setups { open_books, open_customers, pay_in_march, quarters_of_2026 }

with main

test "jobs with exactly the same customer belong to one, who shows their sums" {
  with_server(() => {
    (bo, cy) = open_customers()
    for name in ["ann", "Ann.", "Ann"] { _ = add_job(name) }
    expect columns(cy.get("/jobs"), ["customer_id"]) == ["1", "1", "2", "3", "4", "1"]
    expect columns(cy.get("/jobs?customer_id={ann}"), ["id"]) == ["1", "2", "6"]
    expect columns(cy.get("/jobs?customer_id={ann}&status=new"), ["id"]) == ["6"]

    _ = receive(bo, 1, "1500")
    _ = refund(bo, 2, receive(bo, 2, "60").int_at("id"), "10")
    expect totals_of(ann) == "1550.00 1000.00 300.00"

    first = cy.get("/customers?limit=2")
    expect columns(first, ["id", "name", "received", "due", "held"])
      == ["{ann} Ann 1550.00 1000.00 300.00", "{bob} Bob 0.00 120.00 0.00"]
    expect columns(cy.get("/customers?after={first.text_at("next")}"), ["name"]) == ["ann", "Ann."]
    expect cy.get("/customers/5").status() == 404 and anonymous().get("/customers").status() == 401
  })
}

test "a customer's money is what crossed the bank account, once and by date" {
  with_server(() => {
    (bo, cy) = open_customers()
    receipt = pay_in_march(bo)
    _ = pay(bo, "10", [(3, "10")], customer: bob)
    _ = void_payment(bo, pay(bo, "7", [(1, "7")]).int_at("id"))
    _ = pay(bo, "30", [(1, "10"), (2, "20")], "2026-03-06")
    _ = pay(bo, "40", [(2, "40")])  // It has the same id and date as the receipt.
    _ = void(bo, receive(bo, 2, "8").int_at("id"))
    moved = transfer(bo, 1, receipt, 2, "100", "2026-03-05").int_at("to_receipt_id")
    refunded = refund(bo, 2, moved, "60", "2026-03-05").int_at("id")
    _ = void(bo, refund(bo, 2, moved, "9").int_at("id"))

    expect money_of(ann) == [
      "payment 4 2026-03-05 40.00",
      "receipt 4 2026-03-05 1200.00",
      "refund {refunded} 2026-03-05 60.00",
      "payment 3 2026-03-06 30.00",
    ]

    first = cy.get("/customers/{ann}/money?limit=1")
    rest = cy.get("/customers/{ann}/money?after={first.text_at("next")}")
    expect first.text_at("items.0.note") == "Check"
    expect columns(rest, ["kind"]) == ["receipt", "refund", "payment"]
    expect cy.get("/customers/3/money").status() == 404
  })
}

test "one customer doesn't wait for another" {
  with_server(() => {
    (bo, _) = open_customers()
    with db.Pool = db.new_pool(), db.Db = test_db.of_scene() {
      statuses = db.transaction_no_retry(tx => {
        _ = tx.one<Text>("select set_config('idle_in_transaction_session_timeout', '0', true)")
        _ = tx.all<Int>("select id from customer where id = {ann} for update")
        _ = tx.all<Int>("select id from job where customer_id = {ann} for update")
        job = add_job("Bob")
        _ = invoice(job, [("100", "0")])
        paid = pay_dues(bo, "10", customer: bob)
        moving = transfer(bo, 3, paid.int_at("receipts.0.id"), job, "5")
        [
          void(bo, moving.int_at("id")).status(),
          void_payment(bo, paid.int_at("id")).status(),
          pay(bo, "1", [(1, "1")], customer: bob).status(),
        ]
      })

      expect statuses == [201, 201, 409]
    }
  })
}

// ## Names

fn customers_of_jobs() -> List<Text> { columns(admin().get("/jobs"), ["customer_id", "customer"]) }

test "white space around a name, or another encoding of it, doesn't make another customer" {
  with_server(() => {
    (bo, _) = open_books(quarters_of_2026)
    for name in ["Ann", "Ann ", "\tAnn\u{a0}", "ann", "Jose\u{301}", "Jos\u{e9}"] {
      _ = add_job(name)
    }

    expect customers_of_jobs() == ["1 Ann", "1 Ann", "1 Ann", "2 ann", "3 Jos\u{e9}", "3 Jos\u{e9}"]

    for job in [1, 2] { _ = invoice(job, [("100", "20")], date: "2026-03-01") }
    expect pay_dues(bo, "240").status() == 201 and first_quarters_tax() == "40.00"

    before = admin().get("/jobs")
    corrected = move_to(2, " Ann")
    expect corrected.status() == 200 and corrected.body == before.json_at("items.1")
    expect admin().get("/jobs").body == before.body
  })
}

test "a name has 1 to 200 characters once it's trimmed and composed" {
  with_server(() => {
    job = add_job()

    // The composed form of U+0958 is two characters.
    for name in ["", " ", "\u{3000}\n", " {"a".repeat(201)}", "\u{958}".repeat(101)] {
      for refused in [post_job(name), move_to(job, name), move_to(99, name)] {
        expect refused.status() == 400 and refused.text_at("field") == "customer"
      }
    }

    expect customers_of_jobs() == ["1 Ann"] and admin().get("/customers/2").status() == 404
    long = " {"e\u{301}".repeat(200)} "
    for reply in [post_job(long), move_to(job, long)] {
      expect reply.text_at("customer") == "\u{e9}".repeat(200)
    }
  })
}

// All of Unicode's White_Space.
const white_space: Str = "\t\n\u{b}\u{c}\r \u{85}\u{a0}\u{1680}\u{2000}\u{2001}\u{2002}\u{2003}\u{2004}\u{2005}\u{2006}\u{2007}\u{2008}\u{2009}\u{200a}\u{2028}\u{2029}\u{202f}\u{205f}\u{3000}"

// Each row is one customer, and starts with the composed form. The last rows differ only in ways
// that count.
const spellings: List<List<Text>> = [
  ["Jos\u{e9}", "Jose\u{301}"],
  ["\u{c5}sa", "A\u{30a}sa", "\u{212b}sa"],
  ["Vi\u{1ec7}t", "Vie\u{323}\u{302}t", "Vie\u{302}\u{323}t", "Vi\u{ea}\u{323}t"],
  ["\u{d55c}", "\u{1112}\u{1161}\u{11ab}"],
  ["\u{915}\u{93c}", "\u{958}"],
  ["Jo Griffin"],
  ["jo griffin"],
  ["Jo  Griffin"],
  ["Jo\u{a0}Griffin"],
  ["Jo Gri\u{fb03}n"],
  ["Jo Griffin\u{200b}"],
]

test "however a name is padded and encoded, a new or corrected job goes to its one customer" {
  seed = each(0..4)
  with_server(() => {
    var rng = random.new(seed)
    spaces = white_space.char_list()
    for row in spellings { _ = add_job(row[0]) }
    for space in spaces {
      at = rng.below(spellings.size)
      spelling = spellings[at][rng.below(spellings[at].size)]
      padding = "{space}{spaces[rng.below(spaces.size)]}"
      for typed in [
        copy spelling,
        "{space}{spelling}",
        "{spelling}{space}",
        "{padding}{spelling}{padding}",
      ] {
        for reply in [post_job(typed), move_to(1, typed)] {
          expect reply.int_at("customer_id") == at + 1
            and reply.text_at("customer") == spellings[at][0]
        }
      }

      expect post_job(padding).status() == 400 and move_to(1, padding).status() == 400
    }
  })
}

test "jobs that are added at once for a new name get one customer" {
  with_server(() => {
    _ = simulate(
      only: [],
      () => tasks.map_index(4, i => add_job(["Ann", "Ann", " Ann", "Ann "][i])),
    )
    id = admin().get("/customers").int_at("items.0.id")
    expect columns(admin().get("/jobs"), ["customer_id"]) == ["{id}", "{id}", "{id}", "{id}"]
  })
}

test "corrections and a new job that come at once for a new name get one customer" {
  with_server(() => {
    _ = open_customers(second_name: "ann")
    statuses = simulate(only: [], () => tasks.map_index(3, i => match i {
      0 => admin().post("/jobs", `{"customer":"Cy","title":"Shed"}`).status()
      else => move_to(i + 1, "Cy").status()
    }))

    expect statuses == [201, 200, 200] and customers_due() == ["Ann 1200.00", "Cy 1170.00"]
    cy = balance_of(4, ["customer_id"])
    expect columns(admin().get("/jobs?customer_id={cy}"), ["id"]) == ["2", "3", "4"]
  })
}
