// The limits on what's entered, and on a job's size.
import sql
import server/scenarios { TestClient }
import ../main { with_old_books, with_server }
import ./support/calls {
  add_job, add_person, admin, credit, invoice, pay, pay_dues, quote, receive, refund, transfer,
  void,
}
import ./support/reads { balance_of, conflict_of, receipt_on, refused_by }
import ./support/setups { add_billed_job, open_books, quarters_of_2026 }
import ./older_books { old_customers, old_invoice }

with main

// ## Prices and dates

test "a bad price, rate, date or job is refused" {
  with_server(() => {
    job = add_job()
    for line in [("-1", "0"), ("1.001", "0"), ("10000000000", "0"), ("1", "-1"), ("1", "100.01")] {
      expect quote(job, [line]).status() == 400
    }

    for date in ["2027-03-03", "2027-02-30", "0000-01-01"] {
      expect quote(job, [("1", "0")], date).status() == 400
    }

    expect quote(job, []).status() == 400
    expect quote(job, [("1", "0")], "2027-03-02").status() == 201
    expect quote(job + 1, [("1", "0")]).status() == 404
    expect admin().get("/jobs/{job + 1}/documents").status() == 404
  })
}

test "a document of any kind that's dated before 2000 is refused, and isn't stored" {
  with_server(() => {
    (bo, job) = (add_person("bo", "bookkeeper"), add_job())
    _ = invoice(job, [("100", "20")])
    expect receive(bo, job, "60", "2000-01-01").status() == 201

    // The date is refused first, even if the job would refuse the document too.
    lines = `"lines":[{"description":"Work","net":1,"rate":0}]`
    for (by, route, rest) in [
      (admin(), "quotes", lines),
      (admin(), "deposits", `"amount":1`),
      (admin(), "invoices", lines),
      (admin(), "credits", `"lines":[{"line_id":1,"net":1}]`),
      (admin(), "write-offs", `"amount":1`),
      (copy bo, "receipts", `"amount":1`),
      (copy bo, "refunds", `"receipt_id":2,"amount":1`),
    ] {
      for date in ["0026-08-05", "1999-12-31"] {
        reply = by.post("/jobs/{job}/{route}", "\{\"date\":\"{date}\",{rest}}")
        expect reply.status() == 400 and reply.text_at("field") == "date"
      }
    }

    expect admin().get("/jobs/{job}/documents").int_at("items.size") == 2
  })
}

// ## A job's size

// All but one are free, so that they add no entries.
fn many_lines(count: Int) -> List<(Str, Str)> {
  List.filled_by(count, at => if at == 0 { ("1000", "20") } else { ("0", "0") })
}

// Records 40 receipts, and refunds some of the first on each of 24 days.
fn fill_job(bo: TestClient, job: Int) -> List<Int> {
  receipts = List.filled_by(40, _ => receive(bo, job, "30", "2026-12-31").int_at("id"))
  for day in 1..=24 {
    expect refund(bo, job, receipts[0], "1", "2027-01-{day.zero_pad(2)}").status() == 201
  }

  receipts
}

test "a job's size counts its lines, its receipts and its days with a refund or a credit" {
  with_server(() => {
    (bo, job) = (add_person("bo", "bookkeeper"), add_job())
    _ = invoice(job, many_lines(100))
    receipts = fill_job(bo, job)
    before = admin().get("/jobs/{job}").body
    expect conflict_of(receive(bo, job, "1")) == "job_full"
    expect conflict_of(refund(bo, job, receipts[0], "1", "2027-01-25")) == "job_full"
    expect conflict_of(credit(job, [(1, "1")], "2027-01-25")) == "job_full"
    expect admin().get("/jobs/{job}").body == before

    expect credit(job, [(1, "1")], "2027-01-24").status() == 201
    expect void(bo, receipts[1]).status() == 201 and receive(bo, job, "1").status() == 201
  })
}

test "a job's size allows for a longer quote that a void could bring back" {
  with_server(() => {
    (bo, job) = (add_person("bo", "bookkeeper"), add_job())
    quoted = quote(job, many_lines(100)).int_at("id")
    line = invoice(job, many_lines(1)).int_at("lines.0.id")
    receipts = fill_job(bo, job)
    expect credit(job, [(line, "1")], "2027-01-25").status() == 201
    expect conflict_of(refund(bo, job, receipts[0], "1", "2027-01-25")) == "job_full"

    _ = void(admin(), quoted)
    expect refund(bo, job, receipts[0], "1", "2027-01-25").status() == 201
  })
}

test "a transfer's day counts toward its job's size, and its receipt toward the other's" {
  with_server(() => {
    (bo, full, other) = (add_person("bo", "bookkeeper"), add_job(), add_job())
    for job in [full, other] { _ = invoice(job, many_lines(100)) }
    receipts = List.filled_by(40, _ => receive(bo, full, "30", "2026-12-31").int_at("id"))
    moves = List.filled_by(25, at => {
      transfer(bo, full, receipts[0], other, "1", "2027-01-{(at + 1).zero_pad(2)}")
    })

    expect moves[23].status() == 201 and refused_by(moves[24]) == "job_full {full}"
    expect refused_by(transfer(bo, other, receipt_on(other), full, "1", "2027-02-01"))
      == "job_full {full}"
    expect refused_by(pay(bo, "2", [(other, "1"), (full, "1")])) == "job_full {full}"
  })
}

// ## Documents of one kind

// These are of nothing, so that job 1's entries stay as they are.
const old_refunds: Sql = """
  insert into document (job_id, kind, date, amount, note, refers_to, entered_by)
  select 1, 'refund', '2026-03-05', 0, '', 4, 1 from generate_series(1, 299)
  """

test "a job's transfers count among its 300 refunds" {
  with_old_books(:before_effective_days, [old_invoice, old_customers, old_refunds], () => {
    bo = add_person("bo", "bookkeeper")
    expect transfer(bo, 1, 4, 2, "1").status() == 201
    expect refused_by(transfer(bo, 1, 4, 2, "1")) == "job_full 1"
    expect conflict_of(refund(bo, 1, 4, "1")) == "job_full"
  })
}

test "a payment without parts doesn't pass over a job that has 300 receipts" {
  set_time_limit(2m)
  with_server(() => {
    (bo, _) = open_books(quarters_of_2026)
    add_billed_job("1000", "0", "2026-02-01")
    for _ in 0..300 { expect receive(bo, 1, "1", "2026-03-05").status() == 201 }
    add_billed_job("100", "20")
    expect refused_by(pay_dues(bo, "820")) == "job_full 1"
    expect balance_of(2, ["received"]) == "0.00"
  })
}
