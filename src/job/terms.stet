// Terms for the claims on what a job comes to, in cents. They're written apart from the code that
// they check. The other parts use them too, and each ends with any terms of its own.
part of job

// ## Documents

spec fn counts(document: Document, kind: Kind) -> Bool {
  document.kind == kind and document.voided_by is none
}

spec fn flows_out(document: Document) -> Bool {
  counts(document, :refund) or counts(document, :transfer)
}

spec fn has_basis(documents: [Document]) -> Bool {
  any each in documents { counts(each, :invoice) or counts(each, :quote) }
}

// It's the last invoice that counts, or if none does, the last quote.
spec fn is_basis(documents: [Document], document: Document) -> Bool {
  if counts(document, :invoice) {
    every each in documents {
      not counts(each, :invoice) or each.id.value <= document.id.value
    }
  } else {
    counts(document, :quote) and every each in documents {
      not counts(each, :invoice)
        and (not counts(each, :quote) or each.id.value <= document.id.value)
    }
  }
}

// ## Lines

spec fn is_billed(lines: [Line], id: Int) -> Bool {
  any line in lines { line.id.value == id and line.credits_line_id is none }
}

// A credit's line counts against the one that it names.
spec fn signed(line: Line, cents: Int) -> Int {
  if line.credits_line_id is none { cents } else { -cents }
}

spec fn is_about(line: Line, id: Int) -> Bool { (line.credits_line_id else line.id.value) == id }

spec fn billed_gross(lines: [Line]) -> Int {
  lines.sum(line => signed(line, line.net.units + line.tax.units))
}

spec fn billed_tax(lines: [Line]) -> Int { lines.sum(line => signed(line, line.tax.units)) }

spec fn gross_of(lines: [Line], id: Int) -> Int {
  lines.sum(line => if is_about(line, id) {
    signed(line, line.net.units + line.tax.units)
  } else {
    0
  })
}

spec fn tax_of(lines: [Line], id: Int) -> Int {
  lines.sum(line => if is_about(line, id) { signed(line, line.tax.units) } else { 0 })
}

// ## Receipts

spec fn left_of(documents: [Document], receipt: Document) -> Int {
  receipt.amount.units - documents.sum(each => {
    if flows_out(each) and each.refers_to == receipt.id.value { each.amount.units } else { 0 }
  })
}

// Nothing is kept from a voided receipt, or from a document of any other kind.
spec fn kept(documents: [Document], id: Int) -> Int {
  documents.sum(each => if counts(each, :receipt) and each.id.value == id {
    left_of(documents, each)
  } else {
    0
  })
}

spec fn received(documents: [Document]) -> Int {
  documents.sum(each => if counts(each, :receipt) { left_of(documents, each) } else { 0 })
}

spec fn is_receipt(documents: [Document], id: Int) -> Bool {
  any each in documents { each.id.value == id and counts(each, :receipt) }
}

// Money that came on the same day is in the order that it was entered.
spec fn is_earlier(first: Document, second: Document) -> Bool {
  first.date < second.date or (first.date == second.date and first.id.value < second.id.value)
}

spec fn comes_before(documents: [Document], first_id: Int, second_id: Int) -> Bool {
  every first in documents {
    every second in documents {
      if first.id.value == first_id and second.id.value == second_id { is_earlier(first, second) }
    }
  }
}

spec fn waits_for(
  shares: [Share],
  documents: [Document],
  first: Document,
  second: Document,
) -> Bool {
  not is_earlier(first, second)
    or paid_from(shares, second.id.value) == 0
    or paid_from(shares, first.id.value) == kept(documents, first.id.value)
}
