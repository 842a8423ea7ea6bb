// Everything that's entered on a job is a document. One is never edited or deleted, but
// a later one can void it.
import format
import json { Json }
import sql { Row }
import time { Date }
import server/row_ids { Id }
import ./access { Documents, Lines, Role }
import ./money { Amount, Money, Price, Rate }

pub type Label = Text where 1 <= it.char_count() <= 200
pub type Note = Text where it.char_count() <= 1000

// An earlier year is a typing mistake. A document that's already stored may have one.
pub type NewDate = Date where it.year >= 2000, "is before 2000-01-01"

// A kind that lowers the document that it refers to would mean nothing without that one. An
// adjustment changes what earlier receipts pay, from its own date. The database's check on an
// entry's day lists those kinds too.
pub table Kind | voider: Role? | lowers: Bool | is_adjustment: Bool {
  quote        | :owner        | false        | false
  deposit      | :owner        | false        | false
  invoice      | :owner        | false        | false
  credit       | :owner        | true         | true
  write_off    | :owner        | true         | false
  receipt      | :bookkeeper   | false        | false
  refund       | :bookkeeper   | true         | true
  transfer     | :bookkeeper   | true         | true
  void         | none          | false        | false
}

pub Kind is Json
pub Kind is Row

pub const adjustment_kinds: List<Kind> = Kind.all.filter(kind => kind.is_adjustment)
pub const outflow_kinds: List<Kind> = Kind.all.filter(kind => kind.is_outflow())

pub data Document is Json, Row {
  id: Id<Documents>,
  job_id: Int,
  kind: Kind,
  date: Date,
  amount: Money,  // This includes any tax.
  note: Text,
  refers_to: Int?,
  first_receipt_id: Int?,  // on a receipt, the one by which its money first came in
  payment_id: Int?,        // that first receipt's payment, if it's part of one
  to_receipt_id: Int?,     // on a transfer, the receipt that it made on the other job
  entered_by: Int,
  entered_at: Moment,
  voided_by: Int?,
}

// Whether it's of this kind, and still counts.
pub fn Document.stands_as(self, kind: Kind) -> Bool { @kind == kind and @voided_by is none }

// An outflow takes money out of a receipt. Its own job treats both kinds alike.
pub fn Kind.is_outflow(self) -> Bool { self is :refund | :transfer }

pub fn Document.stands_as_outflow(self) -> Bool { @kind.is_outflow() and @voided_by is none }

pub fn Document.stands_as_adjustment(self) -> Bool { @kind.is_adjustment and @voided_by is none }

// Whether it's a receipt that a payment or a transfer made, and that's only voided along with that.
pub fn Document.is_part(self) -> Bool {
  @kind == :receipt and (@payment_id is not none or @refers_to is not none)
}

pub data Line is Json, Row {
  id: Id<Lines>,
  document_id: Int,
  description: Text,
  rate: Rate,
  net: Money,
  tax: Money,
  credits_line_id: Int?,  // On a credit, this is the invoice's line that it lowers.
}

pub data WithLines is Json { document: format.Flat<Document>, lines: List<Line> }

// A document that has no id yet.
pub data Draft {
  kind: Kind,
  date: NewDate,
  amount: Money,
  note: Text,
  refers_to: Int? = none,
  origin_id: Int? = none,  // a receipt's `first_receipt_id`, unless that's its own
  payment_id: Int? = none,
  lines: List<DraftLine> = [],
}

pub data DraftLine is Row {
  description: Text,
  rate: Rate,
  net: Money,
  tax: Money,
  credits_line_id: Int? = none,
}

// A line of a quote or an invoice, as the owner enters it.
pub data Item is Json { description: Label, net: Price, rate: Rate }

pub fn Item.taxed(self) -> DraftLine {
  DraftLine {
    description: @description,
    rate: @rate,
    net: @net,
    tax: money.tax_at_rate(@net, @rate),
  }
}

// A line of a credit, as the owner enters it.
pub data CreditItem is Json { line_id: Int, net: Amount }

pub fn Draft.of_lines(
  kind: Kind,
  date: NewDate,
  note: Str,
  refers_to: Int?,
  take lines: List<DraftLine>,
) -> Draft {
  Draft { kind, date, note, refers_to, amount: lines.sum(line => line.net + line.tax), lines }
}

// The receipt that `transfer` makes on the other job, from money that was in the receipt `source`.
pub fn Draft.of_moved_money(transfer: Document, source: Document) -> Draft {
  Draft {
    kind: :receipt,
    date: transfer.date,
    amount: transfer.amount,
    note: transfer.note,
    refers_to: transfer.id.value,
    origin_id: source.first_receipt_id,
    payment_id: source.payment_id,
  }
}
