// What a job's documents come to, and which may be added to them. Nothing here uses the database.
import error
import time { Date }
import ./document { Document, Draft, Item, Kind }

// The documents are in the order that they were entered.
pub data Job { id: Int, documents: List<Document> }

// A later quote or invoice takes the place of an earlier one.
fn Job.latest(self, kind: Kind) -> read Document? {
  @documents.last_where(each => each.kind == kind)
}

fn Job.refuse_if_invoiced(self) {
  if @latest(:invoice) is not none {
    fail error.conflict("this job has been invoiced", code: "invoiced")
  }
}

pub fn Job.draft_quote(self, date: Date, note: Str, items: [Item]) -> Draft {
  @refuse_if_invoiced()
  replaces = @latest(:quote).map(quote => quote.id.value)
  Draft.of_lines(:quote, date, note, replaces, items.map(item => item.taxed()))
}

// A second invoice has to name the first, so that nobody replaces one by accident.
pub fn Job.draft_invoice(self, date: Date, note: Str, items: [Item], replaces: Int?) -> Draft {
  if replaces is none {
    @refuse_if_invoiced()
  } else if replaces != @latest(:invoice).map(invoice => invoice.id.value) {
    fail error.conflict("`replaces` isn't this job's current invoice", code: "not_current")
  }

  Draft.of_lines(:invoice, date, note, replaces, items.map(item => item.taxed()))
}
