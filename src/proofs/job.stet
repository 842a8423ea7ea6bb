// Lemmas for the claims of `job`.
part of job

proof fn ids_name_one(documents: [Document]) {
  require every i in 1..documents.size { documents[i - 1].id.value < documents[i].id.value }
  claim every j in 0..documents.size {
    every i in 0..j { documents[i].id.value < documents[j].id.value }
  }

  claim every first in documents {
    every second in documents {
      if first.id.value == second.id.value { first == second }
    }
  }
}

proof fn order_is_by_id(documents: [Document], first: Document, second: Document) {
  require every i in 1..documents.size { documents[i - 1].id.value < documents[i].id.value }
  require documents.has(first) and documents.has(second) and is_earlier(first, second)
  claim comes_before(documents, first.id.value, second.id.value)

  ids_name_one(documents)
}
