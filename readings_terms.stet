// The terms in which the claims on `choose` speak of a report.

part of readings

// Whether the search stopped without having found the runner-up, or shown that there's none.
spec fn Verdict.is_unfinished(self) -> Bool {
  self is :out_of_work(_) or (@choice() is some(choice) and choice.lead is :at_least(_))
}

spec fn Verdict.choice(self) -> Choice? {
  if self is :accepted(choice) | :too_close(choice) | :out_of_work(some(choice)) {
    choice
  } else if self is :held(hold) {
    hold.choice
  } else {
    none
  }
}

// There's a runner-up just when the lead is exact, and it's that far behind.
spec fn Choice.is_consistent(self) -> Bool {
  match @runner_up {
    some(rival) => @lead is :exactly(points) and points == @best.score - rival.score
    none => @lead is not :exactly(_)
  }
}

// Both records are valid and have their true scores. No other valid record is ahead of the best, or
// nearer to it than the lead says.
spec fn Choice.is_true_to(self, form: Form, page: Page) -> Bool {
  best = @best.fields.values()
  @is_consistent()
    and @best.is_true_to(form, page)
    and (if @runner_up is some(rival) {
      rival.is_true_to(form, page) and rival.fields.values() != best
    } else {
      true
    })
    and every other: Record {
      if is_valid(form, page, other) and other != best {
        @lead.is_true_of_rival(@best.score - score_on(page, other))
      }
    }
}

spec fn Obstacle.rules_out_all(self, form: Form, page: Page) -> Bool {
  claim if result {
    every record: Record { not is_valid(form, page, record) }
  } by {
    prove every record: Record {
      if is_valid(form, page, record) { @lets_through(form, record) }
    } by {
      prove every index in 0..form.fields.size {
        forms.matchers_of(form)[index].accepts(record[index])
      } by {
        forms.accepted_fields_fit(form, record, index)
      }
    }
  }

  every record: Record { not (is_on(page, record) and @lets_through(form, record)) }
}

spec fn Obstacle.lets_through(self, form: Form, record: Record) -> Bool {
  record.size == form.fields.size
    and (every index, field in form.fields {
      if @fields.has(field.name) { forms.matchers_of(form)[index].accepts(record[index]) }
    })
    and every constraint in forms.constraints_of(form) {
      if @checks.has(constraint.check.name) { constraint.holds_of(record) }
    }
}

spec fn Obstacle.names(self, check: Check) -> Bool {
  @checks.has(check.name) and every field in check.fields { @fields.has(field) }
}
