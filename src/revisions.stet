// The changes that can be made to a part's declarations, whether they were typed or loaded.
import ./dates { Period }
import ./declarations { Amounts, Declaration, Kind }
import ./histories { History }
import ./partial_rows { Row }

pub type Revision =
  | whole(Period, Amounts)
  | partial(List<Row>)  // Each has its own dates. No two may have one substance on the same day.
  | withdrawal(Period)

// Declares amounts that all have the same dates.
pub fn Revision.declaring(kind: Kind, period: Period, take amounts: Amounts) -> Revision {
  match kind {
    :whole => :whole(period, amounts)
    :partial =>
      :partial(amounts.map((spelling, milligrams) => Row { period, spelling, milligrams }))
  }
}

pub fn Revision.apply_to(self, edit history: History) {
  match self {
    :whole(period, amounts) => history.change(period, Declaration { kind: :whole, amounts })
    :partial(rows) => {
      for span in partial_rows.combined(rows) { history.change(span.period, span.value) }
    }
    :withdrawal(period) => history.change(period, none)
  }
}
