// Finding what caused a day's corrections.
part of books

// `revision` is the report's.
pub data DayCauses { revision: Int?, causes: List<Cause> }

// The causes are in the report's order of instruments.
pub fn Books.causes(self, reader: DeskReader, day: Day, only: Str?) -> DayCauses {
  DeskDay { report, revision, .. } = @day(reader, day)
  desk = @desks.get(reader.desk) else panic("a desk that has a report exists")
  kind: Kind = if day == desk.first_day { :opening } else { :unrecorded }
  var found = List<Cause>()
  for Line { instrument, profit, .. } in report.lines {
    if (only is none or only == instrument) and not profit.corrections.is_zero() {
      found.push(Cause { kind, instrument, amount: profit.corrections })
    }
  }

  DayCauses { revision, causes: found }
}
