// Traces water back through its owners.
import time { Date }
import unicode
import ./fraction { Fraction }
import ./ledger { Ledger }
import ./parcels { Run }
import ./register { Register }
import ./stretch { Stretch }
import ./title { Ownership, Title }
import ./wording

// `past_owners` begins with the founder.
data Lineage { title: Title, past_owners: List<Ownership> }

// Gives a paragraph for each part of the stretch that has a past of its own.
pub fn report(history: Register, stretch: Stretch, date: Date) -> Text {
  claim before traced(standing, subject, day) {
    history.stands_as(standing, date) and subject == stretch and day == date
  }

  claim before paragraph(_, standing, _, _, _) { history.stands_as(standing, date) }

  standing = history.ledger_on(date)
  traced(standing, stretch, date)
    .map(run => paragraph(history, standing, run.stretch, run.seen, date))
    .join("\n")
}

fn traced(standing: Ledger, stretch: Stretch, date: Date) -> List<Run<Lineage>> {
  claim stretch.is_filled_by(result.map(run => run.stretch))
  claim every run in result {
    every moment: Fraction {
      if run.stretch.covers(moment) {
        run.seen.title == standing.parcels.title_at(moment).as_of(date)
          and run.seen.past_owners == standing.parcels.past_at(moment)
      }
    }
  }

  standing.parcels.runs(stretch, parcel => Lineage {
    title: parcel.title.as_of(date),
    past_owners: parcel.past_owners,
  })
}

fn paragraph(
  history: Register,
  standing: Ledger,
  part: Stretch,
  lineage: Lineage,
  date: Date,
) -> Text {
  title = lineage.title
  var rows = List<List<Text>>()
  if title.tenancy_on(date) is some(tenancy) {
    rows.push(["  {tenancy.tenant}", wording.lease_terms(standing, tenancy, title.owner())])
  }

  for ownership in [title.ownership] + lineage.past_owners.reversed() {
    rows.push(["  {ownership.owner}", wording.how_acquired(history, ownership)])
  }

  "Athars {part}, held by {title.holder_on(date)} on {date}:\n{unicode.format_table(rows, [])}"
}
