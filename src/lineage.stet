// Traces water back through its owners.
import time { Date }
import unicode
import ./parcels { Parcel }
import ./register { Register }
import ./stretch { Stretch }
import ./wording

// Gives a paragraph for each part of the stretch that has a past of its own.
pub fn report(history: Register, stretch: Stretch, date: Date) -> Text {
  standing = history.parcels_on(date)
  runs = standing.overlapping(stretch).chunks_by(
    parcel => (parcel.title.ownership, parcel.title.tenancy_on(date), parcel.past_owners)
  )
  runs
    .map(run => paragraph(history, parcels.span(run).clipped_to(stretch), run[0], date))
    .join("\n")
}

fn paragraph(history: Register, part: Stretch, parcel: Parcel, date: Date) -> Text {
  var rows = List<List<Text>>()
  if parcel.title.tenancy_on(date) is some(tenancy) {
    rows.push(["  {tenancy.tenant}", wording.lease_terms(tenancy, parcel.title.owner())])
  }

  for ownership in [parcel.title.ownership] + parcel.past_owners.reversed() {
    rows.push(["  {ownership.owner}", wording.how_acquired(history, ownership)])
  }

  "Athars {part}, held by {parcel.title.holder_on(date)} on {date}:\n{unicode.format_table(rows, [])}"
}
