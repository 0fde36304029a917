// Commands and files that the tests of several subjects use.

pub const june_sale = "sell 0..4 --from Salim --to Hamad --on 2027-06-01"

pub const khalfans_lease =
  "lease 40..44 --from Aisha --to Khalfan --on 2027-01-10 --through 2027-04-30"

pub const salims_death = "inherit --from Salim Zahra=1/2 Badr=1/2 --on 2027-02-01"
pub const salim_respelled = "respell Salim Salem --why 'as the family writes it'"

// A file from before there was a journal.
pub const earlier_register = `
  {
    "opening": {"founders": ["Salim=40", "Aisha=200", "Khalfan=144"], "first_day": "2027-01-01"},
    "entries": [
      {"kind": "sale", "stretch": "0..4", "seller": "Salim", "buyer": "Hamad",
        "date": "2027-01-09"},
      {"kind": "sale", "stretch": "0..2", "seller": "Hamad", "buyer": "AbdulRahman",
        "date": "2027-01-09"},
      {"kind": "inheritance", "deceased": "Salim", "heirs": ["Zahra=1/2", "Badr=1/2"],
        "date": "2027-02-01"}
    ]
  }
  `

// These three correct that file.
pub const ten_athars = "sell 0..10 --from Salim --to Hamad --on 2027-01-09"
  + " --corrects 1 --why 'the deed says ten athars'"

pub const thirds = "inherit --from Salim Zahra=1/3 Badr=2/3 --on 2027-02-01"
  + " --corrects 3 --why 'the family agreed on thirds'"

pub const both_sales_struck = "strike 2 1 --why 'both sales fell through'"
