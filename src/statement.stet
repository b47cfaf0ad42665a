// Writes the statement of each parcel's original and decoded area.
import csv
import ./audit { Account }
import ./geometry { in_square_meters, square_meters }
import ./plan { Parcel }

// Returns the statement as CSV, with exact areas.
pub fn format(parcels: [Parcel], accounts: [Account]) -> Text {
  claim result == heading.bytes + rows(parcels, accounts, accounts.size)

  var text: Text = heading
  for i, account in accounts {
    text.add(name_cell(parcels[i].name))
    change = account.decoded - account.surveyed
    for area in [account.surveyed, account.decoded, change, account.allowed_error] {
      text.add(",{square_meters(area)}")
    }

    text.add("\n")
  }

  text
}

const heading = "parcel,original_m2,decoded_m2,change_m2,allowed_m2\n"

// Only names need escaping. Given whole rows, the writer would quote every row that has a loss.
fn name_cell(name: Str) -> Text {
  var writer = csv.Writer.for_people(',', line_ending: :lf)
  writer.write_row([name])
  writer.take_text().trim_suffix("\n")
}

// The rows for the first `count` parcels, with their figures in the order of the heading.
spec fn rows(parcels: [Parcel], accounts: [Account], count: Int) -> [u8] {
  if count <= 0 or count > min(parcels.size, accounts.size) { return [] }
  Account { surveyed, decoded, allowed_error } = accounts[count - 1]
  rows(parcels, accounts, count - 1)
    + name_cell(parcels[count - 1].name).bytes
    + figure(surveyed)
    + figure(decoded)
    + figure(decoded - surveyed)
    + figure(allowed_error)
    + "\n".bytes
}

spec fn figure(area: Int) -> [u8] { ",".bytes + in_square_meters(area) }
