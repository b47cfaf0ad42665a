// Turns a survey into a packed map and its statement.
import csv
import ./audit { Account, Limits, keeps_promises, states_areas }
import ./geometry { square_meters }
import ./layout
import ./packed
import ./plan { Parcel }
import ./survey { Survey }

pub data PackedMap { bytes: List<u8>, accounts: List<Account> }

// Fails if the survey's own layout isn't sound.
pub fn pack(survey: Survey, limits: Limits) -> PackedMap fails layout.Fault {
  claim fails == (layout.find_fault(survey.plan) is not none)
  claim if succeeds { keeps_promises(survey, limits, packed.decode(result.bytes)) }
  claim if succeeds {
    states_areas(result.accounts, survey.plan, packed.decode(result.bytes))
  }

  if layout.find_fault(survey.plan) is some(fault) { fail fault }
  bytes = packed.encode(survey.plan)

  // What's audited is what a phone will decode, so a bug in any step above stops here.
  decoded = packed.decode(bytes) catch _ { panic("the packed map can't be read back") }
  accounts = audit.audit(survey, limits, decoded) catch breach {
    panic("the packed map breaks a promise: {breach}")
  }

  PackedMap { bytes, accounts }
}

// Returns the statement as CSV, with exact areas.
pub fn statement(parcels: [Parcel], accounts: [Account]) -> Text {
  var table = csv.Writer.for_people(',', line_ending: :lf)
  table.write_row(["parcel", "original_m2", "decoded_m2", "change_m2", "allowed_m2"])
  for i, account in accounts {
    table.write_row([
      parcels[i].name,
      square_meters(account.surveyed),
      square_meters(account.decoded),
      square_meters(account.decoded - account.surveyed),
      square_meters(account.allowed_error),
    ])
  }

  table.take_text()
}

test "the statement is exact, and a name can't break it or run as a formula" {
  parcels = [Parcel { name: "Ito, north", rings: [] }, Parcel { name: "=1", rings: [] }]
  account = Account { surveyed: 4_000_000, decoded: 3_999_999, allowed_error: 4_000 }
  expect statement(parcels, [account, account]).lines() == [
    "parcel,original_m2,decoded_m2,change_m2,allowed_m2",
    `"Ito, north","2.0000000","1.9999995","-0.0000005","0.0020000"`,
    `"'=1","2.0000000","1.9999995","-0.0000005","0.0020000"`,
  ]
}
