test "the statement is exact, and a name can't break it or run as a formula" {
  parcels = [Parcel { name: "Ito, north", rings: [] }, Parcel { name: "=1", rings: [] }]
  account = Account { surveyed: 4_000_000, decoded: 3_999_999, allowed_error: 4_000 }
  expect format(parcels, [account, account]).lines() == [
    "parcel,original_m2,decoded_m2,change_m2,allowed_m2",
    `"Ito, north",2.0000000,1.9999995,-0.0000005,0.0020000`,
    `"'=1",2.0000000,1.9999995,-0.0000005,0.0020000`,
  ]
}
