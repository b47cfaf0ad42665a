// Tests of `unpack`, which run the real main on a simulated machine.
import server/scenarios { CommandResult, run_command, write_file }
import ./main { heading, refusal, with_tool }

test "unpack --geojson prints the parcels and then the monuments" with scenarios {
  with_tool(() => {
    write_file(
      "s.txt",
      """
        corner a 0 0 fixed
        corner b 40 0
        corner c 40 30
        corner d 0 30
        corner p 10 10
        corner q 20 10
        corner r 10 20.5
        parcel Zoë's "top" field: a b c d
        hole p q r
        parcel Well: p q r
        """,
    )
    expect run_command("pack s.txt --out s.map --max-shift 0").stdout == heading + """
      "Zoë's ""top"" field",1147.5000000,1147.5000000,0.0000000,1.1475000
      Well,52.5000000,52.5000000,0.0000000,0.0525000

      """

    lines = [
      `{"type":"FeatureCollection","features":[`,
      `{"type":"Feature","properties":{"name":"Zoë's \"top\" field"},"geometry":{"type":"Polygon","coordinates":[[[0.000,0.000],[40.000,0.000],[40.000,30.000],[0.000,30.000],[0.000,0.000]],[[10.000,10.000],[10.000,20.500],[20.000,10.000],[10.000,10.000]]]}},`,
      `{"type":"Feature","properties":{"name":"Well"},"geometry":{"type":"Polygon","coordinates":[[[10.000,10.000],[20.000,10.000],[10.000,20.500],[10.000,10.000]]]}},`,
      `{"type":"Feature","properties":{},"geometry":{"type":"Point","coordinates":[0.000,0.000]}}`,
      `]}`,
    ]
    expect run_command("unpack s.map --geojson")
      == CommandResult { stdout: lines.join("\n") + "\n" }
    expect run_command("unpack s.txt --geojson") == refusal(1, ["s.txt: it isn't a packed map"])
  })
}
