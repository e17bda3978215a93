// Folders that earlier versions saved still open.
import codec
import server/scenarios { read_file_bytes, run_command, write_file }
import ./harness { expect_output, with_tool }

fn write_state(hex: Str) {
  write_file("state/station", codec.from_hex(hex.replace("\n", "")) else panic("it's hex"))
}

// Saved before there were checksums: `setup`, a whole pass, and the first second of a long one.
const old_state = """
  860d13f428bf62bea0fbd236d8601e24099f727a640684241fdf30f46191a51eb36248a3c067064374776f1eb3c28f72
  7a64061b80f0fa02a20a8f0bd813d32fdf30f155c35ded77859130b41ecd1b008793036241611b00879303004663616d
  6572611b005a62021b008793030200011b008793031b005a62026241621b80f0fa02004572616461721b80c3c9011b80
  f0fa020100001b0d5a620262436f6e658462080881bea036d884241fdf30f46191a51ea9c28f727a6406436f6e651ea9
  c28f727a64061b00e1f505c048b8a207d32f674cc47985910fa01ecd39e8004663616d6572610000001b008793036141
  610045726164617201001a8096981b005a6202600404
  """

test "a state that was saved with no checksum still loads, and then gets one" with scenarios {
  with_tool(() => {
    write_state(old_state)
    expect run_command("state", input: "report one\n").stdout == """
      report two: cut short, sent 13B of 50MB
        camera: sent 0B, holds nothing, carryover 40MB
        radar: sent 13B, holds 9.999987MB in 1 product, carryover 29.999987MB
      report one: sent 100MB of 100MB
        camera: sent 60MB, holds nothing, carryover 0B
          downlinked a
        radar: sent 40MB, holds 10MB in 1 product, carryover 0B

      """
    expect read_file_bytes("state/station") is some(saved) and saved.starts_with("downlink")
  })
}

// Saved when a missed pass's report had no rows: one queue with a product, and such a report.
const rowless_state = """
  646f776e6c696e6b52575815870d13f428bf62bea046c6fbd236d86000e0a10a8f0bd813d32fdf30f155c35ded778591
  30b41ecd0062466372617465721b00879303004663616d6572611b005a62021b0087930302000000e062417084620808
  81bea036d884241fdf30f46191a51eec8a9c137c640641701eac488d137c64061b00e1f505c017b3600404
  """

test "a report that was saved with no rows still prints with none" with scenarios {
  with_tool(() => {
    write_state(rowless_state)
    expect run_command("state", input: "report p\n").stdout
      == "report p: missed, sent 0B of 100MB\n"
  })
}

// Saved when a queue was a position in a stream. Products a to e have 10MB each, pass p1 carried
// 15MB of them, and p2 has carried 20MB in its first second.
const stream_state = """
  646f776e6c696e6b64766d03880d13f428bf62c87fbea046c6fbd236d8601e21522e797c640684241fdf30f46191a51e
  61943d797c64064270321ee10f1f797c64061b005a620200a10a8f0bd813d32fdf30f155c35ded77859130b41ecd1ac0
  e1e46a41611a80969841621b002d310141631b80c3c90141641b005a620241651b80f0fa02004663616d6572611a8096
  981b80f0fa020100011bc00e1602ea01c0e1e400624270318462080881bea036d884241fdf30f46191a51ed10f1f797c
  64064270311ed10f1f797c64061ac0e1e4c048b8a107d32f674cc47985910fa01ecd39e8004663616d65726104001bc0
  0e16021ac0e1e46141610404
  """

test "a state that was saved before products had records carries on where it was" with scenarios {
  with_tool(() => {
    write_state(stream_state)
    expect_output(
      "report p1\nlist camera\n",
      """
        report p2: cut short, sent 20MB of 40MB
          camera: sent 20MB, holds 15MB in 2 products, carryover 0B
            downlinked b
            downlinked c
        report p1: sent 15MB of 15MB
          camera: sent 15MB, holds 35MB in 4 products, carryover 0B
            downlinked a
        list camera: holds 15MB in 2 products
          d: 10MB (5MB sent)
          e: 10MB

        """,
    )
  })
}

test "in a state from before word could be given, the passes that had ended count as received"
    with scenarios {
  with_tool(() => {
    write_state(stream_state)
    expect run_command("state").exit_code == 0
    expect_output(
      "unconfirmed\nreceived p1\nreceived p2\nreport p1\n",
      """
        unconfirmed: 20MB
          p2 camera b: 5MB
          p2 camera c: 10MB
          p2 camera d: 5MB
        ok received p1: 0B
        ok received p2: 20MB
          free camera b
          free camera c
        report p1: sent 15MB of 15MB
          camera: sent 15MB, holds 35MB in 4 products, carryover 0B
            downlinked a

        """,
    )
  })
}

test "in a state from before word could be given, what was received still counts against a resize"
    with scenarios {
  with_tool(() => {
    write_state(stream_state)
    expect run_command("state", input: "lost p2\nresize camera b 9MB\n").stderr
      .contains(":2: 10MB of that product has already been sent")
  })
}

// Saved when lost bytes had no bearing on a resize. Of ridge, p1 lost 350MB and p2 lost 100MB, and
// p3 carried 250MB.
const lossy_state = """
  646f776e6c696e6b541dc797880d13f428bf62c87fbea046c6fbd236d8601ed1f2a39c7e6406e000a10b00008f0bd32f
  df309941f155c35ded7785911ecdf0f2021b80b2e60e004663616d65726183f60978a55ed162457269646765831e3672
  e8fcfa001c8079b96e511c002ca07d5160001b00ca9a3b1c002ca07d51011b009435771b80b2e60e82df30dd7ba30462
  08754964a4b5b500c00f91001b8093dc1401c00f91001b00e1f50502c011fb001b80b2e60e60e0664270318462080881
  bea036d884241fdf30f46191a51eb5f2a39c7e64064270311eb5f2a39c7e64061b8093dc14c048b8a107d32f674cc479
  85910fa01ecd39e8004663616d657261011b8036be261c8098c368511b8093dc1460044270328462080881bea036d884
  241fdf30f46191a51eccf2a39c7e64064270321eccf2a39c7e64061b00e1f505c048b8a107d32f674cc47985910fa01e
  cd39e8004663616d657261011b00b33f711c004baa77511b00e1f50560044270338462080881bea036d884241fdf30f4
  6191a51ed1f2a39c7e64064270331ed1f2a39c7e64061b80b2e60ec048b8a107d32f674cc47985910fa01ecd39e80046
  63616d657261011b009435771c8079b96e511b80b2e60e600404
  """

test "losses that an earlier version saved count against a smaller size" with scenarios {
  with_tool(() => {
    write_state(lossy_state)
    expect_output(
      "resize camera ridge 699MB\nresize camera ridge 700MB\n",
      "ok resize camera ridge: 700MB\n",
      exit_code: 1,
      error_has: "700MB",
    )
  })
}
