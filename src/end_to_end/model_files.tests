// What peaks and show make of a model that's damaged, or that an older build saved.
import codec
import server/scenarios { CommandResult, read_file_bytes, run_command, write_file }
import ../fixtures { brick, steel_gear, tension }
import ../main {
  above_allowed, extract_tooth, not_a_model, run_extract, shown, with_bar, with_gearcut,
}
import ../mesh { Member, NodeNumber }
import ../model
import ../model_file

test "peaks refuses what show refuses, in the same words" with scenarios {
  with_bar(() => {
    expect run_extract("--case 10=1").exit_code == 0
    saved = read_file_bytes("cut.gsm") else panic("it was just saved")
    write_file("short.gsm", saved[..saved.size - 1])
    write_file("empty.gsm", "")
    for name in ["in.gsr", "short.gsm", "empty.gsm", "gone.gsm"] {
      refused = run_command("peaks {name}")
      expect refused.exit_code == 1 and refused == run_command("show {name} points")
    }
  })
}

test "peaks refuses a model with a stress that isn't a number" with scenarios {
  member = Member { element: brick(1, steel_gear, 0), stress: tension(F64.nan()) }
  with_gearcut(() => {
    write_file("cut.gsm", model_file.encode(model.build([], [member])))
    expect run_command("peaks cut.gsm") == not_a_model()
  })
}

test "one flipped bit in a model doesn't turn a failure into a pass" with scenarios {
  command = "peaks tooth.gsm --by tension --allow 3=680"
  with_gearcut(() => {
    expect extract_tooth().exit_code == 0
    expect run_command(command).exit_code == 4

    var saved = read_file_bytes("tooth.gsm") else panic("it was just saved")
    sound = model_file.decode(saved) else panic("it isn't damaged yet")
    worst = sound.points.first_where(point => point.node.number == NodeNumber(100595))?.stress
      else panic("that's the tooth's peak")
    xx_at = saved.find_bytes(worst.xx.bits().le_bytes()) else panic("a float is saved as its bits")
    saved[xx_at + 7] ^= 0x40  // This is the top bit of its exponent.
    write_file("tooth.gsm", saved)
    expect run_command(command) == not_a_model()
    expect run_command("show tooth.gsm points") == not_a_model()
  })
}

// One tetrahedron, as extract saved it before models had a checksum.
fn unchecked_model() -> List<u8> {
  text = """
    R0VBUkNVVDGEGlAFbVBzU9uhAj0rKa+C3zB2a0RwdWxsAeIAAAAAAAD4P6EDNUGraXZrgoQCbEoDAUQAAQIDB6QD
    UDurabTLwKXXQwACAQDApddDAAEDAMCV20MBAgMAwKXXQwIAAwCkAzVB92bM/4KEAmxKAwGGuScSrCitDtio89X8
    4gAAAAAAAAAA4gAAAAAAAAAA4gAAAAAAAAAA4gAAAAAAwGJA4gAAAAAAAAAA4gAAAAAAAAAAgnZrRd0Lg6Gsi634
    suEAAAAA4QAAAADhAAAAAIKEAmxKAwGGuScSrCitDtio89X84gAAAAAAAAAA4gAAAAAAAAAA4gAAAAAAAAAA4gAA
    AAAAAF5A4gAAAAAAAAAA4gAAAAAAAAAAgnZrRd0Mg6Gsi634suEAAAAA4QAAgD/hAAAAAIKEAmxKAwGGuScSrCit
    Dtio89X84gAAAAAAAAAA4gAAAAAAAAAA4gAAAAAAAAAA4gAAAAAAAF5A4gAAAAAAAAAA4gAAAAAAAAAAgnZrRd0N
    g6Gsi634suEAAAAA4QAAAADhAACAP4KEAmxKAwGGuScSrCitDtio89X84gAAAAAAAAAA4gAAAAAAAAAA4gAAAAAA
    AAAA4gAAAAAAAF5A4gAAAAAAAAAA4gAAAAAAAAAAgnZrRd0Og6Gsi634suEAAIA/4QAAAADhAAAAAA==
    """
  codec.from_base64(text.replace("\n", "")) else panic("it's valid base64")
}

test "a model from before there were checksums gives the answers that it gave then" with scenarios {
  stdout = """
    Peaks: 1

    Rank  Von Mises  Node  Part  Material  x  y  z  Zone  Notes
       1        150    11     1         3  0  0  0     1      -

    Material 3: highest 150, allowed 140, FAIL

    """
  with_gearcut(() => {
    write_file("cut.gsm", unchecked_model())
    expect run_command("peaks cut.gsm --allow 3=140")
      == CommandResult { exit_code: 4, stdout, stderr: above_allowed }
    expect shown("points")[1..] == [
      "0,11,1,3,0,0,0,150,0,0,0,0,0,150",
      "1,12,1,3,1,0,0,120,0,0,0,0,0,120",
      "2,13,1,3,0,1,0,120,0,0,0,0,0,120",
      "3,14,1,3,0,0,1,120,0,0,0,0,0,120",
    ]
    expect shown("elements")[1..] == ["7,1,3,0 1 2 3,11 12 13 14"]
    expect shown("faces")[1..] == [
      "7,surface,0 2 1,11 13 12",
      "7,surface,0 1 3,11 12 14",
      "7,cut,1 2 3,12 13 14",
      "7,surface,2 0 3,13 11 14",
    ]
    expect shown("loads")[1..] == ["1,1.5,pull"]
  })
}
