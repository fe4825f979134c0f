// The peaks command: its list of peaks, and then its verdicts.
import server/scenarios { CommandResult, run_command }
import ../fixtures { Case, brick_row, bronze_gear, file_of, steel_gear, steel_shaft, tension }
import ../main {
  above_allowed, cut_line, extract_tooth, failure, run_extract, with_bar, with_gearcut,
  with_results,
}
import ../mesh { Group }
import ../stress { Stress }

// Nine bricks along x from 32 to 41. The first has its own material, and the seventh has no result.
fn pulled_bar() -> List<u8> {
  elements = brick_row(List.filled_by(9, at => if at == 0 { bronze_gear } else { steel_gear }))
  var results: List<Stress?> = [Stress.of([128.0, 128.0, 128.0, 32.0, 32.0, 32.0])]
  for pull in [200.0, 200.0, 128.0, 180.0, 180.0] { results.push(tension(pull)) }
  results.append([none, tension(170.0), tension(170.0)])
  file_of(elements, [Case { number: 1, name: "pull", results }])
}

// What peaks gives for the pulled bar, whose report always ends with the warning.
fn incomplete(beginning: Str) -> CommandResult {
  stdout = """
    {beginning}

    INCOMPLETE: results are missing for 8 of 40 points.
    They have no value and aren't ranked, so the true peak may be higher.

    """
  CommandResult { exit_code: 3, stdout, stderr: "gearcut: some results are missing\n" }
}

fn with_failure(outcome: CommandResult) -> CommandResult {
  CommandResult { ..outcome, exit_code: 4, stderr: outcome.stderr + above_allowed }
}

test "peaks lists each side of the sample tooth's root once" with scenarios {
  by_mises = """
    Peaks: 3

    Rank  Von Mises    Node  Part  Material        x         y   z  Zone  Notes
       1    646.136  100231     2         3  42.9079  -2.81233  20     3      -
       2     610.96  100595     2         3  42.9079   2.81233  20     3      -
       3    67.9246  100217     2         2  38.9165  -2.55072  20     6      -

    """
  by_compression = """
    Peaks: 2

    Rank  Compression    Node  Part  Material        x         y   z  Zone  Notes
       1       721.79  100231     2         3  42.9079  -2.81233  20    59      -
       2      63.8441  100217     2         2  38.9165  -2.55072  20    47    cut

    """
  extracted = """
    Region: 336 elements, 588 points, 328 outer faces (96 cut)
    Loads: 1.5 * case 1 (tooth load) + 1 * case 2 (press fit)

    Rank  Von Mises    Node  Part  Material        x         y        z
       1    646.136  100231     2         3  42.9079  -2.81233       20
       2    628.194  100230     2         3  42.9079  -2.81233  16.6667
       3     610.96  100595     2         3  42.9079   2.81233       20

    """
  with_gearcut(() => {
    expect extract_tooth("--top 3") == CommandResult { stdout: extracted }
    expect run_command("peaks tooth.gsm") == CommandResult { stdout: by_mises }
    expect run_command("peaks tooth.gsm --by compression --drop 50")
      == CommandResult { stdout: by_compression }
  })
}

test "peaks notes cuts and missing values, and always warns of the missing ones" with scenarios {
  extracted = """
    Region: 8 elements, 40 points, 34 outer faces (1 cut)
    Loads: 1 * case 1 (pull)

    Rank  Von Mises  Node  Part  Material   x  y  z
       1        200    21     1         1  33  0  0

    INCOMPLETE: results are missing for 8 of 40 points.
    They have no value and aren't ranked, so the true peak may be higher.
    Case 1 has no result for 1 element: 7

    """
  by_tension = """
    Peaks: 4

    Rank  Tension  Node  Part  Material   x  y  z  Zone        Notes
       1      200    21     1         1  33  0  0     8            -
       2      192    11     1         2  32  0  0     8            -
       3      180    61     1         1  37  0  0     4      missing
       4      170    91     1         1  40  0  0     4  cut,missing
    """
  by_shear = """
    Peaks: 3

    Rank  Shear  Node  Part  Material   x  y  z  Zone        Notes
       1    100    21     1         1  33  0  0    12            -
       2     85    91     1         1  40  0  0     4  cut,missing
    """
  with_results(pulled_bar(), () => {
    outcome = run_extract("--case 1=1 --x 32:40 --top 1")
    expect outcome.exit_code == 3 and outcome.stdout == extracted
    expect run_command("peaks cut.gsm --by tension") == incomplete(by_tension)
    expect run_command("peaks cut.gsm --by shear --drop 20.5 --top 2") == incomplete(by_shear)
    expect run_command("peaks cut.gsm --by compression") == incomplete("Peaks: 0")
    expect run_command("peaks cut.gsm --top 0") == incomplete("Peaks: 4")
  })
}

test "peaks exits with 2 for a wrong option" with scenarios {
  options = each(
    "--by stress",
    "--by shear --by tension",
    "--drop -1",
    "--drop 100.1",
    "--drop nan",
    "--drop 10%",
    "--top -1",
    "--top 1.5",
    "-o other.gsm",
  )
  with_bar(() => {
    expect run_extract("--case 10=1").exit_code == 0
    expect run_command("peaks cut.gsm {options}").exit_code == 2
  })
}

test "README.md's verdict on the sample tooth is as it's shown there" with scenarios {
  stdout = """
    Peaks: 2

    Rank  Tension    Node  Part  Material        x        y   z  Zone  Notes
       1  691.992  100595     2         3  42.9079  2.81233  20     3      -
       2   33.539  100581     2         2  38.9165  2.55072  20    12      -

    Material 3: highest 691.992, allowed 700, PASS
    Material 2: highest 33.539, allowed 30, FAIL

    """
  with_gearcut(() => {
    expect extract_tooth("--top 3").exit_code == 0
    expect run_command("peaks tooth.gsm --by tension --allow 3=700 --allow 2=30")
      == CommandResult { exit_code: 4, stdout, stderr: above_allowed }
  })
}

test "peaks judges the sample tooth's materials, whatever it lists" with scenarios {
  with_table = """
    Peaks: 2

    Rank  Tension    Node  Part  Material        x        y   z  Zone  Notes
       1  691.992  100595     2         3  42.9079  2.81233  20     3      -

    Material 3: highest 691.992, allowed 700, PASS
    Material 2: highest 33.539, allowed 30, FAIL

    """
  without_table = """
    Peaks: 2

    Material 2: highest 33.539, allowed 40.5, PASS
    Material 3: highest 691.992, allowed 691.992, FAIL

    """
  by_tension = "peaks tooth.gsm --by tension"
  with_gearcut(() => {
    expect extract_tooth().exit_code == 0
    expect run_command("{by_tension} --top 1 --allow 3=700 --allow 2=30")
      == CommandResult { exit_code: 4, stdout: with_table, stderr: above_allowed }
    expect run_command("{by_tension} --drop 100 --top 0 --allow 2=40.5 --allow 3=691.992")
      == CommandResult { exit_code: 4, stdout: without_table, stderr: above_allowed }

    // The result file has material 1, but the tooth doesn't.
    expect run_command("peaks tooth.gsm --allow 3=700 --allow 1=200")
      == failure("the model has no material 1")
  })
}

test "a material that doesn't fail is noted if it's highest on a cut face" with scenarios {
  extracted = """
    Region: 168 elements, 336 points, 220 outer faces (104 cut)
    Loads: 1.5 * case 1 (tooth load) + 1 * case 2 (press fit)

    """
  both_pass = """
    Peaks: 2

    Material 3: highest 591.008, allowed 650, PASS
    Material 2: highest 31.6814, allowed 40, PASS

    CUT: material 3 is highest on a cut face, and may be higher beyond it.
    CUT: material 2 is highest on a cut face, and may be higher beyond it.

    """
  one_fails = """
    Peaks: 2

    Rank  Tension    Node  Part  Material        x        y   z  Zone  Notes
       1  591.008  100592     2         3  42.9079  2.81233  10     2    cut

    Material 3: highest 591.008, allowed 500, FAIL
    Material 2: highest 31.6814, allowed 40, PASS

    {cut_line(2)}

    """
  with_gearcut(() => {
    expect extract_tooth("--z 0:10 --top 0") == CommandResult { stdout: extracted }
    expect run_command("peaks tooth.gsm --by tension --top 0 --allow 3=650 --allow 2=40")
      == CommandResult { stdout: both_pass }
    expect run_command("peaks tooth.gsm --by tension --top 1 --allow 3=500 --allow 2=40")
      == CommandResult { exit_code: 4, stdout: one_fails, stderr: above_allowed }
  })
}

test "a material passes at exactly its allowed stress, or with no stress at all" with scenarios {
  elements = brick_row([steel_gear, steel_shaft, Group { part: 2, material: 2 }])
  stdout = """
    Peaks: 2

    Rank  Von Mises  Node  Part  Material   x  y  z  Zone  Notes
       1        160    21     2         1  33  0  0     8      -
       2        128    11     1         1  32  0  0     8      -

    Material 2: highest 0, allowed 0.5, PASS
    Material 1: highest 160, allowed 160, PASS

    """
  contents = file_of(elements, [
    Case { number: 1, name: "pull", results: [tension(128.0), tension(160.0), tension(0.0)] },
  ])
  with_results(contents, () => {
    expect run_extract("--case 1=1 --top 0").stdout
      == "Region: 3 elements, 24 points, 14 outer faces (0 cut)\nLoads: 1 * case 1 (pull)\n"
    expect run_command("peaks cut.gsm --allow 2=0.5 --allow 1=160") == CommandResult { stdout }
    expect run_command("peaks cut.gsm --by compression --allow 1=1234567.8").stdout
      == "Peaks: 0\n\nMaterial 1: highest 0, allowed 1.23457e+06, PASS\n"
  })
}

test "a material with missing values can fail but not pass, and the warning stays" with scenarios {
  command = "peaks cut.gsm --top 0"
  undecided = "Material 1: highest 200, allowed 250, INCOMPLETE"
  with_results(pulled_bar(), () => {
    expect run_extract("--case 1=1 --x 32:40").exit_code == 3
    expect run_command("{command} --allow 1=250") == incomplete("Peaks: 4\n\n{undecided}")
    expect run_command("{command} --allow 1=150")
      == with_failure(incomplete("Peaks: 4\n\nMaterial 1: highest 200, allowed 150, FAIL"))

    // Material 2 has all of its values.
    expect run_command("{command} --allow 2=100")
      == incomplete("Peaks: 4\n\nMaterial 2: highest 96, allowed 100, PASS")
    expect run_command("{command} --allow 2=90 --allow 1=250") == with_failure(
      incomplete("Peaks: 4\n\nMaterial 2: highest 96, allowed 90, FAIL\n{undecided}")
    )
  })
}

test "a material with no values has no highest stress" with scenarios {
  with_results(pulled_bar(), () => {
    expect run_extract("--case 1=1 --x 38:39").exit_code == 3
    outcome = run_command("peaks cut.gsm --allow 1=250")
    expect outcome.exit_code == 3
    expect outcome.stdout.lines()[..3]
      == ["Peaks: 0", "", "Material 1: highest NaN, allowed 250, INCOMPLETE"]
  })
}

test "a wrong allowable exits with 2, and prints no report" with scenarios {
  value = each(
    "1",
    "1=",
    "=5",
    "steel=5",
    "1.0=5",
    "4294967297=5",
    "1=5=6",
    "1=5MPa",
    "1=0",
    "1=-0",
    "1=-5",
    "1=1e-999",
    "1=1e999",
    "1=inf",
    "1=nan",
    "1=700 --allow 1=800",
    "1=700 --allow 2=5 --allow 01=700",
  )
  with_bar(() => {
    expect run_extract("--case 10=1").exit_code == 0
    outcome = run_command("peaks cut.gsm --allow {value}")
    expect outcome.exit_code == 2 and outcome.stdout.is_empty()
    expect outcome.stderr.starts_with("gearcut: --allow")
  })
}
