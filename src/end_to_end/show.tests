// The show command, and how a file's positions and names come out in print.
import csv
import server/scenarios { run_command }
import ../fixtures { Case, brick, file_of, steel_gear, tension }
import ../main { not_a_model, run_extract, shown, with_bar, with_results }

test "show prints a model's tables, with the original numbers" with scenarios {
  with_bar(() => {
    expect run_extract("--case 10=1 --case 20=-0.5 --x 2:3").exit_code == 3
    expect shown("points")[..3] == [
      "point,node,part,material,x,y,z,xx,yy,zz,xy,yz,zx,von_mises",
      "0,1200,2,1,2,0,0,38,0,0,0,0,0,38",
      "1,1300,2,1,3,0,0,NaN,NaN,NaN,NaN,NaN,NaN,NaN",
    ]
    expect shown("elements") == [
      "element,part,material,points,nodes",
      "903,2,1,0 1 2 3 4 5 6 7,1200 1300 1310 1210 1201 1301 1311 1211",
    ]
    expect shown("faces") == [
      "element,kind,points,nodes",
      "903,surface,0 3 2 1,1200 1210 1310 1300",
      "903,surface,4 5 6 7,1201 1301 1311 1211",
      "903,surface,0 1 5 4,1200 1300 1301 1201",
      "903,cut,1 2 6 5,1300 1310 1311 1301",
      "903,surface,2 3 7 6,1310 1210 1211 1311",
      "903,cut,3 0 4 7,1210 1200 1201 1211",
    ]
    expect shown("loads") == ["case,factor,name", "10,1,torque", "20,-0.5,press fit"]
    expect run_command("show in.gsr points") == not_a_model()
  })
}

test "positions are printed in full, each under its own axis" with scenarios {
  var contents =
    file_of([brick(1, steel_gear, 0)], [Case { number: 1, name: "", results: [tension(5.0)] }])
  for axis, value in [F32(-0.12345678), F32(-2345.6787), F32(-3.456789e-9)] {
    contents.store_le32(24 + 4 * axis, value.bits())  // These are the first node's.
  }

  with_results(contents, () => {
    expect run_command("info in.gsr").stdout.lines()[1..4]
      == ["x from -0.12345678 to 1", "y from -2345.6787 to 1", "z from -3.456789e-9 to 1"]
    expect run_extract("--case 1=1").exit_code == 0
    expect shown("points")[1] == "0,1000,1,1,-0.12345678,-2345.6787,-3.456789e-9,5,0,0,0,0,0,5"
  })
}

test "a load case's name can't add lines to the output, or control the terminal" with scenarios {
  load_case = Case { number: 1, name: "a\u{1b}[2J\nb,c", results: [tension(5.0)] }
  with_results(file_of([brick(1, steel_gear, 0)], [load_case]), () => {
    safe = "a\u{fffd}[2J\u{fffd}b,c"
    expect run_command("info in.gsr").stdout.ends_with("   1  {safe}\n")
    expect run_extract("--case 1=1").stdout.contains("Loads: 1 * case 1 ({safe})\n")
    expect shown("loads") == ["case,factor,name", "1,1,\"{safe}\""]
  })
}

test "a spreadsheet doesn't run a load case's name as a formula" with scenarios {
  name = each("=1+2", "-Z gravity", "+Y braking", "@SUM(A1)")
  load_case = Case { number: 1, name, results: [tension(5.0)] }
  with_results(file_of([brick(1, steel_gear, 0)], [load_case]), () => {
    expect run_extract("--case 1=-1.5e-9").exit_code == 0
    expect csv.rows(run_command("show cut.gsm loads").stdout, ',')[1] == ["1", "-1.5e-9", "'{name}"]
  })
}
